%PDF-1.7
1 0 obj
<< /Type /Catalog /Pages 3 0 R /ViewerPreferences << /PrintScaling /None /Duplex /Simplex >> >>
endobj
2 0 obj
<< /Type /Font /Subtype /Type1 /BaseFont /Courier-Bold /Encoding /WinAnsiEncoding >>
endobj
4 0 obj
<< /Length 1474 >>
stream
2.834645669 0 0 2.834645669 0 0 cm 1 J 1 j
0 g BT /F1 6.825 Tf 1 0 0 1 12 278.175 Tm (1. Waistband) Tj ET
0 g BT /F1 3.412 Tf 1 0 0 1 12 271.35 Tm (Assembly map at 1:5. Don't cut from this page.) Tj ET
0 g BT /F1 3.412 Tf 1 0 0 1 12 266.8 Tm (2 sheets, turned 90 degrees) Tj ET
0 g BT /F1 3.412 Tf 1 0 0 1 12 262.25 Tm (Cut on the heavy solid line. The allowance is included.) Tj ET
0 g BT /F1 3.412 Tf 1 0 0 1 12 257.7 Tm (Black dashes are the stitching line. Gray ones are for joins.) Tj ET
0 g BT /F1 3.412 Tf 1 0 0 1 12 253.15 Tm () Tj ET
0 g BT /F1 3.412 Tf 1 0 0 1 12 248.6 Tm (Print at 100%, and check the ruler at the foot of a sheet.) Tj ET
0 g BT /F1 3.412 Tf 1 0 0 1 12 244.05 Tm (At each join, trim one sheet to its frame, lay that edge on) Tj ET
0 g BT /F1 3.412 Tf 1 0 0 1 12 239.5 Tm (the other's dashed line, and line up the marks.) Tj ET
0.93 g 87.9 121.2 34.2 51.6 re f
0.2 w 0.5 G [] 0 d
87.9 121.2 m
122.1 121.2 l
122.1 172.8 l
87.9 172.8 l
87.9 121.2 l
S
0.3 g BT /F1 5 Tf 1 0 0 1 102 145.334 Tm (A1) Tj ET
0.93 g 87.9 69.6 34.2 51.6 re f
0.2 w 0.5 G [] 0 d
87.9 69.6 m
122.1 69.6 l
122.1 121.2 l
87.9 121.2 l
87.9 69.6 l
S
0.3 g BT /F1 5 Tf 1 0 0 1 102 93.734 Tm (B1) Tj ET
0.3 w 0 G [] 0 d
105 97.2 m
105 145.2 l
104.2 142.8 l
105 145.2 m
105.8 142.8 l
S
0.4 w 0 G [] 0 d
113 121.2 m
111 121.2 l
S
0.4 w 0 G [5 1.5] 0 d
113 77.2 m
113 165.2 l
97 165.2 l
97 77.2 l
113 77.2 l
S
0.6 w 0 G [] 0 d
115 75.2 m
115 167.2 l
95 167.2 l
95 75.2 l
115 75.2 l
S

endstream
endobj
6 0 obj
<< /Type /Page /Parent 3 0 R /Contents [5 0 R 4 0 R] >>
endobj
7 0 obj
<< /Length 1215 >>
stream
2.834645669 0 0 2.834645669 0 0 cm 1 J 1 j
0.85 g BT /F1 30 Tf 1 0 0 1 87 148.5 Tm (A1) Tj ET
0.65 g BT /F1 5 Tf 1 0 0 1 87 138.5 Tm (1. Waistband) Tj ET
0.2 w 0.5 G [] 0 d
12 9 m
62 9 l
12 9 m
12 11 l
22 9 m
22 11 l
32 9 m
32 11 l
42 9 m
42 11 l
52 9 m
52 11 l
62 9 m
62 11 l
S
0 g BT /F1 3 Tf 1 0 0 1 64 9 Tm (50 mm) Tj ET
0.2 w 0.5 G [] 0 d
12 12 m
198 12 l
198 285 l
12 285 l
12 12 l
S
0 g BT /F1 3 Tf 1 0 0 1 96 9 Tm (join to B1) Tj ET
0.2 w 0.6 G [2 2] 0 d
12 27 m
198 27 l
S
0.2 w 0 G [] 0 d
61.2 19.5 m
61.2 21.156 59.856 22.5 58.2 22.5 c
56.544 22.5 55.2 21.156 55.2 19.5 c
55.2 17.844 56.544 16.5 58.2 16.5 c
59.856 16.5 61.2 17.844 61.2 19.5 c
S
0.2 w 0 G [] 0 d
53.2 19.5 m
63.2 19.5 l
58.2 12 m
58.2 33 l
S
0.2 w 0 G [] 0 d
154.8 19.5 m
154.8 21.156 153.456 22.5 151.8 22.5 c
150.144 22.5 148.8 21.156 148.8 19.5 c
148.8 17.844 150.144 16.5 151.8 16.5 c
153.456 16.5 154.8 17.844 154.8 19.5 c
S
0.2 w 0 G [] 0 d
146.8 19.5 m
156.8 19.5 l
151.8 12 m
151.8 33 l
S
0.3 w 0 G [] 0 d
105 12 m
105 139.5 l
101 127.5 l
105 139.5 m
109 127.5 l
S
0.4 w 0 G [] 0 d
145 19.5 m
135 19.5 l
S
0.4 w 0 G [5 1.5] 0 d
145 12 m
145 239.5 l
65 239.5 l
65 12 l
S
0.6 w 0 G [] 0 d
155 12 m
155 249.5 l
55 249.5 l
55 12 l
S

endstream
endobj
9 0 obj
<< /Type /Page /Parent 3 0 R /Contents [8 0 R 7 0 R] >>
endobj
10 0 obj
<< /Length 1242 >>
stream
2.834645669 0 0 2.834645669 0 0 cm 1 J 1 j
0.85 g BT /F1 30 Tf 1 0 0 1 87 148.5 Tm (B1) Tj ET
0.65 g BT /F1 5 Tf 1 0 0 1 87 138.5 Tm (1. Waistband) Tj ET
0.2 w 0.5 G [] 0 d
12 9 m
62 9 l
12 9 m
12 11 l
22 9 m
22 11 l
32 9 m
32 11 l
42 9 m
42 11 l
52 9 m
52 11 l
62 9 m
62 11 l
S
0 g BT /F1 3 Tf 1 0 0 1 64 9 Tm (50 mm) Tj ET
0.2 w 0.5 G [] 0 d
12 12 m
198 12 l
198 285 l
12 285 l
12 12 l
S
0 g BT /F1 3 Tf 1 0 0 1 96 286 Tm (join to A1) Tj ET
0.2 w 0.6 G [2 2] 0 d
12 270 m
198 270 l
S
0.2 w 0 G [] 0 d
61.2 277.5 m
61.2 279.156 59.856 280.5 58.2 280.5 c
56.544 280.5 55.2 279.156 55.2 277.5 c
55.2 275.844 56.544 274.5 58.2 274.5 c
59.856 274.5 61.2 275.844 61.2 277.5 c
S
0.2 w 0 G [] 0 d
53.2 277.5 m
63.2 277.5 l
58.2 264 m
58.2 285 l
S
0.2 w 0 G [] 0 d
154.8 277.5 m
154.8 279.156 153.456 280.5 151.8 280.5 c
150.144 280.5 148.8 279.156 148.8 277.5 c
148.8 275.844 150.144 274.5 151.8 274.5 c
153.456 274.5 154.8 275.844 154.8 277.5 c
S
0.2 w 0 G [] 0 d
146.8 277.5 m
156.8 277.5 l
151.8 264 m
151.8 285 l
S
0.3 w 0 G [] 0 d
105 157.5 m
105 285 l
S
0.4 w 0 G [] 0 d
145 277.5 m
135 277.5 l
S
0.4 w 0 G [5 1.5] 0 d
145 57.5 m
145 285 l
65 285 m
65 57.5 l
145 57.5 l
S
0.6 w 0 G [] 0 d
155 47.5 m
155 285 l
55 285 m
55 47.5 l
155 47.5 l
S

endstream
endobj
12 0 obj
<< /Type /Page /Parent 3 0 R /Contents [11 0 R 10 0 R] >>
endobj
5 0 obj
<< /Length 101 >>
stream
q
2.834645669 0 0 2.834645669 0 0 cm 1 J 1 j
0 g BT /F1 3 Tf 1 0 0 1 12 286 Tm (page 1 of 3) Tj ET
Q

endstream
endobj
8 0 obj
<< /Length 101 >>
stream
q
2.834645669 0 0 2.834645669 0 0 cm 1 J 1 j
0 g BT /F1 3 Tf 1 0 0 1 12 286 Tm (page 2 of 3) Tj ET
Q

endstream
endobj
11 0 obj
<< /Length 101 >>
stream
q
2.834645669 0 0 2.834645669 0 0 cm 1 J 1 j
0 g BT /F1 3 Tf 1 0 0 1 12 286 Tm (page 3 of 3) Tj ET
Q

endstream
endobj
3 0 obj
<< /Type /Pages /Count 3
/MediaBox [0 0 595.276 841.890]
/Resources << /Font << /F1 2 0 R >> >>
/Kids [
6 0 R
9 0 R
12 0 R
] >>
endobj
xref
0 13
0000000000 65535 f 
0000000009 00000 n 
0000000120 00000 n 
0000004981 00000 n 
0000000220 00000 n 
0000004524 00000 n 
0000001746 00000 n 
0000001817 00000 n 
0000004676 00000 n 
0000003084 00000 n 
0000003155 00000 n 
0000004828 00000 n 
0000004450 00000 n 
trailer
<< /Size 13 /Root 1 0 R >>
startxref
5124
%%EOF
