%PDF-1.7
1 0 obj
<< /Type /Catalog /Pages 3 0 R /ViewerPreferences << /PrintScaling /None /Duplex /Simplex >> >>
endobj
2 0 obj
<< /Type /Font /Subtype /Type1 /BaseFont /Courier-Bold /Encoding /WinAnsiEncoding >>
endobj
4 0 obj
<< /Length 1297 >>
stream
2.834645669 0 0 2.834645669 0 0 cm 1 J 1 j
0 g BT /F1 6.484 Tf 1 0 0 1 10 262.916 Tm (1. Tab) Tj ET
0 g BT /F1 3.242 Tf 1 0 0 1 10 256.431 Tm (Assembly map at 1:5. Don't cut from this page.) Tj ET
0 g BT /F1 3.242 Tf 1 0 0 1 10 252.108 Tm (1 sheet) Tj ET
0 g BT /F1 3.242 Tf 1 0 0 1 10 247.785 Tm (Cut on the heavy solid line. The allowance is included.) Tj ET
0 g BT /F1 3.242 Tf 1 0 0 1 10 243.462 Tm (Black dashes are the stitching line. Gray ones are for joins.) Tj ET
0 g BT /F1 3.242 Tf 1 0 0 1 10 239.139 Tm () Tj ET
0 g BT /F1 3.242 Tf 1 0 0 1 10 234.816 Tm (Print at 100%, and check the ruler at the foot of a sheet.) Tj ET
0 g BT /F1 3.242 Tf 1 0 0 1 10 230.493 Tm (At each join, trim one sheet to its frame, lay that edge on) Tj ET
0 g BT /F1 3.242 Tf 1 0 0 1 10 226.17 Tm (the other's dashed line, and line up the marks.) Tj ET
0.93 g 89.36 88.82 37.18 49.88 re f
0.2 w 0.5 G [] 0 d
89.36 88.82 m
126.54 88.82 l
126.54 138.7 l
89.36 138.7 l
89.36 88.82 l
S
0.3 g BT /F1 5 Tf 1 0 0 1 104.95 112.094 Tm (A1) Tj ET
0.4 w 0 G [5 1.5] 0 d
102.95 113.76 m
101.95 93.76 l
92.95 93.76 l
92.95 133.76 l
122.95 133.76 l
122.95 113.76 l
102.95 113.76 l
S
0.6 w 0 G [] 0 d
92.95 93.76 m
101.95 93.76 l
102.95 113.76 l
102.95 105.76 l
122.95 105.76 l
122.95 133.76 l
92.95 133.76 l
92.95 93.76 l
S

endstream
endobj
5 0 obj
<< /Type /Page /Parent 3 0 R /Contents 4 0 R >>
endobj
6 0 obj
<< /Length 642 >>
stream
2.834645669 0 0 2.834645669 0 0 cm 1 J 1 j
0.85 g BT /F1 30 Tf 1 0 0 1 89.95 139.7 Tm (A1) Tj ET
0.65 g BT /F1 5 Tf 1 0 0 1 98.95 129.7 Tm (1. Tab) Tj ET
0.2 w 0.5 G [] 0 d
10 7 m
60 7 l
10 7 m
10 9 l
20 7 m
20 9 l
30 7 m
30 9 l
40 7 m
40 9 l
50 7 m
50 9 l
60 7 m
60 9 l
S
0 g BT /F1 3 Tf 1 0 0 1 62 7 Tm (50 mm) Tj ET
0.2 w 0.5 G [] 0 d
10 10 m
205.9 10 l
205.9 269.4 l
10 269.4 l
10 10 l
S
0.4 w 0 G [5 1.5] 0 d
82.95 139.7 m
77.95 39.7 l
32.95 39.7 l
32.95 239.7 l
182.95 239.7 l
182.95 139.7 l
82.95 139.7 l
S
0.6 w 0 G [] 0 d
32.95 39.7 m
77.95 39.7 l
82.95 139.7 l
82.95 99.7 l
182.95 99.7 l
182.95 239.7 l
32.95 239.7 l
32.95 39.7 l
S

endstream
endobj
7 0 obj
<< /Type /Page /Parent 3 0 R /Contents 6 0 R >>
endobj
8 0 obj
<< /Length 1304 >>
stream
2.834645669 0 0 2.834645669 0 0 cm 1 J 1 j
0 g BT /F1 6.484 Tf 1 0 0 1 10 262.916 Tm (2. Tab lining) Tj ET
0 g BT /F1 3.242 Tf 1 0 0 1 10 256.431 Tm (Assembly map at 1:5. Don't cut from this page.) Tj ET
0 g BT /F1 3.242 Tf 1 0 0 1 10 252.108 Tm (1 sheet) Tj ET
0 g BT /F1 3.242 Tf 1 0 0 1 10 247.785 Tm (Cut on the heavy solid line. The allowance is included.) Tj ET
0 g BT /F1 3.242 Tf 1 0 0 1 10 243.462 Tm (Black dashes are the stitching line. Gray ones are for joins.) Tj ET
0 g BT /F1 3.242 Tf 1 0 0 1 10 239.139 Tm () Tj ET
0 g BT /F1 3.242 Tf 1 0 0 1 10 234.816 Tm (Print at 100%, and check the ruler at the foot of a sheet.) Tj ET
0 g BT /F1 3.242 Tf 1 0 0 1 10 230.493 Tm (At each join, trim one sheet to its frame, lay that edge on) Tj ET
0 g BT /F1 3.242 Tf 1 0 0 1 10 226.17 Tm (the other's dashed line, and line up the marks.) Tj ET
0.93 g 89.36 88.82 37.18 49.88 re f
0.2 w 0.5 G [] 0 d
89.36 88.82 m
126.54 88.82 l
126.54 138.7 l
89.36 138.7 l
89.36 88.82 l
S
0.3 g BT /F1 5 Tf 1 0 0 1 104.95 112.094 Tm (A1) Tj ET
0.4 w 0 G [5 1.5] 0 d
102.95 113.76 m
102.95 93.76 l
92.95 93.76 l
92.95 133.76 l
122.95 133.76 l
122.95 113.76 l
102.97 113.76 l
102.95 113.76 l
S
0.6 w 0 G [] 0 d
92.95 93.76 m
102.95 93.76 l
102.95 105.76 l
122.95 105.76 l
122.95 133.76 l
92.95 133.76 l
92.95 93.76 l
S

endstream
endobj
9 0 obj
<< /Type /Page /Parent 3 0 R /Contents 8 0 R >>
endobj
10 0 obj
<< /Length 649 >>
stream
2.834645669 0 0 2.834645669 0 0 cm 1 J 1 j
0.85 g BT /F1 30 Tf 1 0 0 1 89.95 139.7 Tm (A1) Tj ET
0.65 g BT /F1 5 Tf 1 0 0 1 88.45 129.7 Tm (2. Tab lining) Tj ET
0.2 w 0.5 G [] 0 d
10 7 m
60 7 l
10 7 m
10 9 l
20 7 m
20 9 l
30 7 m
30 9 l
40 7 m
40 9 l
50 7 m
50 9 l
60 7 m
60 9 l
S
0 g BT /F1 3 Tf 1 0 0 1 62 7 Tm (50 mm) Tj ET
0.2 w 0.5 G [] 0 d
10 10 m
205.9 10 l
205.9 269.4 l
10 269.4 l
10 10 l
S
0.4 w 0 G [5 1.5] 0 d
82.95 139.7 m
82.95 39.7 l
32.95 39.7 l
32.95 239.7 l
182.95 239.7 l
182.95 139.7 l
83.05 139.7 l
82.95 139.7 l
S
0.6 w 0 G [] 0 d
32.95 39.7 m
82.95 39.7 l
82.95 99.7 l
182.95 99.7 l
182.95 239.7 l
32.95 239.7 l
32.95 39.7 l
S

endstream
endobj
11 0 obj
<< /Type /Page /Parent 3 0 R /Contents 10 0 R >>
endobj
3 0 obj
<< /Type /Pages /Count 4
/MediaBox [0 0 612.000 792.000]
/Resources << /Font << /F1 2 0 R >> >>
/Kids [
5 0 R
7 0 R
9 0 R
11 0 R
] >>
endobj
xref
0 12
0000000000 65535 f 
0000000009 00000 n 
0000000120 00000 n 
0000004573 00000 n 
0000000220 00000 n 
0000001569 00000 n 
0000001632 00000 n 
0000002325 00000 n 
0000002388 00000 n 
0000003744 00000 n 
0000003807 00000 n 
0000004508 00000 n 
trailer
<< /Size 12 /Root 1 0 R >>
startxref
4722
%%EOF
