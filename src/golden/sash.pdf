%PDF-1.7
1 0 obj
<< /Type /Catalog /Pages 3 0 R /ViewerPreferences << /PrintScaling /None /Duplex /Simplex >> >>
endobj
2 0 obj
<< /Type /Font /Subtype /Type1 /BaseFont /Courier-Bold /Encoding /WinAnsiEncoding >>
endobj
4 0 obj
<< /Length 942 >>
stream
2.834645669 0 0 2.834645669 0 0 cm 1 J 1 j
0 g BT /F1 3.298 Tf 1 0 0 1 10 278.69 Tm (1. ?ucja\222s sash, 6' long: tucks of 1/8 3/8 7/8, pleats of 2 1/3 and 2/3, facing 1\275", hem 10 5/8") Tj ET
0 g BT /F1 4.155 Tf 1 0 0 1 10 270.38 Tm (Assembly map at 1:5. Don't cut from this page.) Tj ET
0 g BT /F1 4.155 Tf 1 0 0 1 10 264.84 Tm (1 sheet) Tj ET
0 g BT /F1 4.155 Tf 1 0 0 1 10 259.3 Tm () Tj ET
0 g BT /F1 4.155 Tf 1 0 0 1 10 253.76 Tm (Print at 100%, and check the ruler at the foot of a sheet.) Tj ET
0 g BT /F1 4.155 Tf 1 0 0 1 10 248.22 Tm (At each join, trim one sheet to its frame, lay that edge on) Tj ET
0 g BT /F1 4.155 Tf 1 0 0 1 10 242.68 Tm (the other's dashed line, and line up the marks.) Tj ET
0.93 g 87 94.1 36 53.4 re f
0.2 w 0.5 G [] 0 d
87 94.1 m
123 94.1 l
123 147.5 l
87 147.5 l
87 94.1 l
S
0.3 g BT /F1 5 Tf 1 0 0 1 102 119.134 Tm (A1) Tj ET
0.6 w 0 G [] 0 d
92.3 113.18 m
117.7 113.18 l
92.3 128.42 l
92.3 113.18 l
S

endstream
endobj
5 0 obj
<< /Type /Page /Parent 3 0 R /Contents 4 0 R >>
endobj
6 0 obj
<< /Length 554 >>
stream
2.834645669 0 0 2.834645669 0 0 cm 1 J 1 j
0.85 g BT /F1 30 Tf 1 0 0 1 87 148.5 Tm (A1) Tj ET
0.65 g BT /F1 2.638 Tf 1 0 0 1 29.026 138.5 Tm (1. ?ucja\222s sash, 6' long: tucks of 1/8 3/8 7/8, pleats of 2 1/3 and 2/3, facing 1\275", hem 10 5/8") Tj ET
0.2 w 0.5 G [] 0 d
10 7 m
60 7 l
10 7 m
10 9 l
20 7 m
20 9 l
30 7 m
30 9 l
40 7 m
40 9 l
50 7 m
50 9 l
60 7 m
60 9 l
S
0 g BT /F1 3 Tf 1 0 0 1 62 7 Tm (50 mm) Tj ET
0.2 w 0.5 G [] 0 d
10 10 m
200 10 l
200 287 l
10 287 l
10 10 l
S
0.6 w 0 G [] 0 d
41.5 110.4 m
168.5 110.4 l
41.5 186.6 l
41.5 110.4 l
S

endstream
endobj
7 0 obj
<< /Type /Page /Parent 3 0 R /Contents 6 0 R >>
endobj
3 0 obj
<< /Type /Pages /Count 2
/MediaBox [0 0 595.276 841.890]
/Resources << /Font << /F1 2 0 R >> >>
/Kids [
5 0 R
7 0 R
] >>
endobj
xref
0 8
0000000000 65535 f 
0000000009 00000 n 
0000000120 00000 n 
0000001944 00000 n 
0000000220 00000 n 
0000001213 00000 n 
0000001276 00000 n 
0000001881 00000 n 
trailer
<< /Size 8 /Root 1 0 R >>
startxref
2080
%%EOF
