%PDF-1.7
1 0 obj
<< /Type /Catalog /Pages 3 0 R /ViewerPreferences << /PrintScaling /None /Duplex /Simplex >> >>
endobj
2 0 obj
<< /Type /Font /Subtype /Type1 /BaseFont /Courier-Bold /Encoding /WinAnsiEncoding >>
endobj
4 0 obj
<< /Length 904 >>
stream
2.834645669 0 0 2.834645669 0 0 cm 1 J 1 j
0 g BT /F1 7.782 Tf 1 0 0 1 10 261.618 Tm (1. Tab) Tj ET
0 g BT /F1 3.891 Tf 1 0 0 1 10 253.836 Tm (Assembly map at 1:5. Don't cut from this page.) Tj ET
0 g BT /F1 3.891 Tf 1 0 0 1 10 248.648 Tm (1 sheet) Tj ET
0 g BT /F1 3.891 Tf 1 0 0 1 10 243.46 Tm () Tj ET
0 g BT /F1 3.891 Tf 1 0 0 1 10 238.272 Tm (Print at 100%, and check the ruler at the foot of a sheet.) Tj ET
0 g BT /F1 3.891 Tf 1 0 0 1 10 233.084 Tm (At each join, trim one sheet to its frame, lay that edge on) Tj ET
0 g BT /F1 3.891 Tf 1 0 0 1 10 227.896 Tm (the other's dashed line, and line up the marks.) Tj ET
0.93 g 89.36 88.82 37.18 49.88 re f
0.2 w 0.5 G [] 0 d
89.36 88.82 m
126.54 88.82 l
126.54 138.7 l
89.36 138.7 l
89.36 88.82 l
S
0.3 g BT /F1 5 Tf 1 0 0 1 104.95 112.094 Tm (A1) Tj ET
0.6 w 0 G [] 0 d
97.95 109.76 m
117.95 109.76 l
117.95 117.76 l
107.95 109.76 m
107.95 111.76 l
S

endstream
endobj
5 0 obj
<< /Type /Page /Parent 3 0 R /Contents 4 0 R >>
endobj
6 0 obj
<< /Length 485 >>
stream
2.834645669 0 0 2.834645669 0 0 cm 1 J 1 j
0.85 g BT /F1 30 Tf 1 0 0 1 89.95 139.7 Tm (A1) Tj ET
0.65 g BT /F1 5 Tf 1 0 0 1 98.95 129.7 Tm (1. Tab) Tj ET
0.2 w 0.5 G [] 0 d
10 7 m
60 7 l
10 7 m
10 9 l
20 7 m
20 9 l
30 7 m
30 9 l
40 7 m
40 9 l
50 7 m
50 9 l
60 7 m
60 9 l
S
0 g BT /F1 3 Tf 1 0 0 1 62 7 Tm (50 mm) Tj ET
0.2 w 0.5 G [] 0 d
10 10 m
205.9 10 l
205.9 269.4 l
10 269.4 l
10 10 l
S
0.6 w 0 G [] 0 d
57.95 119.7 m
157.95 119.7 l
157.95 159.7 l
107.95 119.7 m
107.95 129.7 l
S

endstream
endobj
7 0 obj
<< /Type /Page /Parent 3 0 R /Contents 6 0 R >>
endobj
3 0 obj
<< /Type /Pages /Count 2
/MediaBox [0 0 612.000 792.000]
/Resources << /Font << /F1 2 0 R >> >>
/Kids [
5 0 R
7 0 R
] >>
endobj
xref
0 8
0000000000 65535 f 
0000000009 00000 n 
0000000120 00000 n 
0000001837 00000 n 
0000000220 00000 n 
0000001175 00000 n 
0000001238 00000 n 
0000001774 00000 n 
trailer
<< /Size 8 /Root 1 0 R >>
startxref
1973
%%EOF
