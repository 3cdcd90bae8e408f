# A hooded cloak, and a skirt to wear under it.
units cm

piece Cloak back (cut 2)
move 12 0
line 140 0
arc 0 0 90              # the hem
line 0 12
arc 0 0 -90             # the neck
grain 55 65 55 50
end

piece Hood (cut 2)
move 0 0
curve 10 0 18 5 28 5
curve 36 20 36 44 12 44
line -2 44
close
move 14 2.5             # a notch for the shoulder seam
line 13.7 3.5
grain 12 34 12 14
end

piece Skirt gore (cut 6)
move -6 90
curve -2 89 2 89 6 90
line 24 3
curve 8 -1 -8 -1 -24 3
close
grain 0 70 0 20
end
