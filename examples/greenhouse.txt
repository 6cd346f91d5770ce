# Three plants from bench 4, listed about once a week.

plant Basil 7
leaves paired

date 2027-03-01
soil: stem main
main 1: leaf L1, leaf L2
main 2: leaf L3, leaf L4, bud A, bud B
main 3: leaf L5, leaf L6

date 2027-03-08
soil: stem main
main 1: leaf L1, leaf L2
main 2: leaf L3, leaf L4, stem A, stem B
main 3: leaf L5, leaf L6, bud C, bud D
main 4: leaf L7, leaf L8
A 1: leaf A1, leaf A2
B 1: leaf B1, leaf B2

# L6 was overlooked this week.
date 2027-03-15
soil: stem main
main 1: leaf L2
main 2: leaf L3, leaf L4, stem A, stem B
main 3: leaf L5, stem C, stem D
main 4: leaf L7, leaf L8
main 5: leaf L9, leaf L10, bud F1, bud F2
A 1: leaf A1, leaf A2, bud E
A 2: leaf A3, leaf A4
B 1: leaf B1, leaf B2
B 2: leaf B3, leaf B4, bud F3
C 1: leaf C1, leaf C2
D 1: leaf D1, leaf D2

date 2027-03-22
soil: stem main
main 2: leaf L3, leaf L4, stem A, stem B
main 3: leaf L5, leaf L6, stem C, stem D
main 4: leaf L7, leaf L8
main 5: leaf L9, leaf L10, flower F1, flower F2
main 6: flower F4, flower F5
A 1: leaf A1, leaf A2, stem E
A 2: leaf A3, leaf A4
A 3: leaf A5, leaf A6
B 1: leaf B1, leaf B2
B 2: leaf B3, leaf B4, flower F3
B 3: leaf B5, leaf B6
C 1: leaf C1, leaf C2
C 2: leaf C3, leaf C4, bud F6, bud F7
D 1: leaf D1, leaf D2
D 2: leaf D3, leaf D4
E 1: leaf E1, leaf E2

plant Pepper 2
leaves alternate

date 2027-03-01
soil: stem main
main 1: leaf S1, leaf S2
main 2: leaf L1, bud A
main 3: leaf L2, bud B
main 4: leaf L3

date 2027-03-08
soil: stem main
main 1: leaf S1, leaf S2
main 2: leaf L1, stem A
main 3: leaf L2, stem B
main 4: leaf L3, bud C
main 5: leaf L4, stem D
A 1: leaf A1, bud E
A 2: leaf A2, bud G
B 1: leaf B1
D 1: leaf D1

# Shoot B was hidden behind its neighbor this week.
date 2027-03-15
soil: stem main
main 2: leaf L1, stem A
main 3: leaf L2
main 4: leaf L3, stem C
main 5: leaf L4, stem D
main 6: leaf L5, flower F1
A 1: leaf A1, stem E
A 2: leaf A2, bud G
A 3: leaf A3
C 1: leaf C1
D 1: leaf D1
E 1: leaf E1, bud H

# Shoot D broke off.
date 2027-03-22
soil: stem main
main 2: stem A
main 3: leaf L2, stem B
main 4: leaf L3, stem C
main 5: leaf L4
main 6: leaf L5, flower F1
main 7: leaf L6, bud F2
A 1: leaf A1, stem E
A 2: leaf A2, stem G
A 3: leaf A3
A 4: leaf A4, flower F3
B 1: leaf B1
B 2: leaf B2
B 3: leaf B3, flower F4
C 1: leaf C1
C 2: leaf C2, flower F5
E 1: leaf E1, stem H
E 2: leaf E2
G 1: leaf G1
H 1: leaf H1

# Only its first list is a full one.
plant Tomato 3
leaves alternate

date 2027-03-01
soil: stem main
main 1: leaf L1
main 2: leaf L2, stem S1
main 3: leaf L3, bud S2
main 4: leaf L4, bud F1
S1 1: leaf S1a

date 2027-03-04 partial
main 4: flower F1

# The sucker S1 was pinched out.
date 2027-03-08 changes
S2 1: leaf S2a
main 5: leaf L5, flower F2
cut: S1

date 2027-03-15 changes
S2 2: leaf S2b, flower F3
shed: L1
