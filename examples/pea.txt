plant Pea
leaves alternate
date 2027-03-01
soil: stem main
main 1: leaf L1, bud A
main 2: leaf L2, bud F
main 3: leaf L3
date 2027-03-08 partial
main 1: stem A
main 2: flower F
A 1: leaf L4
shed: L1
cut: L3
