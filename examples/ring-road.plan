# Four lanes enter, but only one of them comes out at the other end.
title "Ring Road, northbound"

section "Riverside" 1800m  a : b : c : d
feed a b c
entrance right "Mill Road" to d
exit right "Docks" from d bridge

section "Mill Bend" 420m  a : b : c : d
feed a b c
exit right "Airport" from c d

section "Foundry" 1500m  a : b : c
feed b c
exit left "City Centre" from a

section "Cutting" 900m  b : c
feed b c
entrance left "West Link" to x y

section "Tunnel" 1100m  x : y | b : c
feed x y b

section "North Heath" 1600m  x : y : b
feed x y b
entrance right "Heath Lane" to m

section "Heath Merge" 250m  x : y : b : m
feed x y b

section "Moor" 1200m  x : y : b

journey from start lane b to end
journey from start lane d to end
journey from start lane a to "Airport"
journey from "Mill Road" to "City Centre"
journey from "West Link" to end lane b
