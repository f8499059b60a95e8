# A collector road keeps a cloverleaf's weave away from the through lanes.
title "Oak Cross, eastbound"

section "Approach" 1200m  1 : 2
feed 1 2

section "Turn-off" 300m  1 : 2 : c
feed 1 2 c

section "West collector" 350m  1 : 2 || c
feed 1 2 c
entrance right "Southbound loop" to w

section "Between the loops" 180m  1 : 2 || c : w
feed 1 2 c
exit right "Northbound loop" from w

section "East collector" 350m  1 : 2 || c
feed 1 2 c

section "Rejoin" 380m  1 : 2 : c
feed 1 2
exit left "Services" from 1

section "Oak Hill" 1500m  1 | 2
