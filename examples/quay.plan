title "A1, northbound"

section "Quay" 900m  a : b
feed a b
entrance right "Mill Road" to c

section "Weir" 400m  a | b : c   # a solid line between a and b
feed a b
exit right "Port" from c

section "Moor" 700m  a : b

journey from start lane a to "Port"
journey from "Mill Road" to end
