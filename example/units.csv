name,population
Tract 12,1000
Tract 12.01,1150
Tract 13,200
Tract 14 Block 1001,50
Tract 14 Block 1002,81
Tract 15,20
