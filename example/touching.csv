unit,neighbor
Tract 12,Tract 13
Tract 12.01,Tract 13
Tract 12.01,Tract 14 Block 1001
Tract 14 Block 1001,Tract 14 Block 1002
Tract 14 Block 1002,Tract 15
