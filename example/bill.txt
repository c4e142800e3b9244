AN ACT relating to the composition of council districts.

Section 1. District 1 consists of Tract 12, Tract 13 and Tract
14 Block 1002.

Section 2. District 2 consists of Tract 12.01, Tract 13 and
Tract 14 Block 1001.
