LE-0181
TG-166
CU-0913
VV-0308-E
PE-19482
MD-19093-S
LR-75432
CV-8757
DT-2527
YC-95559-S
CC-7104-X
KZ-5075
SB-423-N
SC-768
PU-6563
FE-307
JK-268-M
EZ-90786-N
ND-6031-G
FD-9010
UD-9013-W
EX-5957
SR-7412-D
JS-28038
ZU-841-Z
TM-538-U
XH-33633-T
MA-474-G
RM-1313
LG-9907-X
XC-16372-P
CN-6122
EV-2997-Y
EU-20018-E
GG-434
VL-8620-M
YV-68282
RF-02227
UB-8887
HG-0187
CR-9898-G
RT-78384
RE-1675
PC-412-Z
EJ-731-N
FY-268-N
PG-5150-L
RZ-658-W
TC-311-J
BF-2646-E
ZL-402
JA-14193-C
DR-586
BT-31240
KX-8347
JM-400
TS-716-Y
UN-43353
NM-201-X
PF-168-Y
