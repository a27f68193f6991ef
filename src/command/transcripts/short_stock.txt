label  wire       length mm  wanted  made  spoiled
CAN    0.35 blue        900       2     0        0
BATT   0.5 red         3000       5     2        2
GND    2.5 black       1000       3     3        0
K1     0.5 red          300       4     4        0

wire             counts   meters
good pieces      102000  10.2000
scrap             55100   5.5100
in the machine    15000   1.5000
measured in all  172100  17.2100

wire       good m  scrap m  in machine m  measured m
0.35 blue  0.0000   0.0000        0.0000      0.0000
0.5 red    7.2000   5.5050        0.0000     12.7050
2.5 black  3.0000   0.0050        1.5000      4.5050

spool  wire         fed m   left m
R1     0.5 red    10.0000   0.0000
R2     0.5 red     2.7050   1.2950
K1     2.5 black   4.5050  15.4950

Pieces spoiled by spool changes: 2
No spool left for CAN: 2 missing
No spool left for BATT: 3 missing
Made 9 of 14 pieces from 3 spools in 0:03:08 of line time.
