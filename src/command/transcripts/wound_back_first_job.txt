label  wire       length mm  wanted  made  spoiled
IGN    0.5 red         2000       4     4        2
GND    2.5 black       1200       2     2        0

wire             counts   meters
good pieces      104000  10.4000
scrap             25100   2.5100
in the machine        0   0.0000
measured in all  129100  12.9100

wire       good m  scrap m  in machine m  measured m
0.5 red    8.0000   2.5050        0.0000     10.5050
2.5 black  2.4000   0.0050        0.0000      2.4050

spool  wire        fed m   left m
R1     0.5 red    6.5000   0.0000
R2     0.5 red    4.0050  95.9950
K1     2.5 black  2.4050   3.5950

Pieces spoiled by spool changes: 2
Wound back 3.0000 m of wire.
Made 6 of 6 pieces from 3 spools in 0:03:07 of line time.
