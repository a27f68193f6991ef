label  wire       length mm  wanted  made  spoiled
IGN    0.5 red         2000       1     1        0
GND    2.5 black       1000       2     2        0
CAN    0.35 blue        900       3     3        0

wire             counts  meters
good pieces       67000  6.7000
scrap             15100  1.5100
in the machine        0  0.0000
measured in all   82100  8.2100

wire       good m  scrap m  in machine m  measured m
0.5 red    2.0000   0.0000        0.0000      2.0000
2.5 black  2.0000   1.5050        0.0000      3.5050
0.35 blue  2.7000   0.0050        0.0000      2.7050

spool  wire        fed m   left m
R1     0.5 red    2.0000  18.0000
K1     2.5 black  3.5050   0.0000
B1     0.35 blue  2.7050  27.2950

Wound back 3.0000 m of wire.
Made 6 of 6 pieces from 3 spools in 0:03:05 of line time.
