label  wire       length mm  wanted  made  spoiled
GND    2.5 black       2000       1     1        0
HORN   0.5 red         1500       3     3        0

wire             counts  meters
good pieces       65000  6.5000
scrap                50  0.0050
in the machine        0  0.0000
measured in all   65050  6.5050

wire       good m  scrap m  in machine m  measured m
2.5 black  2.0000   0.0000        0.0000      2.0000
0.5 red    4.5000   0.0050        0.0000      4.5050

spool  wire        fed m   left m
K1     2.5 black  2.0000   1.5950
R2     0.5 red    4.5050  91.4900

Wound back 3.0000 m of wire.
Made 4 of 4 pieces from 2 spools in 0:01:34 of line time.
