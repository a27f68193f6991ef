label  wire       length mm  wanted  made  spoiled
IGN    0.5 red          800       2     2        0
GND    2.5 black       1000       3     1        0

wire             counts  meters
good pieces       26000  2.6000
scrap                50  0.0050
in the machine    20950  2.0950
measured in all   47000  4.7000

wire       good m  scrap m  in machine m  measured m
0.5 red    1.6000   0.0000        0.0000      1.6000
2.5 black  1.0000   0.0050        2.0950      3.1000

Stopped early: the rollers turn but the wire doesn't move
Wound back 1.5000 m of wire.
Made 3 of 5 pieces from 2 spools in 0:01:33 of line time.
