label  wire       length mm  wanted  made  spoiled
HORN   0.5 red         1500      10    10        2
GND    2.5 black       1200       5     5        0

wire             counts   meters
good pieces      210000  21.0000
scrap             35149   3.5149
in the machine    15000   1.5000
measured in all  260149  26.0149

wire        good m  scrap m  in machine m  measured m
0.5 red    15.0000   3.5099        0.0000     18.5099
2.5 black   6.0000   0.0050        1.5000      7.5050

spool  wire         fed m   left m
R1     0.5 red     3.5049   0.0000
R4     0.5 red    15.0050  81.4900
K1     2.5 black   7.5050  39.7900

Pieces spoiled by spool changes: 2
Made 15 of 15 pieces from 3 spools in 0:03:14 of line time.
