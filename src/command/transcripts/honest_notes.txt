label  wire   length mm  wanted  made  spoiled
A      red         1000       2     2        2
B      black        800       1     1        0

wire             counts  meters
good pieces       28000  2.8000
scrap             27120  2.7120
in the machine    15000  1.5000
measured in all   70120  7.0120

wire   good m  scrap m  in machine m  measured m
red    2.0000   2.7070        0.0000      4.7070
black  0.8000   0.0050        1.5000      2.3050

Pieces spoiled by slips: 2
Made 3 of 3 pieces from 2 spools in 0:01:33 of line time.
