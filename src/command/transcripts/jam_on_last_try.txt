    0.0000 m  load    red from R1
    0.3000 m  spoil   A at 0.0000 m (slip)

label  wire  length mm  wanted  made  spoiled
A      red        1200       1     0        1

wire             counts  meters
good pieces           0  0.0000
scrap                 0  0.0000
in the machine     3000  0.3000
measured in all    3000  0.3000

wire  good m  scrap m  in machine m  measured m
red   0.0000   0.0000        0.3000      0.3000

spool  wire   fed m   left m
R1     red   0.3000  19.7000

Pieces spoiled by slips: 1
Gave up on A after 1 try at one piece: 1 missing
Wound back 0.0000 m of wire.
Made 0 of 1 piece from 1 spool in 0:00:00 of line time.
