    0.2070 m  label   A at 0.0000 m
    0.4950 m  label   A at 0.0000 m
    0.5110 m  label   B at 0.3000 m
    0.6950 m  label   B at 0.3000 m
    0.7070 m  label   C at 0.5000 m
    0.8015 m  spoil   A at 0.0000 m (splice)
    0.9450 m  label   C at 0.5000 m
    1.0085 m  label   A at 0.8015 m
    1.2000 m  scrap   300 mm at 0.0000 m
    1.2040 m  strip   B at 0.3000 m
    1.2965 m  label   A at 0.8015 m
    1.4000 m  accept  B at 0.3000 m
    1.6500 m  accept  C at 0.5000 m
    1.7015 m  scrap   51.5 mm at 0.7500 m
    2.0015 m  accept  A at 0.8015 m

label  length mm  wanted  made  spoiled
A            300       1     1        1
B            200       1     1        0
C            250       1     1        0

wire             counts  meters
good pieces        7500  0.7500
scrap              3515  0.3515
in the machine     9000  0.9000
measured in all   20015  2.0015

Pieces spoiled by splices: 1
Made 3 of 3 pieces from 1 spool in 0:00:01 of line time.
