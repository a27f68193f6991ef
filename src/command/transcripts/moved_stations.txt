    0.2620 m  label   A at 0.0000 m
    0.5450 m  label   A at 0.0000 m
    0.5590 m  label   Ω1 at 0.3000 m
    0.7450 m  label   Ω1 at 0.3000 m
    0.7570 m  label   A at 0.5000 m
    0.7660 m  label   A at 0.5000 m
    0.8050 m  strip   A at 0.0000 m
    0.9505 m  spoil   Ω1 at 0.3000 m (splice)
    1.1000 m  accept  A at 0.0000 m
    1.2095 m  label   Ω1 at 0.9505 m
    1.3000 m  scrap   200 mm at 0.3000 m
    1.3210 m  accept  A at 0.5000 m
    1.3955 m  label   Ω1 at 0.9505 m
    1.7505 m  scrap   429.5 mm at 0.5210 m
    1.9505 m  accept  Ω1 at 0.9505 m

label  length mm  wanted  made  spoiled
A            300       1     1        0
Ω1           200       1     1        1
A             21       1     1        0

wire             counts  meters
good pieces        5210  0.5210
scrap              6295  0.6295
in the machine     8000  0.8000
measured in all   19505  1.9505

Pieces spoiled by splices: 1
Made 3 of 3 pieces from 1 spool in 0:00:01 of line time.
