    0.4120 m  label   A at 0.0000 m
    0.9050 m  strip   A at 0.0000 m
    1.3502 m  spoil   A at 1.0000 m (splice)
    1.3900 m  label   A at 0.0000 m
    1.7622 m  label   A at 1.3502 m
    1.8950 m  strip   A at 0.0000 m
    1.9000 m  accept  A at 0.0000 m
    2.2502 m  scrap   350.2 mm at 1.0000 m
    2.2552 m  strip   A at 1.3502 m
    2.7402 m  label   A at 1.3502 m
    2.7622 m  label   A at 2.3502 m
    3.2452 m  strip   A at 1.3502 m
    3.2502 m  accept  A at 1.3502 m
    3.2552 m  strip   A at 2.3502 m
    3.7402 m  label   A at 2.3502 m
    4.2452 m  strip   A at 2.3502 m
    4.2502 m  accept  A at 2.3502 m
    4.2502 m  wind    900 mm at 3.3502 m

label  length mm  wanted  made  spoiled
A           1000       3     3        1

wire             counts  meters
good pieces       30000  3.0000
scrap              3502  0.3502
in the machine        0  0.0000
measured in all   33502  3.3502

Pieces spoiled by splices: 1
Wound back 0.9000 m of wire.
Made 3 of 3 pieces from 1 spool in 0:00:02 of line time.
