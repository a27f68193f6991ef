    0.4160 m  label   A,1 at 0.0000 m
    0.4370 m  label   A,1 at 0.0260 m
    0.4480 m  label   A,1 at 0.0260 m
    0.4700 m  label   GND at 0.0530 m
    1.5260 m  accept  A,1 at 0.0000 m
    1.5530 m  accept  A,1 at 0.0260 m
    1.5590 m  strip   GND at 0.0530 m
    1.5750 m  strip   GND at 0.0530 m
    1.5810 m  accept  GND at 0.0530 m

label  length mm  wanted  made  spoiled
A,1           26       1     1        0
SPARE        500       0     0        0
A,1           27       1     1        0
GND           28       1     1        0

wire             counts  meters
good pieces         810  0.0810
scrap                 0  0.0000
in the machine    15000  1.5000
measured in all   15810  1.5810

Made 3 of 3 pieces from 1 spool in 0:00:01 of line time.
