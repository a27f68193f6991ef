    0.0000 m  load    red
    0.4070 m  label   A at 0.0000 m
    1.3950 m  label   A at 0.0000 m
    2.5000 m  accept  A at 0.0000 m
    2.5000 m  scrap   1500 mm at 1.0000 m
    2.5000 m  load    black
    2.9130 m  label   B at 2.5060 m
    3.7010 m  label   B at 2.5060 m
    4.0060 m  scrap   6 mm at 2.5000 m
    4.8060 m  accept  B at 2.5060 m
    4.8060 m  wind    1500 mm at 3.3060 m

label  wire   length mm  wanted  made  spoiled
A      red         1000       1     1        0
B      black        800       1     1        0

wire             counts  meters
good pieces       18000  1.8000
scrap             15060  1.5060
in the machine        0  0.0000
measured in all   33060  3.3060

wire   good m  scrap m  in machine m  measured m
red    1.0000   1.5000        0.0000      2.5000
black  0.8000   0.0060        0.0000      0.8060

Wound back 1.5000 m of wire.
Made 2 of 2 pieces from 2 spools in 0:01:32 of line time.
