    0.0000 m  load    red from R1
    0.4070 m  label   A at 0.0000 m
    1.3950 m  label   A at 0.0000 m
    1.4070 m  label   A at 1.0000 m
    1.6515 m  spoil   A at 1.0000 m (splice)
    2.5000 m  accept  A at 0.0000 m
    2.5000 m  scrap   1500 mm at 1.0000 m
    2.5000 m  load    black from K1
    2.9120 m  label   B at 2.5050 m
    3.7000 m  label   B at 2.5050 m
    4.0050 m  scrap   5 mm at 2.5000 m
    4.8050 m  accept  B at 2.5050 m
    4.8050 m  wind    1500 mm at 3.3050 m

label  wire   length mm  wanted  made  spoiled
A      red         1000       2     1        1
B      black        800       1     1        0

wire             counts  meters
good pieces       18000  1.8000
scrap             15050  1.5050
in the machine        0  0.0000
measured in all   33050  3.3050

wire   good m  scrap m  in machine m  measured m
red    1.0000   1.5000        0.0000      2.5000
black  0.8000   0.0050        0.0000      0.8050

spool  wire    fed m  left m
R1     red    2.5000  7.5000
K1     black  0.8050  9.1950

Pieces spoiled by splices: 1
Gave up on A after 1 try at one piece: 1 missing
Wound back 1.5000 m of wire.
Made 2 of 3 pieces from 2 spools in 0:01:32 of line time.
