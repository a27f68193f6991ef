    0.0000 m  load    red from R1
    0.4110 m  label   IGN at 0.0000 m
    1.5950 m  label   IGN at 0.0000 m
    2.7000 m  accept  IGN at 0.0000 m
    2.7000 m  scrap   1500 mm at 1.2000 m
    2.7000 m  load    black from K1
    3.0000 m  spoil   GND at 2.7050 m (slip)
    3.4185 m  label   GND at 3.0075 m
    4.2025 m  label   GND at 3.0075 m
    4.5075 m  scrap   307.5 mm at 2.7000 m
    5.3075 m  accept  GND at 3.0075 m
    5.3075 m  wind    1500 mm at 3.8075 m

label  wire   length mm  wanted  made  spoiled
IGN    red         1200       1     1        0
GND    black        800       1     1        1

wire             counts  meters
good pieces       20000  2.0000
scrap             18075  1.8075
in the machine        0  0.0000
measured in all   38075  3.8075

wire   good m  scrap m  in machine m  measured m
red    1.2000   1.5000        0.0000      2.7000
black  0.8000   0.3075        0.0000      1.1075

spool  wire    fed m   left m
R1     red    2.7000  17.3000
K1     black  1.1075  18.8925

Pieces spoiled by slips: 1
Wound back 1.5000 m of wire.
Made 2 of 2 pieces from 2 spools in 0:01:32 of line time.
