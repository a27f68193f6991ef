    0.0000 m  load    0.5 red
    0.4110 m  label   IGN at 0.0000 m
    1.1950 m  label   IGN at 0.0000 m
    1.2110 m  label   IGN at 0.8000 m
    1.3505 m  spoil   IGN at 0.8000 m (splice)
    1.7615 m  label   IGN at 1.3505 m
    2.3000 m  accept  IGN at 0.0000 m
    2.5455 m  label   IGN at 1.3505 m
    2.8505 m  scrap   550.5 mm at 0.8000 m
    3.6505 m  accept  IGN at 1.3505 m
    3.6505 m  scrap   1500 mm at 2.1505 m
    3.6505 m  load    2.5 black
    4.0665 m  label   GND at 3.6555 m
    5.0505 m  label   GND at 3.6555 m
    5.0665 m  label   GND at 4.6555 m
    5.1555 m  scrap   5 mm at 3.6505 m
    6.0505 m  label   GND at 4.6555 m
    6.0665 m  label   GND at 5.6555 m
    6.1555 m  accept  GND at 3.6555 m

label  wire       length mm  wanted  made  spoiled
IGN    0.5 red          800       2     2        1
GND    2.5 black       1000       3     1        0
CAN    0.35 blue        900       1     0        0

wire             counts  meters
good pieces       26000  2.6000
scrap             20555  2.0555
in the machine    21445  2.1445
measured in all   68000  6.8000

wire       good m  scrap m  in machine m  measured m
0.5 red    1.6000   2.0505        0.0000      3.6505
2.5 black  1.0000   0.0050        2.1445      3.1495
0.35 blue  0.0000   0.0000        0.0000      0.0000

Pieces spoiled by splices: 1
Stopped early: the rollers turn but the wire doesn't move
Made 3 of 6 pieces from 2 spools in 0:01:33 of line time.
