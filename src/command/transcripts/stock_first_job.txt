    0.0000 m  load    0.5 red from R2
    0.4110 m  label   IGN at 0.0000 m
    2.3950 m  label   IGN at 0.0000 m
    2.4110 m  label   IGN at 2.0000 m
    3.5000 m  accept  IGN at 0.0000 m
    4.3950 m  label   IGN at 2.0000 m
    4.4110 m  label   IGN at 4.0000 m
    5.5000 m  accept  IGN at 2.0000 m
    6.3950 m  label   IGN at 4.0000 m
    6.4110 m  label   IGN at 6.0000 m
    6.5000 m  spoil   IGN at 4.0000 m (spool change)
    6.5000 m  spoil   IGN at 6.0000 m (spool change)
    6.5000 m  scrap   2500 mm at 4.0000 m
    6.5000 m  load    0.5 red from R3
    6.9160 m  label   IGN at 6.5050 m
    8.0050 m  scrap   5 mm at 6.5000 m
    8.9000 m  label   IGN at 6.5050 m
    8.9160 m  label   IGN at 8.5050 m
   10.0050 m  accept  IGN at 6.5050 m
   10.0050 m  spoil   IGN at 8.5050 m (spool change)
   10.0050 m  scrap   1500 mm at 8.5050 m
   10.0050 m  load    0.5 red from R4
   10.4210 m  label   IGN at 10.0100 m
   11.5100 m  scrap   5 mm at 10.0050 m
   12.4050 m  label   IGN at 10.0100 m
   13.5100 m  accept  IGN at 10.0100 m
   13.5100 m  scrap   1500 mm at 12.0100 m
   13.5100 m  load    2.5 black from K1
   13.9260 m  label   GND at 13.5150 m
   15.0150 m  scrap   5 mm at 13.5100 m
   15.1100 m  label   GND at 13.5150 m
   16.2150 m  accept  GND at 13.5150 m

label  wire       length mm  wanted  made  spoiled
IGN    0.5 red         2000       4     4        3
GND    2.5 black       1200       1     1        0

wire             counts   meters
good pieces       92000   9.2000
scrap             55150   5.5150
in the machine    15000   1.5000
measured in all  162150  16.2150

wire       good m  scrap m  in machine m  measured m
0.5 red    8.0000   5.5100        0.0000     13.5100
2.5 black  1.2000   0.0050        1.5000      2.7050

spool  wire        fed m   left m
R2     0.5 red    6.5000   0.0000
R3     0.5 red    3.5050   0.0000
R4     0.5 red    3.5050  96.4950
K1     2.5 black  2.7050  47.2950

Pieces spoiled by spool changes: 3
Made 5 of 5 pieces from 4 spools in 0:04:37 of line time.
