    0.0000 m  load    0.5 red
    0.4110 m  label   IGN at 0.0000 m
    1.1950 m  label   IGN at 0.0000 m
    1.2110 m  label   IGN at 0.8000 m
    1.9950 m  label   IGN at 0.8000 m
    2.0130 m  label   LAMP at 1.6000 m
    2.3000 m  accept  IGN at 0.0000 m
    2.5950 m  label   LAMP at 1.6000 m
    3.1000 m  accept  IGN at 0.8000 m
    3.7000 m  accept  LAMP at 1.6000 m
    3.7000 m  scrap   1500 mm at 2.2000 m
    3.7000 m  load    2.5 black
    4.1220 m  label   GND at 3.7050 m
    5.2050 m  scrap   5 mm at 3.7000 m
    5.2110 m  strip   GND at 3.7050 m
    5.3005 m  label   GND at 3.7050 m
    6.4055 m  accept  GND at 3.7050 m

label  wire       length mm  wanted  made  spoiled
IGN    0.5 red          800       2     2        0
GND    2.5 black     1200.5       1     1        0
LAMP   0.5 red          600       1     1        0

wire             counts  meters
good pieces       34005  3.4005
scrap             15050  1.5050
in the machine    15000  1.5000
measured in all   64055  6.4055

wire       good m  scrap m  in machine m  measured m
0.5 red    2.2000   1.5000        0.0000      3.7000
2.5 black  1.2005   0.0050        1.5000      2.7055

Made 4 of 4 pieces from 2 spools in 0:01:33 of line time.
