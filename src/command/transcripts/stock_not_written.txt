label  wire  length mm  wanted  made  spoiled
A      red        1000       2     2        0

wire             counts  meters
good pieces       20000  2.0000
scrap                 0  0.0000
in the machine    15000  1.5000
measured in all   35000  3.5000

wire  good m  scrap m  in machine m  measured m
red   2.0000   0.0000        1.5000      3.5000

spool  wire   fed m  left m
R1     red   3.5000  6.5000

Made 2 of 2 pieces from 1 spool in 0:00:01 of line time.
