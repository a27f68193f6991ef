# wirecut

Drives a simulated wire cutting line. It reads a cutting list, then feeds, labels, strips and cuts
each piece, remakes those that a splice, a slip or a spool change spoils, and reports the finished
pieces and the scrap.

    spool --> rollers and wheel --> splice detector --> marker --> blades --> bins
                    0 mm                150 mm          400 mm    1500 mm

## Running it
Build it with `stet build -o tmp/wirecut`, and then:

    $ tmp/wirecut examples/harness.csv
    label   length mm  wanted  made  spoiled
    BATT+        2400     250   250        5
    GND-1      1200.5    1000  1000       18
    IGN-15        860     500   500       10
    CAN-H        3150     250   250       10
    K1-4           80    2000  2000        1

    wire               counts     meters
    good pieces      31780000  3178.0000
    scrap              419189    41.9189
    in the machine      15000     1.5000
    measured in all  32214189  3221.4189

    Pieces spoiled by splices: 11
    Pieces spoiled by slips: 25
    Pieces spoiled by spool changes: 8
    Made 4,000 of 4,000 pieces from 4 spools in 0:46:59 of line time.

To place the trouble yourself, and watch each action:

    tmp/wirecut examples/harness.csv --log --splice-at-mm 1000 --slip-at-mm 6000 --jam-at-mm 12000

`--help` lists the options, which also move the stations and set the spools and the random defects.
The same options always give the same run. The exit code is 0 if every piece was made, 1 if some
are missing, 2 for a wrong list or option, and 3 if the report couldn't be written.

The list is a CSV file with these five columns. Lengths are in millimeters, to one decimal place,
which is one encoder count. The lead is the end that's fed first, and an empty strip cell leaves
that end unstripped.

    label,length_mm,quantity,lead_strip_mm,tail_strip_mm
    GND-1,1200.5,1000,6,6
    K1-4,80,2000,4,

A label takes 2 mm a character. It's printed 5 mm inside each stripped end, or once in the middle if
two wouldn't be 5 mm apart.

## How it works
Each millisecond, the driver (src/driver.stet) turns the rollers by a few counts and reads the
sensors, through the port in src/line.stet. The monitor compares the rollers with the wheel, and
only the wheel's count is used as a position. The track gives each piece a stretch of wire as it
reaches the wheel, and the piece's actions go in a queue that's ordered by position. The feed ramps
down to stop exactly on the first of them. A flaw scraps the pieces that it touches and cancels
their actions, while the pieces behind keep their places and their labels.

The example's 4,000 pieces take under 0.1 s to simulate, and a million one-meter pieces about 11 s.

## What's proved
- The blades close only while the feed is stopped: the last command to the rollers was speed 0, and
  the drive answered that they were at rest. The same goes for the marker and a spool change.
- Measured wire equals good lengths plus scrap plus what's in the machine, in whole counts.
- When the detector sees a splice, all the wire that passed it in that cycle is recorded as a flaw.
  A piece is accepted only if it shares no count with any flaw that has been recorded, or with any
  label that has been recorded for another piece. A cut into the good bin is made only if the
  latest cut that was judged was accepted.
- The wire that's accepted is exactly the stretch that was set aside for the piece.
- The queue stays in order of position, and the speed ramp neither passes its target nor stops short.

## What's checked at run time
Each label lies on its own piece, no cut falls inside a piece, and there's room to brake for the
next action. The simulator panics if a tool is used on moving wire, or the speed jumps.

## What's only tested
That the driver's record matches the wire itself: where labels, splices and cuts really fall, that
each piece has its length, labels and stripped ends, and that scuffed wire is scrapped. The
simulator keeps its own record, and the tests inspect every piece in its good bin and measure both
bins, over generated lists, lines and defects. Making the right number of pieces, finishing the run,
reading the list and the report's wording are only tested too.
