# wirecut

Drives a simulated wire cutting line. It reads a cutting list, then feeds, labels, strips and cuts
each piece, remakes those that a splice, a slip or a spool change spoils, and reports the finished
pieces and the scrap.

    spool --> rollers and wheel --> splice detector --> marker --> blades --> bins
                    0 mm                150 mm          400 mm    1500 mm

## Running it
Build it with `stet build -o tmp/wirecut`, and then:

    $ tmp/wirecut examples/harness.csv
    label   length mm  wanted  made  spoiled
    BATT+        2400     250   250        5
    GND-1      1200.5    1000  1000       18
    IGN-15        860     500   500       10
    CAN-H        3150     250   250       10
    K1-4           80    2000  2000        1

    wire               counts     meters
    good pieces      31780000  3178.0000
    scrap              419189    41.9189
    in the machine      15000     1.5000
    measured in all  32214189  3221.4189

    Pieces spoiled by splices: 11
    Pieces spoiled by slips: 25
    Pieces spoiled by spool changes: 8
    Made 4,000 of 4,000 pieces from 4 spools in 0:46:59 of line time.

To place the trouble yourself, and watch each action:

    tmp/wirecut examples/harness.csv --log --splice-at-mm 1000 --slip-at-mm 6000 --jam-at-mm 12000

`--help` lists the options, which also move the stations and set the spools and the random defects.
The same options always give the same run. The exit code is 0 if every piece was made, 1 if some
are missing, 2 for a wrong list or option, and 3 if the report couldn't be written. A `--log`
whose reader goes away, as with `| head`, ends the run with 141.

The list is a CSV file with these five columns. Lengths are in millimeters, to one decimal place,
which is one encoder count. The lead is the end that's fed first, and an empty strip cell leaves
that end unstripped.

    label,length_mm,quantity,lead_strip_mm,tail_strip_mm
    GND-1,1200.5,1000,6,6
    K1-4,80,2000,4,

A label takes 2 mm a character. It's printed 5 mm inside each stripped end, or once in the middle if
two wouldn't be 5 mm apart.

## How it works
Each millisecond, the driver (src/driver.stet) turns the rollers by a few counts and reads the
sensors, through the port in src/line.stet. The monitor compares the rollers with the wheel, and
only the wheel's count is used as a position. The track gives each piece a stretch of wire as it
reaches the wheel, and the piece's actions go in a queue that's ordered by position. The feed ramps
down to stop exactly on the first of them. A flaw scraps the pieces that it touches and cancels
their actions, while the pieces behind keep their places and their labels.

The example's 4,000 pieces take under 0.1 s to simulate, and a million one-meter pieces about 11 s.

## What's proved
These hold whatever the sensors say, unless a check in the next section stops the program. A
position is what the wheel measured, which src/readings.stet works out again from the readings.

- **Blades.** They close only while the feed is stopped: the last command to the rollers was speed
  0, and the drive answered that they were at rest. The same goes for the marker and a spool change.
  Neither the blades nor the marker is used after a fault.
- **Splices.** When a piece goes in the good bin, all of it and the 5 mm behind it have passed the
  detector, and it's 5 mm clear of all wire that passed while the detector saw a splice.
- **Scuffs.** When the monitor finds a scuff, the wire within 7 mm of the rollers is recorded as a
  flaw, and no piece that touches it is accepted. Which slips count as scuffs is only tested.
- **Labels.** Each label that's printed is recorded whole, at the marker's position, and has the
  text of the piece that it's recorded for. No accepted piece shares a count with another piece's
  label. This rests on the run-time check that each label lies on its own piece.
- **The ledger.** Wire fed equals good lengths plus scrap plus what's in the machine, in whole
  counts. Wire fed is the sum of the wheel's readings, leaving out a cycle in which it outran the
  rollers or turned backward. Each cut in the ledger is one stroke of the blades into that bin, of
  the wire that was past them. The only other entry is the wire that's pulled out at a spool change.
  Unless a fault stopped the line, a run ends with no wire past the blades.
- **Lengths and quantities.** Each accepted piece has its row's length, and the pieces that count as
  made are the strokes into the good bin. A run ends with no row over its quantity, and none under
  it unless the row was given up or a fault stopped the line. The exit code is then 0 only if every
  piece was made, and 1 only if some are missing.
- **The queue.** It stays in order of position, gains each action that a piece needs and no other,
  and loses one only when it's taken as due or its own piece is canceled. That no action is queued
  twice, and whether a piece needs one label or two, are only tested.
- **The speed ramp** neither passes its target nor stops short.

## What's checked at run time
Each label lies on its own piece, no cut falls inside a piece, and there's room to brake for the
next action. The simulator panics if a tool is used on moving wire, or the speed jumps.

## What's only tested
The proofs stop at the port to the line, so they take the wheel and the detector at their word. The
simulator keeps its own record of the wire. Over generated lists, lines and defects, the tests
measure both bins, and inspect each good piece for its length, labels and stripped ends, and for
5 mm of clear wire between it and any splice or scuff. These are only tested too:

- That a piece has had all its labels and strips by the time that it's accepted.
- That a jam, or rollers that won't come to rest, are found to be a fault.
- That sound wire isn't scrapped, nor a row given up, nor the line stopped, without cause. Every row
  that fits on a spool is made in full if it's allowed more tries than there are flaws.
- That a run ends on the simulated line, and with sensors that flicker for a while. NOTES.md has two
  lasting failures of a real line on which it wouldn't.
- Reading the list and the options, and the report, including the reason that it gives for each
  missing piece.
