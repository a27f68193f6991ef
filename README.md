# wirecut

Drives a simulated wire cutting line. It reads a cutting list, then feeds, labels, strips and cuts
each piece, remakes those that a splice, a slip or a spool change spoils, and reports the finished
pieces and the scrap.

    spool --> rollers and wheel --> splice detector --> marker --> blades --> bins
                    0 mm                150 mm          400 mm    1500 mm

## Running it
Build it with `stet build -o tmp/wirecut`, and then:

    $ tmp/wirecut examples/harness.csv
    label   length mm  wanted  made  spoiled
    BATT+        2400     250   250        5
    GND-1      1200.5    1000  1000       18
    IGN-15        860     500   500       10
    CAN-H        3150     250   250       10
    K1-4           80    2000  2000        1

    wire               counts     meters
    good pieces      31780000  3178.0000
    scrap              419189    41.9189
    in the machine      15000     1.5000
    measured in all  32214189  3221.4189

    Pieces spoiled by splices: 11
    Pieces spoiled by slips: 25
    Pieces spoiled by spool changes: 8
    Made 4,000 of 4,000 pieces from 4 spools in 0:46:59 of line time.

To place the trouble yourself, and watch each action:

    tmp/wirecut examples/harness.csv --log --splice-at-mm 1000 --slip-at-mm 6000 --jam-at-mm 12000

`--help` lists the options, which also move the stations and set the spools and the random defects.
The same options always give the same run. An option that takes a value is refused if it's given
twice, except that `--splice-at-mm` and `--slip-at-mm` add up.

The exit code is 0 if every piece was made, 1 if some are missing, 2 for a wrong list, stock or
option, and 3 if the report or the stock couldn't be written. A `--log` whose reader goes away,
as with `| head`, ends the run with 141. With `--stock-out`, that run finishes instead, writes the
stock and exits with 3.

The list is a CSV file with these five columns. Lengths are in millimeters, to one decimal place,
which is one encoder count. The lead is the end that's fed first, and an empty strip cell leaves
that end unstripped.

    label,length_mm,quantity,lead_strip_mm,tail_strip_mm
    GND-1,1200.5,1000,6,6
    K1-4,80,2000,4,

A label takes 2 mm a character. It's printed 5 mm inside each stripped end, or once in the middle if
two wouldn't be 5 mm apart.

CSV reads two ditto marks (`"`) as the quotes around one cell, which would swallow a row. So a list
or a stock is refused if a cell has both a line break and enough commas for a whole row, which is
one fewer than the file has columns, or more. That refuses an honest note of that shape too. If
the cell runs from one ditto mark to another, the commas in its row's other cells count as well. A
swallowed row that was also typed with too few commas isn't noticed.

### Several wires, and a stock of spools
A list may also have a column `wire`. The wires then run one after another, in the order of their
first rows, and the report has a ledger line for each. A list without that column is refused if
another heading contains `wire` in any case, as `Wire Type` does. A heading such as `color` isn't
noticed, and all the rows are then cut from one wire.

Each wire has the spools that `--spool-m` and `--spools` give, unless `--stock` names a CSV file of
the spools on the shelf:

    spool,wire,length_m,shelf
    K1,2.5 black,250,A1
    R1,0.5 red,1.8,A2

The line loads the first listed spool that can hold the next piece, and loads no spool twice. If
none that's left can hold a row's piece, the report says `No spool left for LABEL`, and the other
rows go on. NOTES.md has the exact rules.

    $ tmp/wirecut examples/loom.csv --stock examples/stock.csv --stock-out tmp/stock.csv
    ...
    wire         good m  scrap m  in machine m  measured m
    0.5 red    110.0000   4.4450        0.0000    114.4450
    2.5 black   60.0250   0.0050        1.5000     61.5300

    spool  wire         fed m    left m
    R2     0.5 red    42.5000    0.0000
    R3     0.5 red    71.9450   28.0550
    K1     2.5 black  61.5300  188.4700
    ...

`--stock-out` writes the stock for the next job, with each length less what was fed. It may name the
same file as `--stock`, which is replaced whole or not at all. Nobody else may change a stock file
during a run, whether with another run or by hand, since that change could be lost.

A `--stock-out` that's the same file as the list is refused, however either is spelled or linked.
Files that the shell redirects, as with `< list.csv` or `> report.txt`, aren't checked.

### Winding back
Each change of wire scraps the 1.5 m between the wheel and the blades, and the last wire's stays in
the machine. With `--wind-back`, the operator winds that stretch back onto its spool once its wire
is finished. It then no longer counts as fed, and `--stock-out` leaves it for the next job. The
pieces, their positions and the line time are the same as without the option.

    $ tmp/wirecut examples/loom.csv --stock examples/stock.csv --wind-back --log
    ...
      114.4450 m  wind    1500 mm at 112.9450 m
    ...
    Wound back 3.0000 m of wire.
    Made 190 of 190 pieces from 3 spools in 0:05:15 of line time.

Nothing is wound back if the spool has run out or a fault stopped the line. Nor is a stretch that
has any of a scuff that the run found or of the 5 mm around one, carries a spoiled piece's label, or
starts in a splice or just behind one, since that could spoil a piece of the next job unseen.
NOTES.md has the exact rules.

## How it works
Each millisecond, the driver (src/driver.stet) turns the rollers by a few counts and reads the
sensors, through the port in src/line.stet. The monitor compares the rollers with the wheel, and
only the wheel's count is used as a position. The track gives each piece a stretch of wire as it
reaches the wheel, and the piece's actions go in a queue that's ordered by position. The feed ramps
down to stop exactly on the first of them. A flaw scraps the pieces that it touches and cancels
their actions, while the pieces behind keep their places and their labels. The stock
(src/stock.stet) holds the spools that are still unloaded, and the accounts (src/accounts.stet)
split the ledger by wire as each spool comes off.

The example's 4,000 pieces take under 0.1 s to simulate, and a million one-meter pieces about 11 s.
200,000 pieces from as many listed spools take 3 s. Each load looks past the spools of its wire that
are too short, so 100,000 loads behind 100,000 empty spools take 40 s.

## What's proved
These hold whatever the sensors say, unless a check in the next section stops the program. Positions
and lengths are as the wheel measured them. The proofs start from the list, the stock and the
options as the driver is given them, and don't cover what's printed or written. So reading those
inputs, matching wires by name, the report and the new stock file's contents are only tested.

- **Blades.** They close only while the feed is stopped: the last command to the rollers was speed
  0, and the drive answered that they were at rest. The same goes for the marker and a spool change.
  Neither the blades nor the marker is used once a fault is found.
- **Splices.** When a piece goes in the good bin, all of it and the 5 mm behind it have passed the
  detector, and it's 5 mm clear of all wire that passed while the detector saw a splice.
- **Scuffs.** The monitor checks every cycle after the first reading. When it finds a scuff, the
  wire within 7 mm of the rollers is recorded as a flaw, and the run accepts no piece that touches
  that wire. Which slips count as scuffs is only tested.
- **Labels.** No accepted piece carries any part of a label that the run printed for another piece,
  and each label has its own piece's text. This rests on the run-time check that each label lies on
  its own piece.
- **The ledger.** Wire fed equals good lengths plus scrap plus what's in the machine, in whole
  counts. Wire fed is what the wheel measured, less what was wound back. A cycle in which the wheel
  outran the rollers or turned backward isn't counted. Wire counts as good or scrap only when the
  blades drop it in that bin, or as scrap when it's pulled out of the machine. Unless a fault
  stopped the line, a run ends with no wire past the blades.
- **Winding back.** Wire is wound back only if the run was asked to, with the feed stopped, no fault
  found and the sensor still seeing wire. It's no longer than the distance to the blades, no label
  that the run printed is on it, and winding it spoils no piece. None of it was within 7 mm of the
  rollers when the monitor found a scuff on that spool. That it is wound back whenever the rules say
  so, and not if it starts in a splice or just behind one, is only tested.
- **Wires.** Each accepted piece is cut while its row's wire is loaded. A spool is loaded only into
  an empty machine, once the one before it has been pulled out.
- **Each wire's ledger.** A wire's line in the ledger balances, and agrees with what's charged to
  its spools. Its good length is that of the pieces made for its rows, and the wires add up to the
  whole ledger. That scrap and what's in the machine are charged to the right wire, and that the
  right spool is charged, are only tested.
- **Lack of wire.** A row is given up for want of wire only if no spool of its wire that's still in
  stock has 5 mm plus the piece plus the distance to the blades. A spool leaves the stock only to be
  loaded. That a spool change never uses one of a piece's tries is only tested.
- **The next job.** After every run that ends, the program calls the step that saves the stock, and
  exits with 3 if that step reports a failure.
- **The cutting list.** If the list was given by name, no file is written until the system has
  answered that it's a different file from the list. That the answer sees through links, and that
  the refusal comes before any wire is fed, are only tested.
- **Lengths and quantities.** Each accepted piece has its row's length, and as many pieces count as
  made as were cut into the good bin. A run ends with no row over its quantity, and none under it
  unless the row was given up or a fault stopped the line. The exit code is then 0 only if every
  piece was made, and 1 only if some are missing.
- **The queue.** It stays in order of position, gains just the actions that it's asked to plan for a
  piece, and loses one only when it's due or its piece is canceled. That each piece then gets the
  right labels and strips, once each and in the right places, is only tested.
- **The speed ramp** neither passes its target nor stops short, given room to brake.

## What's checked at run time
Each label lies on its own piece, no cut falls inside a piece, and there's room to brake for the
next action. No wire is measured while no spool is loaded, and the next piece has a spool once the
rows that have none are given up. The simulator panics if a tool is used on moving wire, the speed
jumps, a spool is loaded behind the old wire, or wire is wound onto a spool that has run out.

## What's only tested
The proofs stop at the port to the line, so they take the wheel and the detector at their word. The
simulator keeps its own record of the wire. Over generated lists, lines and defects, the tests
measure both bins, and inspect each good piece for its wire, length, labels and stripped ends, and
for 5 mm of clear wire between it and any splice or scuff. These are only tested too:

- That a piece has had all its labels and strips by the time that it's accepted.
- That a jam, or rollers that won't come to rest, are found to be a fault.
- That sound wire isn't scrapped, nor a row given up, nor the line stopped, without cause. Every row
  that fits on a spool is made in full if the spools don't run out and it's allowed more tries than
  there are flaws.
- The order of the wires, which spool is loaded, and that each row with no spool is given up at the
  first chance. On flawless wire, these are compared with a slow model in src/loading.tests.
- That `--wind-back` changes no piece, position, load or line time. Generated jobs are run both ways.
- That the old stock stays whole if a write fails, the program is killed or the power is cut.
- That a run ends on the simulated line, and with sensors that flicker for a while. NOTES.md has two
  lasting failures of a real line on which it wouldn't until the stock did.
- Reading the list, the stock and the options, and the report, including the reason that it gives
  for each missing piece. So it's only tested that every row is in the report or the list is
  refused, and that a misnamed wire column or a repeated option is refused.
