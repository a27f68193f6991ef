# wirecut

wirecut drives a simulated wire cutting line, of the kind that a harness plant uses to turn spools
of wire into labeled pieces. You give it a cutting list, and it feeds, labels, strips and cuts each
piece. Then it reports the finished pieces and the scrap.

    spool --> rollers and wheel --> splice detector --> marker --> blades --> bins
                    0 mm                150 mm          400 mm    1500 mm

The rollers push the wire, and a separate wheel measures it in counts of 0.1 mm. Three things can
spoil a piece, which is then made again. The spool may have a splice in it, the rollers may slip and
scuff the insulation, or the spool may run out. A fault, such as a jam, stops the line for good.

## Running a job
A cutting list is a CSV file with these five columns, in any order. This one is
examples/harness.csv:

    label,length_mm,quantity,lead_strip_mm,tail_strip_mm
    BATT+,2400,250,10,10
    GND-1,1200.5,1000,6,6
    IGN-15,860,500,6,4.5
    CAN-H,3150,250,4,4
    K1-4,80,2000,4,

Lengths are in millimeters, to one decimal place. The lead is the end that's fed first, and an empty
strip cell leaves that end unstripped. A label takes 2 mm a character. It's printed 5 mm inside each
stripped end, or once in the middle if two wouldn't be 5 mm apart.

From the top of the project, build the program with `stet build -o tmp/wirecut`, and run the list:

    $ tmp/wirecut examples/harness.csv
    label   length mm  wanted  made  spoiled
    BATT+        2400     250   250        5
    GND-1      1200.5    1000  1000       18
    IGN-15        860     500   500       10
    CAN-H        3150     250   250       10
    K1-4           80    2000  2000        1

    wire               counts     meters
    good pieces      31780000  3178.0000
    scrap              419189    41.9189
    in the machine      15000     1.5000
    measured in all  32214189  3221.4189

    Pieces spoiled by splices: 11
    Pieces spoiled by slips: 25
    Pieces spoiled by spool changes: 8
    Made 4,000 of 4,000 pieces from 4 spools in 0:46:59 of line time.

The first table counts each row's pieces. The second is the ledger, which accounts for all the wire
that the wheel measured. If any pieces are missing, the last lines say which and why.

The simulator scatters splices and slips at random, but the same options always give the same run.
You can also place them yourself, and `--log` prints each action at the length measured so far:

    $ tmp/wirecut examples/harness.csv --log --splice-at-mm 1000 | head -n 5
        0.4250 m  label   BATT+ at 0.0000 m
        1.1525 m  spoil   BATT+ at 0.0000 m (splice)
        1.5775 m  label   BATT+ at 1.1525 m
        2.6525 m  scrap   1152.5 mm at 0.0000 m
        2.6625 m  strip   BATT+ at 1.1525 m

`--help` lists the options, which also move the stations and set the spools and the tries.

The exit code is 0 if every piece was made, 1 if some are missing, 2 for a wrong list, stock or
option, and 3 if the report or the stock couldn't be written. If a log's reader goes away, as `head`
does above, the run ends with 141.

### Several wires, and a stock of spools
A list may also have a column `wire`, as examples/loom.csv does. The wires then run one after
another, in the order of their first rows, and the report has a ledger line for each.

Each wire has the spools that `--spool-m` and `--spools` give, unless `--stock` names a CSV file of
the spools on the shelf. This one is examples/stock.csv:

    spool,wire,length_m,shelf
    K1,2.5 black,250,A1
    R1,0.5 red,1.8,A2
    R2,0.5 red,42.5,A2
    B1,0.35 blue,12,B4
    R3,0.5 red,100,A3

The line loads the first listed spool that can hold the next piece, and loads no spool twice. If
none that's left can hold a row's piece, the report says `No spool left for LABEL`, and the other
rows go on. NOTES.md has the exact rules.

    $ tmp/wirecut examples/loom.csv --stock examples/stock.csv --stock-out tmp/stock.csv | tail -n 12
    wire         good m  scrap m  in machine m  measured m
    0.5 red    110.0000   4.4450        0.0000    114.4450
    2.5 black   60.0250   0.0050        1.5000     61.5300

    spool  wire         fed m    left m
    R2     0.5 red    42.5000    0.0000
    R3     0.5 red    71.9450   28.0550
    K1     2.5 black  61.5300  188.4700

    Pieces spoiled by slips: 1
    Pieces spoiled by spool changes: 3
    Made 190 of 190 pieces from 3 spools in 0:05:15 of line time.

`--stock-out` writes the stock for the next job, with each length less what was fed. It may name the
same file as `--stock`, which is replaced whole or not at all. With `--stock-out`, a run whose log's
reader goes away doesn't end with 141. It finishes, writes the stock and exits with 3.

### Winding back
Each change of wire scraps the 1.5 m between the wheel and the blades, and the last wire's stays in
the machine. With `--wind-back`, the operator winds that stretch back onto its spool once its wire
is finished. It then no longer counts as fed, and `--stock-out` leaves it for the next job. The
pieces, their positions and the line time are the same as without the option.

    $ tmp/wirecut examples/loom.csv --stock examples/stock.csv --wind-back | tail -n 2
    Wound back 3.0000 m of wire.
    Made 190 of 190 pieces from 3 spools in 0:05:15 of line time.

Nothing is wound back if the spool has run out or a fault stopped the line. Nor is a stretch that
could spoil a piece of the next job unseen. That's one that has any of a spoiled piece's label, of a
scuff that the run found or of the 5 mm around one, or that starts in a detected splice or the 5 mm
behind one.

### What's refused
A list or a stock with a mistake is refused whole, before any wire is fed. The program also refuses
four things that would otherwise go wrong unnoticed.

- A list with no column `wire` is refused if another heading contains `wire` in any case, as
  `Wire Type` does.
- CSV reads two ditto marks (`"`) as the quotes around one cell, which would swallow a row. So a
  list or a stock is refused if a cell has both a line break and enough commas for a whole row,
  which is one fewer than the file has columns, or more. If the cell runs from one ditto mark to
  another, the commas in its row's other cells count as well.
- A `--stock-out` that's the same file as the list is refused, however either is spelled or linked.
- An option that takes a value is refused if it's given twice, except that `--splice-at-mm` and
  `--slip-at-mm` add up.

## Limits
- A row that ditto marks swallow isn't noticed if it was also typed with too few commas. An honest
  note with a line break and a whole row's commas is refused.
- A wire column with a heading such as `color` isn't noticed, and all the rows are then cut from one
  wire.
- A piece or a spool is at most 100 km long, and a quantity has to fit in 32 bits. The stations are
  50 mm to 10 m past the wheel, with the blades last and the detector at least 5 mm ahead of them.
- The line doesn't plan its spools ahead, so a row may lack one although another order would have
  made the whole list.
- Nobody else may change a stock file during a run, whether with another run or by hand, since that
  change could be lost.
- A run that's killed doesn't write the stock, so the wire that it fed stays on the books. When the
  stock is replaced, a hard link to it keeps the old lengths.
- Files that the shell redirects, as with `< list.csv` or `> report.txt`, aren't compared with
  `--stock-out`.
- A scuff at the wheel as a run ends may reach 2 mm onto the spool, and the next job's first spool
  isn't trimmed. That's so with or without `--wind-back`.
- A jam looks like a slip for its first 100 mm. If that takes the last piece's last try, the job is
  over, and the report names the slip and no jam.
- A lasting failure that spoils no piece doesn't stop the line. On a real one, rollers that never
  stop slipping, or a wire sensor that's stuck at "no wire", would use one spool after another until
  the stock ended.
- Each load looks past the spools of its wire that are too short, so 100,000 loads behind 100,000
  empty spools take 24 s. Other large jobs are quick. The first example's 4,000 pieces take 0.02 s,
  a million one-meter pieces take 5.4 s, and 200,000 pieces from as many listed spools take 2.4 s.

## What's proved
These hold whatever the sensors say, unless a run-time check stops the program. The proofs start
from the list, the stock and the options as the driver is given them, and stop at the port to the
line. So they take the wheel and the detector at their word, and positions and lengths are as the
wheel measured them.

- **Splices.** When a piece goes in the good bin, all of it and the 5 mm behind it have passed the
  detector, and it's 5 mm clear of all wire that passed while the detector saw a splice.
- **Labels.** No accepted piece carries any part of a label that the run printed for another piece,
  and each label has its own piece's text. This rests on the run-time check that each label lies on
  its own piece.
- **Blades.** They close only while the feed is stopped: the last command to the rollers was speed
  0, and the drive answered that they were at rest. The same goes for the marker and a spool change.
  Neither the blades nor the marker is used once a fault is found.
- **The ledger.** Wire fed equals good lengths plus scrap plus what's in the machine, in whole
  counts. Wire fed is what the wheel measured, less what was wound back. A cycle in which the wheel
  outran the rollers or turned backward isn't counted. Wire counts as good or scrap only when the
  blades drop it in that bin, or as scrap when it's pulled out of the machine. Unless a fault
  stopped the line, a run ends with no wire past the blades.
- **Each wire's ledger.** A wire's line in the ledger balances, and agrees with what's charged to
  its spools. Its good length is that of the pieces made for its rows, and the wires add up to the
  whole ledger.
- **Lengths and quantities.** Each accepted piece has its row's length, and as many pieces count as
  made as were cut into the good bin. A run ends with no row over its quantity, and none under it
  unless the row was given up or a fault stopped the line. The exit code is then 0 only if every
  piece was made, and 1 only if some are missing.
- **Wires.** Each accepted piece is cut while its row's wire is loaded. A spool is loaded only into
  an empty machine, once the one before it has been pulled out.
- **Lack of wire.** A row is given up for want of wire only if no spool of its wire that's still in
  stock has 5 mm plus the piece plus the distance to the blades. A spool leaves the stock only to be
  loaded.
- **Scuffs.** The monitor, which compares the rollers with the wheel, checks every cycle after the
  first reading. When it finds a scuff, the wire within 7 mm of the rollers is recorded as a flaw,
  and the run accepts no piece that touches that wire.
- **Winding back.** Wire is wound back only if the run was asked to, with the feed stopped, no fault
  found and the sensor still seeing wire. It's no longer than the distance to the blades, no label
  that the run printed is on it, and winding it spoils no piece. None of it was within 7 mm of the
  rollers when the monitor found a scuff on that spool.
- **The next job.** After every run that ends, the program calls the step that saves the stock, and
  exits with 3 if that step reports a failure.
- **The cutting list.** If the list was given by name, no file is written until the system has
  answered that it's a different file from the list.
- **The queue of actions.** It stays in order of position, gains just the actions that it's asked to
  plan for a piece, and loses one only when it's due or its piece is canceled.
- **The speed ramp.** Given room to brake, it neither passes its target nor stops short.

## What's checked at run time
The program checks that each label lies on its own piece, that no cut falls inside a piece, and that
there's room to brake for the next action. It checks that no wire is measured while no spool is
loaded, and that the next piece has a spool once the rows that have none are given up. The simulator
panics if a tool is used on moving wire, the speed jumps, a spool is loaded behind the old wire, or
wire is wound onto a spool that has run out.

## What's only tested
The simulator keeps its own record of the wire. Over generated lists, lines and defects, the tests
measure both bins, and inspect each good piece for its wire, length, labels and stripped ends, and
for 5 mm of clear wire between it and any splice or scuff. The following are tested but not proved.

- **Inputs.** The list, the stock and the options are read rightly, and wires are matched by name.
  Every row is in the report or the list is refused, apart from the first of the limits above. A
  misnamed wire column and a repeated option are refused.
- **Output.** The log, the report and the new stock say what happened, and the report gives the
  right reason for each missing piece.
- **Labels and strips.** Each piece gets the right ones, once each and in the right places, and has
  had them all by the time that it's accepted.
- **Scuffs and faults.** The right slips count as scuffs. A jam, or rollers that won't come to rest,
  are found to be a fault.
- **No needless waste.** Sound wire isn't scrapped, nor a row given up, nor the line stopped,
  without cause. A spool change never uses one of a piece's tries. Every row that fits on a spool is
  made in full if the spools don't run out and it's allowed more tries than there are flaws.
- **Spools.** The wires run in the right order, the right spool is loaded, and each row with no
  spool is given up at the first chance. On flawless wire, these are compared with a slow model in
  src/loading.tests. Scrap and what's in the machine are charged to the right wire, and the right
  spool is charged for what was fed.
- **Winding back.** A stretch is wound back whenever the rules say so, and not if it starts in a
  splice or just behind one. The option changes no piece, position, load or line time, for which
  generated jobs are run both ways.
- **Files.** The old stock stays whole if a write fails, the program is killed or the power is cut.
  The comparison of `--stock-out` with the list sees through links, and its refusal comes before any
  wire is fed.
- **Ending.** A run ends on the simulated line, and with sensors that flicker for a while.

## How it works
src/main.stet reads the options, has src/inputs.stet read the files, and calls `run` in
src/run.stet, which begins with what a run promises.

Each millisecond, the driver (src/driver.stet) turns the rollers by a few counts and reads the
sensors, through the port in src/line.stet. The monitor compares the rollers with the wheel, and
only the wheel's count is used as a position. The track gives each piece a stretch of wire as it
reaches the wheel, and the piece's actions go in a queue that's ordered by position. The feed ramps
down to stop exactly on the first of them. A flaw scraps the pieces that it touches and cancels
their actions, while the pieces behind keep their places and their labels. The stock
(src/stock.stet) holds the spools that are still unloaded, and the accounts (src/accounts.stet)
split the ledger by wire as each spool comes off. What would keep a stretch from being wound back is
in src/blemishes.stet.

A module's tests are beside it. Those of the whole command are in src/command/, with a file for each
subject, and the scripts in test/ run the built program. Check a change with `stet prove --thorough`
and `stet test --thorough --scripts`.
