# Notes

## Rules that must always hold
1. No accepted piece contains a detected splice or another piece's label.
2. The blades close only while the feed is stopped.
3. For each wire, and so for the whole run, the measured wire that its spools lost equals its good
   lengths plus scrap plus what remains in the machine, in whole encoder counts. Wire that's wound
   back no longer counts as fed.
4. Every accepted piece is wholly of the wire that its row names, and has the length, label and
   stripped ends that the row asks for, however the rollers slip.
5. I get as many pieces as I asked for and never more, or else I'm told which are missing and why.
6. Every row of my list is in the report, or the list is refused. The one limit is a row that stray
   quotes swallow and that was also typed with too few commas, which isn't noticed.
7. A row is given up for want of wire only if no spool of its wire that's still unloaded can hold
   its piece.
8. With `--wind-back`, a run makes the same pieces as it would without.
9. No wire that a run found scuffed is wound back.
10. A run never overwrites the cutting list that it was given by name.

## Other rules
- The wire within 5 mm of a splice or a scuff counts as part of it.
- A slip of up to 2 mm is made up with no scrap. A longer one scuffs the wire under the rollers
  and 2 mm either side, and spoils the pieces there.
- The line stops for good if the rollers turn more than 100 mm with no wire moving, if the wheel
  outruns them or turns backward, or if they take over a second to come to rest. What's in the
  machine stays there, and is reported there even if it's spoiled or past the blades.
- A wire takes its place in the order from its first row, even if that row wants no pieces. The next
  wire waits until all of this one's pieces, remakes included, are cut or given up.
- Within a wire, pieces are made in the list's order, except that remakes go ahead of pieces not yet
  started.
- A spool can hold a piece if it's at least 5 mm plus the piece plus the distance to the blades.
  That goes for the run's first spool too, although it isn't trimmed.
- At the start, and whenever work remains and the spool has run out or its wire is finished:
  1. What's in the machine and isn't wound back is pulled out as scrap, and its pieces are remade.
     What's still on the spool goes back on the shelf, and isn't loaded again in this run.
  2. Each unfinished row, of any wire, is given up if no spool of its wire that's not yet been
     loaded can hold its piece. So lack of wire never stops the line.
  3. If work remains, the first listed such spool that can hold the next piece is loaded. Each load
     but the run's first takes 90 s and a 5 mm trim.
- The stretch that's wound back is shorter if the wire hasn't reached the blades, and any spoiled
  wire that's past the blades is scrap. A whole splice is wound back, to be detected again.
- A spool that runs out at the very last cut isn't wound back. A jam that passed for a slip keeps a
  stretch off its spool as a scuff does, but a scuff on the spool before doesn't.
- Positions, in the log and for defects, run on along all the wire that has passed the wheel, even
  if it's wound back. So a scuff in the last 2 mm of one spool adds up to 2 mm to the next one's
  trim, and a jam outlasts a spool change.
- A spoiled piece is scrapped only up to the wheel, so the rest of a long piece isn't wasted.
- A piece uses a try each time that a splice or a slip spoils it. A spool change never uses one.
- After a piece's last try (10 by default), no more of its row is started. The row's pieces in the
  machine are finished, and later rows go on.
- The mistakes that get a list or a stock refused include a missing column, a label or a name that's
  unprintable or has nothing visible in it, a piece too short for its stripped ends and one label
  with 5 mm either side, and two spools with the same name.
- The limit on a cell with a line break and a whole row's commas applies to headings too, and a
  lone CR counts as a line break. A cell runs from one ditto mark to another if it both begins and
  ends with a comma or a line break. The refusal names the line where that cell's row starts.
- Labels and the names of wires and spools lose the spaces and tabs around them, and are then
  compared exactly.
- Column names may be in any case, but no two may be the same. Other columns are ignored. The
  refusal of a misnamed wire column gives the first heading that contains `wire`.
- A quantity may be 0, and rows may share a label.
- A run ends at its last cut. If the last row runs out of tries, that cut takes what has passed the
  blades off as scrap. If the last rows are given up for want of wire, the machine ends empty.
- `--stock-out` is written even if a fault stopped the line. Each `length_m` gets four decimal
  places, whether or not its spool was loaded, and the rest of the file stays as it was.
- `--stock-out` is compared with the list before the run, and again before it's written. If it can't
  be looked up, or has come to be the list, the stock isn't written and the exit code is 3.
