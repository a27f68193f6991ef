# Notes

## Open questions about the spec
- **May the detector be right at the blades?** The spec gives no distances. One that's under 5 mm
  ahead of them can't see the 5 mm behind a piece before it's cut, so such a line is refused.
- **One kind of wire?** The spec names no gauges or colors, so a list is cut from one kind of wire,
  and a spool is changed only when it runs out.
- **What does a slip spoil?** The spec says only that the line recovers. A short slip is made up by
  feeding more. A long one is taken to scuff the insulation, so that piece is remade.
- **When does remaking stop?** The spec gives no end, but a piece that's longer than a spool can
  never be made. The line gives up on a row once one of its pieces has had all its tries.
- **Should a lasting failure that spoils no piece stop the line?** Today it doesn't. Rollers that
  never stop slipping scrap all the wire, and a wire sensor that's stuck at "no wire" has one spool
  after another changed. Neither starts a piece, so no try is used, and only the end of the stock
  ends the run. The simulator can't do either, but a real line could. The alternative is a fault
  after some length of wire, or number of spools, with no piece started. The spec gives no limit.
- **Is wire that's past the blades at a fault "in the machine"?** It's reported there, even if it's
  spoiled, since no tool is used to cut it off. The alternative is to count it as scrap, uncut.
- **Should the line check for a jam when its job ends on a slip?** A jam looks like a slip for its
  first 100 mm. If that takes the last piece's last try, the job is over, and the report names the
  slip and no jam. The alternative is to keep the rollers turning until they grip or are jammed.

## Rules that must always hold
1. No accepted piece contains a detected splice.
2. No accepted piece carries another piece's label.
3. The blades close only while the feed is stopped.
4. Measured wire fed equals good lengths plus scrap plus what remains in the machine, in whole
   encoder counts.
5. Every accepted piece has the length, label and stripped ends that the list asks for, however the
   rollers slip.
6. I get as many pieces as I asked for and never more, or else I'm told which are missing and why.

## Other rules
- The wire within 5 mm of a splice or a scuff counts as part of it.
- A slip of up to 2 mm is made up with no scrap. A longer one scuffs the wire under the rollers
  and 2 mm either side, and spoils the pieces there.
- The line stops for good if the rollers turn more than 100 mm with no wire moving, if the wheel
  outruns them or turns backward, or if they take over a second to come to rest. What's in the
  machine stays there. A cycle in which the wheel can't be believed isn't counted as wire fed.
- When a spool runs out, the wire in the machine is pulled out as scrap, its pieces are remade, and
  5 mm is trimmed from the new spool. If there's no new spool, the line stops and the wire stays.
- A spoiled piece is scrapped only up to the wheel, so the rest of a long piece isn't wasted.
- Pieces are made in the list's order, except that remakes go ahead of pieces not yet started.
- A piece uses a try each time that a splice or a slip spoils it. A spool change uses one only if
  the whole of the old spool was too short for the 5 mm trim, the piece and the distance to the
  blades. So on flawless wire, every row that fits on a spool is made, however many spools it takes.
- After a piece's last try (10 by default), no more of its row is started. The row's pieces in the
  machine are finished, and later rows go on.
- A list with a mistake is refused whole, before any wire is fed. That includes a missing column, a
  label that's unprintable or has nothing visible in it, and a piece too short for its stripped ends
  and one label with 5 mm either side.
- Column names may be in any order and case, but no two may be the same. Other columns are ignored,
  a quantity may be 0, and rows may share a label.
- A length is at most 100 km, and a quantity fits in 32 bits. Stations are 50 mm to 10 m past the
  wheel, with the blades last, and the detector at least 5 mm ahead of them.
- A run ends at its last cut, and the wire between the wheel and the blades stays in the machine.
  If the last row is given up, that cut takes what has passed the blades off as scrap.
