# Notes

## Open questions about the spec
- **One kind of wire?** The spec names no gauges or colors, so a list is cut from one kind of wire,
  and a spool is changed only when it runs out.
- **What does a slip spoil?** The spec says only that the line recovers. A short slip is made up by
  feeding more. A long one is taken to scuff the insulation, so that piece is remade.
- **When does remaking stop?** The spec gives no end, but a piece that's longer than a spool can
  never be made. The line gives up on a row once one of its pieces has been spoiled too often.

## Rules that must always hold
1. No accepted piece contains a detected splice.
2. No accepted piece carries another piece's label.
3. The blades close only while the feed is stopped.
4. Measured wire fed equals good lengths plus scrap plus what remains in the machine, in whole
   encoder counts.
5. Every accepted piece has the length, label and stripped ends that the list asks for, however the
   rollers slip.
6. I get as many pieces as I asked for and never more, or else I'm told which are missing and why.
