# Reviews

## 2027-01-09, at 2dcfede
**No bug found.**

### What was tried
- 40,000 random jobs through the built program, each with and without `--wind-back`. They had
  stations at their limits, spools a count too short or just long enough, the shortest pieces, long
  labels, and splices, slips and jams at the ends of pieces and spools. A separate checker rebuilt
  each piece, the ledger and the new stock from the log. It flagged 17 jobs, where a splice lay at
  the very count of a change of wire. That splice stays on the old spool, so the program was right.
- About 75 odd lists and stocks: a BOM, CRLF, blank lines, quoted line breaks, ragged rows, odd
  numbers and Unicode. Each was read rightly or refused whole, and rewritten stocks kept their form.
- A stock behind a link, cut short, on standard input, or written to a missing folder. A full or
  closed output, an interrupted run, and the report piped back in.
- A million pieces (5 s, or 35 s with 12,199 spool changes on a 10 m line), 200,000 wires (2 s),
  pieces of nearly 100 km, and the largest values of the options.

### For the owner to decide
These follow README.md and NOTES.md, but could hurt a user. The lists below have the columns
`label,wire,length_mm,quantity,lead_strip_mm,tail_strip_mm`, and all but the second case were run
with `--splice-every-m 0 --slip-every-m 0`.

1. **A scuff goes back on the shelf, and nobody is told.** With `A,red,1200,1,,` and the stock
   `R,red,20`, `--wind-back --slip-at-mm 2000 --log` winds back 1500 mm with a scuff 800 mm in. The
   same list run next accepts its piece from that stretch. The monitor found the scuff, but as it
   spoiled no piece, neither the log nor the report mentions it. NOTES.md asks whether to wind such
   a stretch. If so, should the report name the spool?
2. **An edit to the stock during a run is lost, with no warning.** Run `A,red,80,500000,,` with
   `--stock s.csv --stock-out s.csv`, where s.csv has `R,red,90000`, and append `N,blue,500` to
   s.csv meanwhile. All pieces are made, and N is gone from the file. One run at a time is settled,
   but does that rule out a person who books in a spool?
3. **A misnamed wire column makes every row from one wire.** With the heading `wire type` in place
   of `wire`, and no `--stock`, `A,red,1000,1,,` and `B,black,1000,1,,` are both cut from one spool,
   and the exit code is 0. Other columns are ignored by rule. Should one like this be refused?
4. **Jammed wire can be wound back, with no jam reported.** `A,red,1200,1,,` with
   `--tries 1 --jam-at-mm 300 --wind-back` reports a slip and `Wound back 0.3000 m of wire.` NOTES.md
   says that such a jam passes for a slip. With winding back, that wire also counts as stock again.
5. **A row can lack a spool although the stock could have made the whole list.** With
   `S,red,1000,5,,` and `L,red,10000,1,,`, and the stock `BIG,red,12` and `SMALL,red,8`, S is cut
   from BIG. L is then started on BIG's last 7 m, which are scrapped, and is given up. Loading SMALL
   first would have made both.
6. **An interrupted run leaves the stock as it was,** so the wire that it fed is still on the books.

## 2027-01-09, at 0555b56
**No bug found.** This review looked where the one above didn't, and left README.md's "What's
proved" alone.

### What was tried
- 20,000 chains of eight jobs on one spool with `--wind-back`, each job starting from the last one's
  `--stock-out`. Splices stayed on the spool, so those that were wound back came round again. No
  accepted piece was within 5 mm of one, no label was wound back, and the stock always added up.
  That leaves out a splice at or past the wheel when a job ended with nothing wound back.
- In those jobs, each piece spoiled by a splice or a slip had one beside it. Unless the spool gave
  out, the order of remakes and the count of tries were replayed from the log. Two logs that the
  replay couldn't put in order were read by hand, and were right.
- 10,000 random jobs without `--wind-back`, against a build from before it (75a9ce1). The logs,
  reports, new stocks and exit codes were the same, byte for byte.
- 20,000 generated stocks with mixed LF and CRLF, blank rows, unnamed columns and notes that look
  like rows. Each was rewritten with only its lengths changed, or refused at the line of its planted
  mistake. Lines that end in a bare CR are refused, with the reason.
- Repeated, empty and dash-like options. `--stock-out` to a pipe, standard output, a folder, a
  dangling link, and very long and non-UTF-8 names, and under a file size limit. A slow reader on a
  non-blocking pipe. The figures in README.md's examples.
- 80,000 rows, wires and spools with `--log`, 16,384 columns, a million blank rows and 40,000 listed
  splices. None took over 4 s.

### For the owner to decide
These go on from the six above, with the same columns, and `--splice-every-m 0 --slip-every-m 0`.
Each exits with 0 and gives no warning.

7. **Ditto marks in a notes column drop a row.** Add a column `note`, and the rows
   `A,red,1000,1,,,door`, `B,red,1000,1,,,"` and `C,red,1000,1,,,"`. The report says `Made 2 of 2
   pieces`, and C isn't in it. That's right as CSV, where the two marks quote all between them, and
   only a file that's typed by hand would have it. Should a note that holds a whole row be refused?
8. **A second `--stock` replaces the first, which can then be overwritten.** With `R,red,100` in
   a.csv and `S,red,50` in b.csv, run `A,red,1000,1,,` with
   `--stock a.csv --stock b.csv --stock-out a.csv`. Now a.csv has only `S,red,47.5000`, and R is in
   neither file. Likewise only the last `--jam-at-mm` counts, although splices and slips add up.
   Should a repeated option be refused?
9. **`--stock-out` may name the cutting list.** `l.csv --stock s.csv --stock-out l.csv` replaces the
   list with the stock. If the report is redirected to the `--stock-out` file, the report is lost.
10. **Case 3 can happen with a heading that looks right.** If `wire` has a no-break space after it,
    as text pasted from a web page may, the column is ignored. Without `--stock`, `A,red,1000,1,,`
    and `B,black,1000,1,,` are then cut from one spool.
11. **A hard link to the stock keeps the old lengths.** After `ln s.csv h.csv` and a run with
    `--stock s.csv --stock-out s.csv`, h.csv still lists the wire that was fed. That comes with
    replacing the file whole. A symbolic link is followed.
