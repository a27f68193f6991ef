#!/bin/sh
# Runs a long list of many wires on bad wire through the built program, $PROGRAM, and checks that the
# log, the wires' ledger lines and the stock before and after all agree.
set -eu

awk 'BEGIN {
  print "label,wire,length_mm,quantity,lead_strip_mm,tail_strip_mm"
  for (i = 0; i < 20000; i++) printf "L%d,w%d,%d.%d,3,5,3.5\n", i, i * 7 % 2000, 100 + i * 37 % 2900, i % 10
}' > list.csv

# Some spools are too short to load, and some wires run out.
awk 'BEGIN {
  print "spool,wire,length_m"
  for (i = 0; i < 21000; i++) printf "S%d,w%d,%d.%04d\n", i, i % 2100, i * 13 % 17, i * 71 % 10000
}' > before.csv

# Takes more options.
check_job() {
  code=0
  "$PROGRAM" list.csv --log --stock before.csv --stock-out after.csv "$@" > out || code=$?
  [ "$code" = 1 ] || { echo "expected exit code 1, but got $code"; exit 1; }

  awk -v options="$*" '
    function counts(meters) { return int(meters * 10000 + 0.5) }
    function check(ok, what) { if (!ok) { print "wrong: " what; failed = 1 } }

    FILENAME != "out" { if (FNR == 1) next; split($0, cell, ",") }
    FILENAME == "list.csv" { wire_of[cell[1]] = cell[2]; length_of[cell[1]] = counts(cell[3] / 1000); next }
    FILENAME == "before.csv" { spool_wire[cell[1]] = cell[2]; had[cell[1]] = counts(cell[3]); next }
    FILENAME == "after.csv" { lost[cell[2]] += had[cell[1]] - counts(cell[3]); next }

    $3 == "load" {
      check(!loads[$6]++ && spool_wire[$6] == $4, "the load of " $6)
      wire = $4
      loaded_at = counts($1)
    }

    $3 == "accept" {
      check(wire_of[$4] == wire && counts($6) >= loaded_at, "the wire of " $4)
      good[wire] += length_of[$4]
    }

    $3 == "scrap" && $2 == "m" { scrap[wire] += counts($4 / 1000) }
    $3 == "wind" { wound += counts($4 / 1000) }
    /^Wound back/ { reported_wound = counts($3) }

    /^w[0-9]/ {
      wires++
      check(counts($2) == good[$1] && counts($3) == scrap[$1], "the bins of " $1)
      check(lost[$1] == good[$1] + scrap[$1] + counts($4) && lost[$1] == counts($5), "the ledger of " $1)
    }

    /^No spool left/ { short_rows++ }

    END {
      check(wires == 2000, "the number of ledger lines")
      check(0 < short_rows && short_rows < 10000, "some rows should lack wire, and most should not")
      check(wound == reported_wound && (wound > 0) == (options == "--wind-back"), "what was wound back")
      exit failed
    }
  ' list.csv before.csv after.csv out
}

check_job
grep ' m  accept ' out > accepted

# Winding back makes the same pieces, at the same positions.
check_job --wind-back
grep ' m  accept ' out | cmp - accepted
