#!/bin/sh
# Runs large jobs on bad wire through the built program, $PROGRAM, and checks that the log, the
# list and the ledger agree.
set -eu

# Takes the number of rows, the shortest length in mm and the spread of lengths, and then options.
check_job() {
  awk -v rows="$1" -v shortest="$2" -v spread="$3" 'BEGIN {
    print "label,length_mm,quantity,lead_strip_mm,tail_strip_mm"
    for (i = 0; i < rows; i++) printf "W%d,%d.%d,10,5,3.5\n", i, shortest + i * 37 % spread, i % 10
  }' > list.csv
  shift 3
  "$PROGRAM" list.csv --log "$@" > out

  awk '
    function counts(mm) { return int(mm * 10 + 0.5) }
    function check(ok, what) { if (!ok) { print "wrong: " what; failed = 1 } }

    FILENAME == "list.csv" {
      if (FNR > 1) { split($0, cell, ","); wanted[cell[1]] = cell[3]; good += counts(cell[2]) * cell[3] }
      next
    }

    $3 == "accept" { accepted[$4]++ }
    $3 == "scrap" { scrap += counts($4) }
    /^good pieces/ { reported_good = $3 }
    /^scrap/ { reported_scrap = $2 }
    /^in the machine/ { in_machine = $4 }
    /^measured in all/ { fed = $4 }
    /^Pieces spoiled by/ { causes++ }

    END {
      for (label in wanted) check(accepted[label] == wanted[label], "the number of " label)
      check(reported_good == good, "the good length")
      check(reported_scrap == scrap, "the scrap")
      check(fed == good + scrap + in_machine, "the ledger")
      check(causes == 3, "the job should meet splices, slips and spool changes")
      exit failed
    }
  ' list.csv out
}

# 50,000 wires of up to 3 m.
check_job 5000 100 2900

# The longest queue: very short pieces on the longest line, with a late detector.
check_job 2000 30 10 --marker-mm 50 --detector-mm 9995 --blades-mm 10000 --spool-m 100 \
  --splice-every-m 10 --slip-every-m 5
