#!/bin/sh
# Tests the output and exit codes of the built program, $PROGRAM. It runs in an empty folder.
set -eu

# Runs a command, saves what it prints in the files out and err, and checks its exit code.
expect_exit() {
  expected_code=$1
  shift
  code=0
  "$@" > out 2> err || code=$?
  if [ "$code" != "$expected_code" ]; then
    echo "$*: expected exit code $expected_code, but got $code: $(cat err)"
    exit 1
  fi
}

expect_text() {
  grep -qF -- "$2" "$1" || { echo "expected '$2' in $1, but got: $(cat "$1")"; exit 1; }
}

cat > list.csv <<END
label,length_mm,quantity,lead_strip_mm,tail_strip_mm
GND,1200.5,3,6,6
K1-4,80,10,4,
END
expect_exit 0 "$PROGRAM" list.csv
expect_text out 'Made 13 of 13 pieces'

cat > wires.csv <<END
label,wire,length_mm,quantity,lead_strip_mm,tail_strip_mm
GND,black,100,20000,,
END
printf 'spool,wire,length_m\nK1,black,9000\n' > stock.csv
flawless='--splice-every-m 0 --slip-every-m 0'

# A log whose reader goes away doesn't keep the stock from being written.
"$PROGRAM" wires.csv $flawless --log --stock stock.csv --stock-out stock.csv 2> err | head -n 1 > out
expect_text err 'the log was lost'
expect_text stock.csv 'K1,black,6998.5000'

expect_exit 3 "$PROGRAM" wires.csv $flawless --stock stock.csv --stock-out missing/stock.csv
expect_text out 'Made 20,000 of 20,000 pieces'
expect_text err "the stock wasn't written"

# The run also goes ahead if --stock-out can't even be compared with the list.
ln -s loop.csv loop.csv
expect_exit 3 "$PROGRAM" wires.csv $flawless --stock stock.csv --stock-out loop.csv
expect_text out 'Made 20,000 of 20,000 pieces'
expect_text err "the stock wasn't written"

expect_exit 2 "$PROGRAM" missing
expect_text err 'no such file or folder'

expect_exit 0 "$PROGRAM" --help
expect_text out usage
