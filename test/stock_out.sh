#!/bin/sh
# Tests --stock-out with the built program, $PROGRAM, on a real disk and with real pipes.
set -eu
. "$(dirname "$0")/helpers.sh"

cat > wires.csv <<END
label,wire,length_mm,quantity,lead_strip_mm,tail_strip_mm
GND,black,100,20000,,
END
printf 'spool,wire,length_m\nK1,black,9000\n' > stock.csv
flawless='--splice-every-m 0 --slip-every-m 0'

# A log whose reader goes away doesn't keep the stock from being written.
"$PROGRAM" wires.csv $flawless --log --stock stock.csv --stock-out stock.csv 2> err | head -n 1 > out
expect_text err 'the log was lost'
expect_text stock.csv 'K1,black,6998.5000'

expect_exit 3 "$PROGRAM" wires.csv $flawless --stock stock.csv --stock-out missing/stock.csv
expect_text out 'Made 20,000 of 20,000 pieces'
expect_text err "the stock wasn't written"

# The run also goes ahead if --stock-out can't even be compared with the list.
ln -s loop.csv loop.csv
expect_exit 3 "$PROGRAM" wires.csv $flawless --stock stock.csv --stock-out loop.csv
expect_text out 'Made 20,000 of 20,000 pieces'
expect_text err "the stock wasn't written"

# The stock is never written over the cutting list, however either is spelled or linked.
printf 'label,wire,length_mm,quantity,lead_strip_mm,tail_strip_mm\nA,red,1000,1,,\n' > list.csv
printf 'spool,wire,length_m\nR1,red,100\n' > stock.csv
cp list.csv copy.csv
mkdir -p jobs/old
ln list.csv hard.csv
ln -s list.csv soft.csv
ln -s ../soft.csv jobs/chain.csv
ln -s . here
ln -s jobs/old old

set -- list.csv ./list.csv "$PWD/list.csv" jobs/../list.csv hard.csv soft.csv jobs/chain.csv \
  here/list.csv old/../../list.csv
for list in "$@"; do
  for target in "$@"; do
    expect_exit 2 "$PROGRAM" "$list" --log --stock stock.csv --stock-out "$target"
    expect_text err '--stock-out is the same file'
    cmp out /dev/null
    cmp "$list" copy.csv
  done
done

# Another file may have the list's name or its contents, and the stock may replace itself.
for target in jobs/list.csv copy.csv stock.csv; do
  "$PROGRAM" list.csv --stock stock.csv --stock-out "$target" > out
  grep -q '^R1,red,97.5000$' "$target"
done
