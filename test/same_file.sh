#!/bin/sh
# Checks on a real disk that the built program, $PROGRAM, never writes the stock over the cutting
# list, however either is spelled or linked.
set -eu

printf 'label,wire,length_mm,quantity,lead_strip_mm,tail_strip_mm\nA,red,1000,1,,\n' > list.csv
printf 'spool,wire,length_m\nR1,red,100\n' > stock.csv
cp list.csv copy.csv
mkdir -p jobs/old
ln list.csv hard.csv
ln -s list.csv soft.csv
ln -s ../soft.csv jobs/chain.csv
ln -s . here
ln -s jobs/old old

set -- list.csv ./list.csv "$PWD/list.csv" jobs/../list.csv hard.csv soft.csv jobs/chain.csv \
  here/list.csv old/../../list.csv
for list in "$@"; do
  for target in "$@"; do
    code=0
    "$PROGRAM" "$list" --log --stock stock.csv --stock-out "$target" > out 2> err || code=$?
    if [ "$code" != 2 ] || [ -s out ] || ! grep -q -- '--stock-out is the same file' err; then
      echo "$list with --stock-out $target wasn't refused: exit code $code: $(cat err)"
      exit 1
    fi
    cmp "$list" copy.csv
  done
done

# Another file may have the list's name or its contents, and the stock may replace itself.
for target in jobs/list.csv copy.csv stock.csv; do
  "$PROGRAM" list.csv --stock stock.csv --stock-out "$target" > out
  grep -q '^R1,red,97.5000$' "$target"
done
