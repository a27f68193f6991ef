#!/bin/sh
# Tests the output and exit codes of the built program, $PROGRAM. It runs in an empty folder.
set -eu
. "$(dirname "$0")/helpers.sh"

cat > list.csv <<END
label,length_mm,quantity,lead_strip_mm,tail_strip_mm
GND,1200.5,3,6,6
K1-4,80,10,4,
END
expect_exit 0 "$PROGRAM" list.csv
expect_text out 'Made 13 of 13 pieces'

expect_exit 2 "$PROGRAM" missing
expect_text err 'no such file or folder'

expect_exit 0 "$PROGRAM" --help
expect_text out usage
