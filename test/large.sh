#!/bin/sh
# Runs the built program, $PROGRAM, on far more parts than anyone would sketch by hand.
set -eu

# Prints a sketch of a square grid of parts, whose sizes vary. Takes their count per side and a sheet.
grid() {
  awk -v count="$1" -v sheet="$2" 'BEGIN {
    print "sheet " sheet "\nblade 3"
    rule = "+"
    for (column = 0; column < count; column++) rule = rule "------+"
    for (row = 0; row < count; row++) {
      printf "%s\n|", rule
      for (column = 0; column < count; column++) {
        seed = (seed * 75 + 74) % 65537
        printf "%dx%d|", 100 + seed % 21, 40 + seed % 11
      }
      print ""
    }
    print rule
  }'
}

grid 70 10000x4000 | "$PROGRAM" > roomy
[ "$(grep -c '^Part [0-9]' roomy)" = 4900 ]

# The same parts, from the last of many offcuts, which has to be turned.
{ grid 70 10000x4000; yes 'have 900x600' | head -n 50000; echo 'have 4000x10000'; } | "$PROGRAM" > offcut
[ "$(head -n 1 offcut)" = '== Offcut on line 50144, turned ==' ]
[ "$(grep '^Part [0-9]' offcut)" = "$(grep '^Part [0-9]' roomy)" ]

# Only the full search fits these.
grid 14 1650x705 | "$PROGRAM" > tight
[ "$(grep -c '^Part [0-9]' tight)" = 196 ]

code=0
grid 70 7000x4000 | "$PROGRAM" > refusal || code=$?
[ "$code" = 1 ]
grep -q 'mm across, but the sheet has 7000' refusal

# Prints a list of 999 copies each of parts whose sizes vary. Takes its length and their longest side.
list() {
  awk -v count="$1" -v side="$2" 'BEGIN {
    print "sheet 2440x1220\nblade 3"
    for (line = 0; line < count; line++) {
      seed = (seed * 75 + 74) % 65537
      printf "have 900x600\nneed 999 Block %dx%d\n", 1 + seed % side, 1 + int(seed / 7) % side
    }
  }'
}

list 100 1200 | "$PROGRAM" > many_sheets
[ "$(grep -c '^Block ' many_sheets)" = 99900 ]

list 30 8 | "$PROGRAM" > crowded
[ "$(grep -c '^Block ' crowded)" = 29970 ]
