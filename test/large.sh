#!/bin/sh
# Runs each command on a million cells, where the water has to wind through half a million of them.
set -eu

# Walls of 900 cm on every other row leave a gap at alternate ends. The last row is a footpath that
# rises to a mound, and has a house on each of its other cells.
awk 'BEGIN {
  print "river 1,1"
  print "path 1,1001 1000,1001"
  for (x = 1; x < 1000; x++) print "house " x ",1001 " 300 + x " House " x
  for (y = 1; y <= 1001; y++) {
    for (x = 1; x <= 1000; x++) {
      height = (x * 7 + y * 13) % 100
      if (y % 2 == 0 && x != (y % 4 == 0 ? 1 : 1000)) height = 900
      if (x == 500 && y == 501) height = 250
      if (x == 1000 && y == 1001) height = 800
      printf "%d ", height
    }
    print ""
  }
}' > survey.txt

"$PROGRAM" levels survey.txt > levels
test "$(wc -l < levels)" -eq 1003
test "$(tail -n 1 levels | awk '{ print $1, $999, $1000 }')" = '251 251 801'

"$PROGRAM" houses survey.txt > houses
test "$(wc -l < houses)" -eq 1001
test "$(tail -n 1 houses | tr -s ' ')" = '999 House 999 1299 251 251 1300'

"$PROGRAM" maps survey.txt 250 251 --out maps
grep -qF 'Water covers 250,749 of 1,001,000 cells.' maps/depth-250.svg
grep -qF 'Water covers 501,499 of 1,001,000 cells.' maps/depth-251.svg

"$PROGRAM" gauge survey.txt > marks
grep -qx '251 cm: wet cells 501499, houses with no dry path 999, wet floors 0' marks
grep -qx '  Sudden flood: 250750 cells, up to 251 cm deep, entering at 500,501' marks

# Each house's cell becomes a refuge on stilts, which holds until the house's own floor is wet.
awk '{ print } $1 == "house" { print "refuge", $2, $3 }' survey.txt > stilts.txt
"$PROGRAM" levels stilts.txt | cmp - levels
"$PROGRAM" gauge stilts.txt > marks
grep -qx '251 cm: wet cells 501499, houses with no dry path 0, wet floors 0' marks
test "$(grep -c 'Refuge lost' marks)" -eq 999
test "$(tail -n 3 marks | head -n 1)" = '  Refuge lost: 999,1001'
