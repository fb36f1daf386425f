#!/bin/sh
# Runs `gauge` on three million cells, with 500 houses along one lane of a million and a half. All
# are cut off at the same mark, each on an island of its own, which is the worst case for a search.
set -eu

# The lane winds along the odd rows, with a dip in the middle of each, and ends at a mound.
awk 'BEGIN {
  print "river 1000,1 1000,1501"
  printf "path"
  for (y = 1; y <= 1501; y += 2) printf (y % 4 == 1 ? " 1,%d 2000,%d" : " 2000,%d 1,%d"), y, y
  print ""
  for (n = 1; n <= 500; n++) print "house " (n % 2 ? 500 : 1500) "," 2 * n - 1, 300 + n, "House", n
  for (y = 1; y <= 1501; y++) {
    for (x = 1; x <= 2000; x++) printf "%d ", (x == 1000 ? 100 : x == 2000 && y == 1501 ? 900 : 200)
    print ""
  }
}' > survey.txt

timeout 60 "$PROGRAM" gauge survey.txt > marks
test "$(sed -n 2p marks)" = '101 cm: wet cells 1501, houses with no dry path 500, wet floors 0'
seq 500 | awk '{ print "  Path lost: House " $1 ", cut at 1000," 2 * $1 - 1 }' > cuts
sed -n 3,502p marks | cmp - cuts
test "$(grep -c 'Floor wet' marks)" -eq 500
test "$(tail -n 1 marks)" = '  Refuge lost: 2000,1501'
