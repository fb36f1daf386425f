# Reviews

## 2027-01-07, after refuges on stilts

### What was tried
- `levels`, `houses` and `gauge` on 12,000 random surveys, with many ties, embankments, decks and
  stilts, against a separate model of README.md's rules. Every answer matched.
- Sheets with gaps and errors, odd numbers and names, the extreme heights, a survey from a pipe, and
  saving through a link or over the survey.
- Ten surveys of up to a million cells, with up to 50,000 houses or 10,000 refuges. No command took
  over 3 seconds.
- Maps of 5 to 1.5 million cells, and the example's poster, as Chromium shows them.

### Bugs, worst first

**1. A row that starts with `#N/A` vanishes from a sheet with tabs, if its last cell is empty.**

    printf 'river 1,1 3,1\nhouse 2,3 320 Weaver\n0\t0\t0\n#N/A\t50\t\n40\t40\t40\n300\t300\t300\n' > s.txt
    tmp/main houses s.txt

- Right: exit 1, naming line 4. README.md says that every cell needs a height, and that one that's
  missing or isn't whole is refused. The same sheet is refused if it's saved with commas, or if the
  row has only one of its two faults.
- Seen: exit 0 and no warning. The lower ground moves up a row, and Weaver has water beneath at 301.
  With the row filled in as 50 50 50, that's 51. The row `#N/A\t\t` vanishes too.

**2. On a fine map, a dry path along an embankment is drawn as under water.**

    printf 'river 1,1\nbank 300 100,500 1400,500\npath 100,500 1400,500\n' > s.txt
    printf 'refuge 1400,500\nhouse 100,500 400 Weaver\n' >> s.txt
    awk 'BEGIN { for (c = 1; c <= 1500000; c++) printf (c % 1500 ? "0 " : "0\n") }' >> s.txt
    tmp/main maps s.txt 200 --out tmp/maps

- Right: the key's solid "Footpath" on the embankment, as on a map of 60 by 40. The path is a meter
  above the river, and the list under the map says "path dry".
- Seen in Chromium: no solid path, and the key's dots for "under water" along its whole length. Dots
  already show at 600 by 400, and on a slanting embankment at 300 by 200.

**3. A dry boardwalk is drawn as under water, if a path along it comes later in the survey.**

    printf 'river 1,1\nboardwalk 300 1,1 5,1\npath 1,1 5,1\nrefuge 5,1\nhouse 1,1 400 Weaver\n0 0 0 0 0\n' > s.txt
    tmp/main maps s.txt 200 --out tmp/maps

- Right: a solid boardwalk, as when the `path` line comes first. README.md says that lines may come
  in any order, and NOTES.md that where footpaths overlap, the highest counts.
- Seen in Chromium: the dots for "under water" run along the top of the whole deck, though it's a
  meter above the river and the house is marked as having a dry path.

### For the owner to decide
These follow README.md or NOTES.md, but could hurt a user. Each was seen, with exit 0 and no warning.

- **Other unmeasured rows vanish too.** In bug 1's survey, these rows also turn 51 into 301:
  `###\t50\t50` (as a spreadsheet shows a number in a narrow column), `#N/A\t50\tn/a`, and a row of
  tabs with one stray space. An empty top row also moves all the ground up, as README.md warns.
- **A space in a number splits it, even in a sheet with tabs.** The rows `950\t1 050\t1 100` and
  `990\t1 100\t1 250` are read as five columns, with heights such as 1 and 50.
- **A lost refuge stays green on the maps, and can take the mark of a safe one beside it.** With
  `refuge 2,1` and `refuge 3,1 500` on ground of 50, the map at 300 has a green mark on 2,1, which is
  250 cm under water. The dry refuge at 3,1 has no mark.
- **Naming one refuge ends the guessing everywhere.** Giving a guessed refuge a floor means naming
  it, and a house on another network of footpaths then goes from "Path lost 301" to "no path".
- **A ring of embankment that the river's course crosses protects nothing.** The water starts inside
  it, so ground of 9 inside a ring of 300 is wet at 10.
- **A compact village is partly hidden on a wide map.** Of 60 houses within 21 by 21 cells, on a map
  of 300 by 200, about a quarter go under the others. The list under the map still has them all.
