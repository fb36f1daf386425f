# Reviews

## 2027-01-07, after refuges on stilts

### What was tried
- `levels`, `houses` and `gauge` on 12,000 random surveys, with many ties, embankments, decks and
  stilts, against a separate model of README.md's rules. Every answer matched.
- Sheets with gaps and errors, odd numbers and names, the extreme heights, a survey from a pipe, and
  saving through a link or over the survey.
- Ten surveys of up to a million cells, with up to 50,000 houses or 10,000 refuges. No command took
  over 3 seconds.
- Maps of 5 to 1.5 million cells, and the example's poster, as Chromium shows them.

### Bugs, worst first

**1. A row that starts with `#N/A` vanishes from a sheet with tabs, if its last cell is empty.**

    printf 'river 1,1 3,1\nhouse 2,3 320 Weaver\n0\t0\t0\n#N/A\t50\t\n40\t40\t40\n300\t300\t300\n' > s.txt
    tmp/main houses s.txt

- Right: exit 1, naming line 4. README.md says that every cell needs a height, and that one that's
  missing or isn't whole is refused. The same sheet is refused if it's saved with commas, or if the
  row has only one of its two faults.
- Seen: exit 0 and no warning. The lower ground moves up a row, and Weaver has water beneath at 301.
  With the row filled in as 50 50 50, that's 51. The row `#N/A\t\t` vanishes too.

**2. On a fine map, a dry path along an embankment is drawn as under water.**

    printf 'river 1,1\nbank 300 100,500 1400,500\npath 100,500 1400,500\n' > s.txt
    printf 'refuge 1400,500\nhouse 100,500 400 Weaver\n' >> s.txt
    awk 'BEGIN { for (c = 1; c <= 1500000; c++) printf (c % 1500 ? "0 " : "0\n") }' >> s.txt
    tmp/main maps s.txt 200 --out tmp/maps

- Right: the key's solid "Footpath" on the embankment, as on a map of 60 by 40. The path is a meter
  above the river, and the list under the map says "path dry".
- Seen in Chromium: no solid path, and the key's dots for "under water" along its whole length. Dots
  already show at 600 by 400, and on a slanting embankment at 300 by 200.

**3. A dry boardwalk is drawn as under water, if a path along it comes later in the survey.**

    printf 'river 1,1\nboardwalk 300 1,1 5,1\npath 1,1 5,1\nrefuge 5,1\nhouse 1,1 400 Weaver\n0 0 0 0 0\n' > s.txt
    tmp/main maps s.txt 200 --out tmp/maps

- Right: a solid boardwalk, as when the `path` line comes first. README.md says that lines may come
  in any order, and NOTES.md that where footpaths overlap, the highest counts.
- Seen in Chromium: the dots for "under water" run along the top of the whole deck, though it's a
  meter above the river and the house is marked as having a dry path.

### For the owner to decide
These follow README.md or NOTES.md, but could hurt a user. Each was seen, with exit 0 and no warning.

- **Other unmeasured rows vanish too.** In bug 1's survey, these rows also turn 51 into 301:
  `###\t50\t50` (as a spreadsheet shows a number in a narrow column), `#N/A\t50\tn/a`, and a row of
  tabs with one stray space. An empty top row also moves all the ground up, as README.md warns.
- **A space in a number splits it, even in a sheet with tabs.** The rows `950\t1 050\t1 100` and
  `990\t1 100\t1 250` are read as five columns, with heights such as 1 and 50.
- **A lost refuge stays green on the maps, and can take the mark of a safe one beside it.** With
  `refuge 2,1` and `refuge 3,1 500` on ground of 50, the map at 300 has a green mark on 2,1, which is
  250 cm under water. The dry refuge at 3,1 has no mark.
- **Naming one refuge ends the guessing everywhere.** Giving a guessed refuge a floor means naming
  it, and a house on another network of footpaths then goes from "Path lost 301" to "no path".
- **A ring of embankment that the river's course crosses protects nothing.** The water starts inside
  it, so ground of 9 inside a ring of 300 is wet at 10.
- **A compact village is partly hidden on a wide map.** Of 60 houses within 21 by 21 cells, on a map
  of 300 by 200, about a quarter go under the others. The list under the map still has them all.

## 2027-01-07, a second look

The code hasn't changed since the review above, so its three bugs are still open.

### What was tried
- Every command on 6,000 damaged surveys, with control characters, markup and extreme numbers. Each
  was read or refused, nothing panicked, and every picture was well-formed XML.
- A survey that's cut short at 1,500 places, doubled, in UTF-16 or Latin-1, or followed by its own
  `levels`.
- Negative levels, odd and linked folders, a full disk for the list, and eight runs that save the
  same maps at once.
- In Chromium: rough ground of up to three million cells (7 seconds at most), channels and gaps that
  are one cell wide, Arabic, Hebrew and Vietnamese names, and two maps in one page.

### Bugs, worst first

**1. A row vanishes from a sheet with tabs, if its first cell is empty and an error comes next.**
This is like bug 1 above, but here the row starts with a tab, and its last cell is filled in.

    printf 'river 1,1 3,1\nhouse 2,3 320 Weaver\n0\t0\t0\n\t#N/A\t50\n40\t40\t40\n300\t300\t300\n' > s.txt
    tmp/main houses s.txt

- Right: exit 1, with "s.txt:4: a height is missing", as for `\t50\t#N/A` or `,#N/A,50`. NOTES.md
  says that a row is refused if it has an empty cell before a tab.
- Seen: exit 0 and no warning. The lower ground moves up a row, and Weaver has water beneath at 301.
  With the row filled in as 50 50 50, that's 51. `\t#N/A\t#N/A` and `\t\t#DIV/0!` vanish too.

**2. On a fine map, an embankment with a gap in it is drawn as unbroken.**

    printf 'river 1,1\nbank 300 1,50 49,50\nbank 300 51,50 300,50\nhouse 50,70 100 Weaver\n' > s.txt
    awk 'BEGIN { for (c = 1; c <= 60000; c++) printf (c % 300 ? "0 " : "0\n") }' >> s.txt
    tmp/main maps s.txt 200 --out tmp/maps

- Right: water in the gap at 50,50, as on a map of 120 by 80. That cell is 200 cm deep and nearly
  three pixels wide, and it's the only reason that Weaver's floor is wet.
- Seen in Chromium: one solid embankment from edge to edge, a meter above the river, with the land
  behind it flooded. That's the picture that SPEC.md rules out, though the numbers are right. A gap
  of six cells is hidden at 840 by 560. A drowned sill of 100 cm in a gap leaves only a faint speck.

**3. If two maps are pasted into one web page, the second shows drowned paths as dry.**

    tmp/main maps examples/heron-bend.txt 100 325 --out tmp/maps
    cat tmp/maps/depth-100.svg tmp/maps/depth-325.svg > tmp/maps/both.html

- Right: each map looks as it does alone, or in an `<img>`. At 325, the ring of 320, both boardwalks
  and most paths have the dots for "under water".
- Seen in Chromium: the map at 325 has dots only where the map at 100 has water. The topped ring,
  the drowned boardwalk of 230 and paths under a meter or more of water are all solid. README.md
  only promises that a browser opens each file, so this one comes last.

### For the owner to decide
These follow README.md or NOTES.md, but could hurt a user. Each was seen, with exit 0 and no warning.

- **A diagonal ditch carries no water, which errs late.** With `river 1,1` and the rows `0 300 300`,
  `300 0 300` and `300 300 0`, a floor of 100 at 3,3 is dry until 301. README.md warns of corners
  only for footpaths, where they err on the safe side.
- **A guessed refuge can be marked at the bottom of a hollow.** Take `river 1,2`, `bank 300 3,1 3,2`
  and `path 2,2 4,2 4,1`, on the rows `0 0 0 10` and `0 290 200 10`. The only green mark is at 4,1,
  which goes from dry to 291 cm deep at 301. The path's cell on the crest is then 1 cm deep.
- **A path joins a bridge that only passes beside it.** `path 2,1 3,1` on ground of 200 leads to a
  refuge on `boardwalk 600 3,2 4,2`, four meters above it. A house on the path is told that it has
  a dry way until 201.
- **A crest or a deck that's under the ground is accepted,** though such a floor is refused. Someone
  who writes `bank 150` for a wall of 150 cm on ground of 200 gets no wall, and isn't told.
- **A fourth refuge that's lost at one mark is never named.** `gauge` says
  `Refuge lost: 3,1 5,1 7,1 and 1 more`, and no other list gives the refuges.
- **Some slips pass for heights.** A survey that's cut off inside its last number gives 40 for 400.
  The -9999 that mapping programs write for "no data" is read as a pit. `house 2,1 12 Mill Lane`,
  with its floor left out, gets a floor of 12 if the ground is lower.
