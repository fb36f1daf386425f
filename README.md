# Floodwater Under the Stilts

This program shows what each mark on a river gauge means for a village on stilts. You give it a
survey of the plain, with its ground heights, river, embankments, footpaths and houses. It finds the
lowest river level at which water reaches each cell, draws depth maps, and lists when each house
loses its path and when its floor gets wet. It only floods ground that the river can reach.

Build it, and list the houses of the example village:

    stet build
    tmp/main houses examples/heron-bend.txt

The second command prints:

    # Each floor's height, and the lowest river level at which each thing happens, in cm on the gauge.
    No.  House          Floor  Water beneath  Path lost  Floor wet
      1  Boatbuilder      330            174        171        331
      2  Teacher          380            251        251        381
      3  Ferry house      360            191        180        361
      4  Rice barn        240            321        294        321
      5  Weaver           350            321        294        351
      6  Net mender       270            131        131        271
      7  Duck keeper      400            178        178        401
      8  Eel fisher       290            162        162        291
      9  Midwife          420            193        193        421
     10  Potter           310            183        163        311
     11  Heron watcher    340            183    no path        341

So the boatbuilder's family loses its dry way to a refuge when the gauge reads 171 cm, and their
floor gets wet at 331. The rice barn's floor is at 240, but an embankment keeps it dry until 321.

## The commands

    tmp/main houses examples/heron-bend.txt
    tmp/main levels examples/heron-bend.txt
    tmp/main maps examples/heron-bend.txt 100 180 250 325 --out tmp/maps
    tmp/main gauge examples/heron-bend.txt --out tmp/maps

- `houses` prints the list above.
- `levels` prints the lowest level that wets each cell, laid out like the ground heights.
- `maps` saves a picture for each level, such as tmp/maps/depth-180.svg, which any browser opens.
- `gauge` says what happens at each mark. With `--out`, it also saves that as a poster, gauge.svg.

The exit code is 1 for a mistake in the survey, 2 for a wrong command or a file that can't be read,
and 3 if the output can't be written.

## Writing a survey
A survey is a text file, whose lines may come in any order. It needs just the ground and a river.

    # The river is on the left, and there's a hollow behind a diagonal bank.
    title A small plain
    river 1,1 1,4
    bank 300 6,1 3,4
    path 2,1 7,1 7,4
    boardwalk 150 2,1 4,1
    refuge 7,4
    house 2,1 250 Ferry house
    house 7,2 120 Rice barn

    0 90 100 110 120 120  60
    0 90 100 110 100  50  60
    0 90 100 100  40  50 200
    0 80  90  60  40 150 400

| Line | What it gives |
|-|-|
| numbers | A row of ground heights, top row first, separated by spaces, tabs or commas |
| `river PLACE ...` | The river's course, where the water comes from. Add a line for each branch |
| `bank CREST PLACE ...` | An embankment, which raises its cells to the crest. To close a ring, end at its first place |
| `path PLACE ...` | A footpath on the ground, or on top of an embankment |
| `boardwalk DECK PLACE ...` | A raised footpath or a bridge. Water passes under it |
| `house PLACE FLOOR NAME` | A house. To have a path, it needs a footpath through its own cell |
| `refuge PLACE` | A safe place, such as the school. It has to be on a footpath |
| `refuge PLACE FLOOR` | The same, on stilts. Water passes under it |
| `title NAME` | The heading of the maps |
| `# WORDS` | A comment |

**Every height is in whole centimeters above the gauge's zero,** and may be negative. That includes
floors, so a floor's height isn't the length of its stilts. Every cell needs a height.

**A place** is COLUMN,ROW, where 1,1 is the top left cell, and it has to be on the map. A line runs
straight from each place to the next, and covers each cell that it passes through. Where it goes
exactly through a corner, it also takes the upper cell beside it, so a diagonal is a staircase.

**A floor** can't be under the ground, or under the crest of an embankment that covers its cell,
since the survey couldn't say which side it's on. That goes for houses and refuges, and includes the
extra cells of a staircase. A floor may be level with the crest.

**A comment** starts with `#`, after any spaces and tabs, and that `#` has to be followed by a space
or end the line. It's then always a comment, whatever else it says. Any other line that starts with
`#` is refused, even `#note`, so a row that starts with `#N/A` or `###` is never skipped.

## Paths and refuges
A house has its path while someone can walk from it to a refuge with dry feet. A house that no
footpath joins to a refuge is listed with "no path".

**A refuge on stilts** holds until the water is over its floor, so `refuge 2,1 400` is lost at 401.
It needs a footpath through its cell, but people climb its steps from the next cell, so only the
rest of their way must be dry. A higher deck in its cell, or an embankment that still keeps the
water away, makes it last longer.

**If you name no refuge, the program guesses.** Each network of footpaths then leads to all those of
its cells that the water reaches last, by the numbers that `levels` prints, and the maps show them.
Decks play no part in that guess, so to shelter on a bridge or a platform, you must name it.

## Limits
The program gives no warning in any of these cases, so check your survey for them.

- **Water never crosses a corner.** A diagonal ditch that's one cell wide carries none, so the
  warning for what lies beyond it comes late. Draw such a ditch as a `river`, and it fills.
- **A footpath never crosses a corner either,** so it may be listed as lost early, which is the safe
  side. A path along a diagonal ridge that's one cell wide is lost as soon as the cells beside it
  are wet. Draw such a ridge as an embankment, and the path stays on its crest.
- **The river is a source along its whole course,** even inside a ring of embankment. So an
  embankment across it doesn't dam it, and a ring that it enters floods from within.
- **A crest or a deck that's under the ground is accepted, and raises nothing.** For a wall that's
  150 cm tall on ground of 200, write `bank 350`.
- **A guessed refuge may be low ground behind an embankment,** since the water gets there last. It
  can be deep under water as soon as the bank is topped, so name your refuges if you can.
- **In a row without commas, a space splits a number,** so `1 050` is two heights.
- **-9999 is read as a pit,** and not as "no data".
- **A row with no heights can pass for a blank line.** A line of nothing but tabs is refused between
  two rows, but an empty top or bottom row can't be noticed. Nor can a row of only spaces and tabs
  that has a space in it, wherever it is.

## Reading a map
The key beside each map explains its colors, lines and symbols, and the houses are listed under it.
To find a place such as 46,11, read its column along the bottom and its row on the right. A house or
a refuge that would hide another is moved aside, with a thin line to its place.

A refuge's symbol is green while it holds. From the level at which `gauge` says that it's lost, it's
dark red and crossed out, and the key gains "Refuge lost". Refuge cells that share edges share one
symbol if they're all lost or all holding, and that's on the first of them in reading order.

A footpath is dotted just where it's under water, and where several overlap, the highest counts.

A gap or a drowned sill in an embankment shows as a break with water in it, even if it's just one
cell, on maps of up to 840 by 560 cells. On a larger map it may be hidden. A house, a refuge or a
footpath in the gap is drawn over it.

## Reading the gauge
`gauge` first names each house that never has a path. Then it prints a mark for each level at which
something happens, lowest first, with the totals from that level's map. One of the small plain's is:

    301 cm: wet cells 27, houses with no dry path 2, wet floors 2
      Sudden flood: 16 cells, up to 261 cm deep, entering at 5,1 4,2 3,3 and 1 more
      Water beneath: Rice barn
      Path lost: Rice barn, cut at 7,2
      Floor wet: Rice barn

A mark's events come in this order. Houses go in the survey's order. Places go in reading order, and
only the first three are printed.

1. **Sudden flood** is a stretch of cells, joined by their edges, that all first get wet at this
   level, and that's at once more than 50 cm deep somewhere. Water enters at those of its cells that
   are on the river's course, or share an edge with a cell that was already wet.
2. **Refuge lost** gives the refuges, named or guessed, that go under.
3. **Water beneath** names a house whose cell gets wet.
4. **Path lost** names a house, and where its path is cut. If the footpath in its own cell is under
   water, it's cut there alone. Otherwise it's cut at the cells beside those that the family can
   still walk to, if a centimeter lower they had a dry way of their own to a refuge. So a flooded
   dead end is never blamed.
5. **Floor wet** names a house whose floor goes under.

## What's proved
`stet prove` shows that these hold at every river level, for the survey as it was read. It doesn't
show that the program always finishes, or that it never stops with an internal error.

**The survey.** One that's accepted has a river, every place is on the map, every named refuge is on
a footpath, and no floor is under the ground or an embankment in its cell. Each line covers exactly
the cells that are described above. An embankment raises its own cells to its crest, where they're
lower, and changes no other ground.

**The water**
- A cell is wet exactly when water can get there from the river, across the edges of cells that are
  all lower than the river. Its depth is the river's level less its height. Stilts hold none back.
- Raising the river never dries a cell, or makes it shallower. That every cell gets wet at some
  level is checked on every run.
- A hollow with no river in it stays dry until the water tops the cells along its edges, even where
  those only touch at their corners.
- A ring of embankment has no gap, whatever its shape. If the whole river is on one side of it,
  every cell on the other side is dry until the river is above the crest. (If a ring crosses itself,
  each crossing of it changes sides.) The same goes for a wall that's made of several embankments
  and high ground, or that runs from one edge of the map to another.

**The houses**
- Each house has one entry in the results, in order.
- A floor is wet exactly when water has reached its cell and is above it. No house's floor is called
  dry while the river stands above it in a cell that shares an edge with the house's.
- A house has its path exactly when a dry way along footpaths joins it to a refuge. A refuge's cell
  counts as dry while its floor is, so a house in that cell has its path for at least as long. If no
  refuge has a floor, only the footpaths count.

**The refuges**
- They're exactly those that you named. If you named none, they're exactly the cells of each network
  of footpaths that the water reaches last, and then no house on a footpath has "no path".
- Raising or lowering a deck never moves a refuge.
- Once a refuge is named, giving it a floor, or a higher one, never takes a dry way from anyone.
  Naming your first refuge can, since the program then guesses no others.
- Every place that `gauge` gives as a lost refuge is a refuge, and goes under at that very mark.
- Only a refuge is chosen for a refuge's symbol on a map, and it's called lost exactly when its
  footpaths and any floor are all under water.

**The gauge's marks**
- Marks go lowest first. Each has a level of its own, at least one event, and the true counts of wet
  cells, houses with no dry path and wet floors.
- A house's "Water beneath", "Path lost" and "Floor wet" each appear once, at the mark for that
  level. A house with no path has no "Path lost".
- Every place where a path is cut goes under at that very mark, and every way that the house had a
  centimeter lower passes through one of those places. One step of this isn't proved, and is checked
  on every run.

**What's chosen for a map**
- A wet cell gets the band for its depth. A dry cell is "Dry, though lower than the river" exactly
  when that's so, and is otherwise land. Higher land never gets a lower tint.
- A house gets the symbol for a wet floor exactly when its floor is wet. Otherwise its symbol truly
  says whether it has a dry path.
- Houses and refuges that find room on the map don't overlap each other. In a dense crowd some find
  none, and may be hidden.
- The gauge beside a map takes in zero and the river's level, and reaches above every house's floor
  and every crest.

## What's only tested
`stet test --scripts` checks the rest on examples and on generated villages.

- **Reading the survey.** Tests check that a good one is accepted and read exactly, that a bad one is
  refused, and which of several mistakes is reported.
- **The printed lists.** Those of `houses` and `gauge` are compared with slow models that raise the
  river a step at a time, and that of `levels` with the proved levels. Only these tests cover sudden
  floods, the order of events and places, that no lost refuge is left out, and that a flooded dead
  end is never blamed for a cut.
- **The pictures.** Tests read each map's SVG back by its own key, and check its colors, lines,
  symbols, numbers and gauge. That includes that no stretch of refuges goes without a symbol, that a
  small crowd finds room, that gaps show on maps of up to 840 columns, and that lines are dotted in
  the right places on maps of up to 1,500. They check that the poster has every line that's printed,
  that each mark's line leads to its true height, and that no two cross.
- **How the pictures look.** If Chromium is installed, it measures the words in two fonts, to see
  that none leaves the page or runs into another. It also looks at the pixels, for breaks in
  embankments and for dots on dry footpaths.
- **The command.** Tests check its files, messages and exit codes. Scripts run each command on a
  million cells, and `gauge` on three million.

## Finding your way in the code
Each module in src/ begins by saying what it's for. These are the main jobs:

| Job | Where it starts | What that uses |
|-|-|-|
| Read the survey | survey.stet | plain, grid |
| Work out what the river does | houses.stet | flood, walking, refuges, search |
| Find the gauge's marks | marks.stet | surges, refuges, cuts |
| Print the lists | report.stet | |
| Draw a map | picture.stet | layout, shades, ground, strokes, gaps, placement, rulers, staff, legend |
| Draw the poster | poster.stet | palette, symbols, scale and lettering, which the maps use too |

The tests of x.stet are in x.tests. They share helpers.tests, terrain.tests, svg.tests and
maps.tests, and the slow model of a village is in model.tests. NOTES.md has the rules that must
always hold, and the finer ones that aren't given here.
