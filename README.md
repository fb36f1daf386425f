# Floodwater Under the Stilts

Shows what each mark on a river gauge means for a village on stilts. From a survey of the plain, it
finds the lowest river level at which water reaches each cell, draws depth maps, and lists when each
house loses its path and when its floor gets wet. Only ground that the river can reach is flooded.

## Running it
`stet build` writes the program to tmp/main. Then try the example village:

    tmp/main houses examples/heron-bend.txt
    tmp/main levels examples/heron-bend.txt
    tmp/main maps examples/heron-bend.txt 100 180 250 325 --out tmp/maps
    tmp/main gauge examples/heron-bend.txt --out tmp/maps

`houses` prints the list. `levels` prints the lowest level that wets each cell, laid out like the
ground heights. `maps` saves a picture for each level, such as tmp/maps/depth-180.svg, which any
browser opens. `gauge` says what happens at each mark, and with `--out` it also saves a poster of
that, as gauge.svg. The exit code is 1 for a mistake in the survey, 2 for a wrong command or a file
that can't be read, and 3 if the output can't be written.

To find a place such as 46,11 on a map, read its column along the bottom and its row on the right.
A house or refuge that would hide another on a map is moved aside, with a thin line to its place.

A refuge's mark is green while it holds. From the level at which `gauge` says that it's lost, it's
dark red and crossed out, and the key gains "Refuge lost". Refuge cells that share edges share one
mark if they're all lost or all holding, and that's on the first of them in reading order.

A gap or a drowned sill in an embankment shows as a break with water in it, even if it's just one
cell, on maps of up to 840 by 560 cells. On a larger map it may be hidden. A house, a refuge or a
footpath in the gap is drawn over it. A footpath is dotted just where it's under water, and where
several overlap, the highest counts.

## The survey
A survey is a text file, whose lines may come in any order:

    # The river is on the left, and there's a hollow behind a diagonal bank.
    title A small plain
    river 1,1 1,4
    bank 300 6,1 3,4
    path 2,1 7,1 7,4
    boardwalk 150 2,1 4,1
    refuge 7,4
    house 2,1 250 Ferry house
    house 7,2 120 Rice barn

    0 90 100 110 120 120  60
    0 90 100 110 100  50  60
    0 90 100 100  40  50 200
    0 80  90  60  40 150 400

For that survey, `houses` prints:

    No.  House        Floor  Water beneath  Path lost  Floor wet
      1  Ferry house    250             91        151        251
      2  Rice barn      120            301        301        301

**Every height is in whole centimeters above the gauge's zero,** and may be negative. A place is
COLUMN,ROW, where 1,1 is the top left cell. A line runs straight from each place to the next.

| Line | What it gives |
|-|-|
| numbers | A row of ground heights, top row first, separated by spaces, tabs or commas |
| `river PLACE ...` | The river's course, where the water comes from. Add a line for each branch |
| `bank CREST PLACE ...` | An embankment, which raises its cells to the crest. To close a ring, end at its first place |
| `path PLACE ...` | A footpath on the ground, or on top of an embankment |
| `boardwalk DECK PLACE ...` | A raised footpath or a bridge. Water passes under it |
| `house PLACE FLOOR NAME` | A house. To have a path, it needs a footpath through its own cell |
| `refuge PLACE` | A safe place on a footpath, such as the school |
| `refuge PLACE FLOOR` | The same, on stilts. Water passes under it |
| `title NAME` | The heading of the maps |
| `# WORDS` | A comment |

If a line's first character, after any spaces and tabs, is `#`, it's a comment only if that `#` is
followed by a space or ends the line. It's then always a comment, whatever else it says. Any other
such line is refused, even `#note`, so a row that starts with `#N/A` or `###` is never skipped.

Every cell needs a height, so a line of nothing but tabs between two rows is refused as a row that
wasn't measured. In a sheet that's saved with tabs, an empty top or bottom row can't be noticed,
since it looks like a blank line. A row of only spaces and tabs, with a space in it, still passes
for a blank line too, wherever it is. So check for those yourself.

The floor of a house or a refuge can't be under the ground, or under the crest of an embankment that
covers its cell, since the survey couldn't say which side it's on. That includes the extra cells
that make a diagonal into a staircase. A floor may be level with the crest.

Only the ground and a river are required. A house has its path while someone can walk from it to a
refuge with dry feet. A house that no footpath joins to a refuge is listed with "no path".

**A refuge on stilts** holds until the water is over its floor, so `refuge 2,1 400` is lost at 401.
It lasts longer if a higher deck crosses its cell, or if an embankment still keeps the water away.
It needs a footpath through its cell, but people climb its steps from the next cell, so only the
rest of their way must be dry. If you give a place several floors, the highest counts.

**If you name no refuge, the program guesses.** Each network of footpaths then leads to those of its
cells that the water reaches last, by the numbers that `levels` prints, and the maps mark them. Decks
play no part in that guess, so to shelter on a bridge or a platform, you must name it as a refuge.

A footpath never crosses a corner, so it may be listed as lost early, which is the safe side. A path
along a diagonal ridge that's one cell wide also needs the cells beside it, and is lost as soon as
those are wet. Draw such a ridge as an embankment, and the path stays on its crest.

## Reading the gauge
`gauge` first names each house that never has a path. Then it prints a mark for each level at which
something happens, lowest first, with the totals from that level's map. One of the small plain's is:

    301 cm: wet cells 27, houses with no dry path 2, wet floors 2
      Sudden flood: 16 cells, up to 261 cm deep, entering at 5,1 4,2 3,3 and 1 more
      Water beneath: Rice barn
      Path lost: Rice barn, cut at 7,2
      Floor wet: Rice barn

A mark's events come in this order. Houses go in the survey's order, and places in reading order.

1. **Sudden flood:** a stretch of cells, joined by their edges, that all first get wet at this level,
   and that's at once more than 50 cm deep somewhere. Water enters at those of its cells that are on
   the river's course, or share an edge with a cell that was already wet.
2. **Refuge lost:** the refuges, named or guessed, that go under. One on stilts goes under when its
   floor and its footpaths are all wet.
3. **Water beneath** a house.
4. **Path lost.** If the footpath in the house's own cell is under water, it's cut there alone.
   Otherwise it's cut at the cells beside those that the family can still walk to, if a centimeter
   lower they had a dry way of their own to a refuge. So a flooded dead end is never blamed. The cell
   of a refuge on stilts counts as dry until that refuge is lost.
5. **Floor wet.**

## What's proved
These hold at every river level, for the survey as it was read. Reading it, printing the lists and
drawing the pictures are only tested. It isn't proved that the program always finishes, or that it
never stops with an internal error.

**Lines**
- A river, embankment or footpath covers exactly the cells that its line passes through, and the
  upper cells where it goes exactly through a corner.
- An embankment raises its own cells to its crest, and changes no other ground.

**Water**
- A cell is wet exactly when water can get there from the river, across the edges of cells that are
  all lower than the river. Its depth is the river's level less its height.
- A ring of embankment has no gap, whatever its shape. If the whole river is on one side of it,
  every cell on the other side is dry until the river is above the crest. (If a ring crosses itself,
  each crossing of it changes sides.) The same goes for a wall that's made of several embankments
  and high ground, or that runs from one edge of the map to another.
- A hollow with no river in it stays dry until the water tops the cells along its edges, even where
  those only touch at their corners.
- Raising the river never dries a cell, or makes it shallower.
- Every cell gets wet at some level. This is checked on every run.
- Stilts hold back no water: each cell gets wet at the same level, whatever the refuges' floors are.

**Houses**
- Each house that was read has one entry in the results, in order.
- A floor is wet exactly when water has reached its cell and is above it.
- No house's floor is called dry while the river stands above it in a cell that shares an edge with
  the house's.
- A house has its path exactly when a dry way along footpaths joins it to a refuge. A refuge's
  cell counts as dry while its floor is. If no refuge has a floor, only the footpaths count.
- Once a refuge is named, giving it a floor, or a higher one, never takes a dry way from anyone.
  Naming your first refuge can, since the program then guesses no others.
- A house in the cell of a refuge on stilts has its path while that refuge's floor is dry.
- The refuges are exactly those that you named. If you named none, they're exactly the cells of each
  network of footpaths that the water reaches last, and then no house on a footpath has "no path".
- Raising or lowering a deck never moves a refuge.
- There's a river, every place is on the map, no floor is under the ground or an embankment in its
  cell, and every named refuge is on a footpath.

**The gauge's marks**
- A house's "Water beneath", "Path lost" and "Floor wet" each appear once, at the mark for that
  level. A house with no path has no "Path lost".
- Marks go lowest first. Each has a level of its own, and at least one event.
- A mark's totals are the true counts of wet cells, houses with no dry path and wet floors.
- Every place that's given as a lost refuge is a refuge, and goes under at that very mark.
- Every place where a path is cut goes under at that very mark.
- Every way that the house had a centimeter lower passes through one of those places, though only
  the first three are printed. One step of this isn't proved, and is checked on every run.

**What's chosen for the map**
- A wet cell gets the band for its depth. A dry cell is "Dry, though lower than the river" exactly
  when that's so, and is otherwise land. Higher land never gets a lower tint.
- A house is marked "wet floor" exactly when its floor is wet. Otherwise its mark truly says whether
  it has a dry path.
- Only a refuge is chosen for a refuge's mark, and it's called lost exactly when its footpaths and
  any floor are all under water. That no stretch of refuges goes without a mark is only tested.
- Houses and refuges that find room on the map don't overlap each other. In a dense crowd some find
  none, and may be hidden. That a small crowd finds room is only tested.
- The gauge beside a map takes in zero and the river's level, and reaches above every house's floor
  and every crest.

## What's only tested
- **Reading the survey:** that a good one is accepted and its numbers are read exactly, and that a
  height that's missing or isn't whole, a spreadsheet's error or a repeated name is refused.
  Generated surveys are written and read back.
- **Printing the lists.** The list of houses is compared with a model that raises the river a
  centimeter at a time, and the levels with the proved ones.
- **Drawing the map.** Tests read the SVG of generated villages back, and go by its own key. They
  check each cell's color, each house's place, number and mark, the refuges, where lines are solid or
  dotted, and what the gauge reads. In a crowd, they check that each symbol is in view and has a line
  to its place if it was moved. If Chromium is installed, a script has it measure the words in two
  fonts, to see that none leaves the page or runs into another.
  Other tests check that each column's and row's number is in its place, clear of the houses and
  their list, and that a refuge's stilts draw no boardwalk.
  The refuges' marks are compared with a slow model. Lines are checked on maps of up to 1,500
  columns, in either order, and gaps and sills at many angles on maps of up to 840. Another script
  looks at Chromium's pixels for breaks in embankments, and for dots on dry footpaths.
- **The gauge's marks.** All that `gauge` prints for generated villages is compared with a slow
  model. That includes the sudden floods, that no lost refuge is left out, the order of events and
  places, and that a flooded dead end is never blamed for a cut.
- **Drawing the poster.** Tests read it back, and check that it has every line that's printed, that
  each mark's line leads to its true height, and that no two cross. Chromium measures its words too.
- **The command:** its files, messages and exit codes. A script runs each command on a million cells,
  and another runs `gauge` on three million, with 500 houses along a lane. The first also
  tries 999 refuges on stilts.
