# Floodwater Under the Stilts

Shows what each mark on a river gauge means for a village on stilts. From a survey of the plain, it
finds the lowest river level at which water reaches each cell, draws depth maps, and lists when each
house loses its path and when its floor gets wet. Only ground that the river can reach is flooded.

## Running it
`stet build` writes the program to tmp/main. Then try the example village:

    tmp/main houses examples/heron-bend.txt
    tmp/main levels examples/heron-bend.txt
    tmp/main maps examples/heron-bend.txt 100 180 250 325 --out tmp/maps

`houses` prints the list. `levels` prints the lowest level that wets each cell, laid out like the
ground heights. `maps` saves a picture for each level, such as tmp/maps/depth-180.svg, which any
browser opens. The exit code is 1 for a mistake in the survey, 2 for a wrong command or a file that
can't be read, and 3 if the output can't be written.

## The survey
A survey is a text file, whose lines may come in any order:

    # The river is on the left, and there's a hollow behind a diagonal bank.
    title A small plain
    river 1,1 1,4
    bank 300 6,1 3,4
    path 2,1 7,1 7,4
    boardwalk 150 2,1 4,1
    refuge 7,4
    house 2,1 250 Ferry house
    house 7,2 120 Rice barn

    0 90 100 110 120 120  60
    0 90 100 110 100  50  60
    0 90 100 100  40  50 200
    0 80  90  60  40 150 400

For that survey, `houses` prints:

    No.  House        Floor  Water beneath  Path lost  Floor wet
      1  Ferry house    250             91        151        251
      2  Rice barn      120            301        301        301

**Every height is in whole centimeters above the gauge's zero,** and may be negative. A place is
COLUMN,ROW, where 1,1 is the top left cell. A line runs straight from each place to the next.

| Line | What it gives |
|-|-|
| numbers | A row of ground heights, top row first, separated by spaces, tabs or commas |
| `river PLACE ...` | The river's course, where the water comes from. Add a line for each branch |
| `bank CREST PLACE ...` | An embankment, which raises its cells to the crest. To close a ring, end at its first place |
| `path PLACE ...` | A footpath on the ground, or on top of an embankment |
| `boardwalk DECK PLACE ...` | A raised footpath or a bridge. Water passes under it |
| `house PLACE FLOOR NAME` | A house. To have a path, it needs a footpath through its own cell |
| `refuge PLACE` | A safe place on a footpath, such as the school |
| `title NAME` | The heading of the maps |

Only the ground and a river are required. A house has its path while someone can walk from it to a
refuge with dry feet. If you name no refuge, each network of footpaths leads to its own part that
stays dry longest. A house that no footpath joins to a refuge is listed with "no path".

## What's proved
For every plain and every river level:
- A cell is wet exactly when water can get there from the river, across the edges of cells that are
  all lower than the river. Its depth is the river's level less its height, and it's given the
  color band for that depth.
- A hollow with no river in it stays dry until the water tops the cells along its edges, even where
  those only touch at their corners. An embankment's cells are at least as high as its crest.
- Raising the river never dries a cell, or makes it shallower.
- A floor is wet exactly when water has reached its cell and is above it.
- A house has its path exactly when a dry way along footpaths joins it to a refuge.
- Each house that was read from the survey has one entry in the results, in order.

These are only tested: reading the survey (which refuses a height that isn't whole), finding the
cells under a line (so that a drawn embankment has no gaps), choosing the refuges, and writing the
results out as lists and pictures. The list is compared with a model that raises the river a
centimeter at a time, and a script runs each command on a million cells. That every cell is reached
at some level is checked at run time.
