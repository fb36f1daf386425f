# Notes

## Open questions
None.

## Rules that must always hold
1. Ground is flooded when the river can actually reach it, and only then.
2. A hollow behind an unbroken embankment stays dry until the water tops it, even where the bank
   runs diagonally.
3. Raising the river never dries a cell.
4. A floor gets wet at the first level at which the water has reached the house and is above its
   floor.
5. A house is never said to have its path when every way to a refuge is under water, nor to have
   lost it while one is dry.
6. Every house appears once in the list.
7. Heights are whole centimeters, and nothing is rounded.
8. In a survey that's accepted, no floor is under the ground or under an embankment in its cell.
9. If no refuge is named, changing the height of a deck never changes where the refuges are.
10. Every level that `houses` lists for a house's water, path or floor appears exactly once in
    `gauge`, at that same mark.
11. Every place where a path is cut goes under at that very mark, and every way that the house had a
    centimeter lower passes through one of them.
12. Stilts hold back no water: every cell gets wet at the same level with a refuge's floor as
    without it.
13. A row with a spreadsheet's error in it is never skipped in silence.
14. A map never shows a lost refuge as safe, or a dry footpath as under water.

## Other rules
**Water, footpaths and refuges**
- The water is level over the whole map. Water that's level with something isn't over it, so a bank
  of 300 cm holds at 300 and is topped at 301. The same goes for ground, decks and floors.
- Neither water nor walkers leave the map.
- The river's course isn't dug into the ground.
- Where embankments overlap, the highest counts.
- Footpaths join wherever their cells share an edge, whatever their heights.
- A refuge, named or guessed, is lost once the water has reached its cell and is over every footpath
  there, and over the highest floor that any line gives it. Until then its cell is dry for walkers
  and for cuts, even if the river is above its floor and only a bank or a ridge keeps it away.
- A refuge isn't a house, so its floor isn't listed or counted among the wet floors. The maps draw
  nothing for its stilts, and their gauge needn't reach its floor.

**Reading a survey**
- A line ends at any of Unicode's line breaks: LF, CR LF, CR, a vertical tab, a form feed, U+0085,
  U+2028 or U+2029.
- A row is refused if it has an empty cell before a comma, or before a tab if no spaces separate its
  heights. Tabs at the end of a row are ignored.
- A line of nothing but tabs between two rows is refused even if it's among other kinds of line.
- Heights and levels have to be within 10,000 km of the gauge's zero.
- A survey is refused if two houses have the same name, ignoring case.
- If there are several titles, the last one counts.
- A refuge's floor that's too low is refused even if another line gives the place a higher one.
- Only one mistake is reported. The checks go in this order, each from the top of the file: the `#`
  lines, the rows of heights, the other lines but for those that start with `refuge`, then those,
  that there's a river, the houses under a crest, and the refuges under a crest. A floor under the
  ground is found with the rest of its line. The message for a crest gives the highest one.

**Maps**
- A line is solid or dotted by the cells that it runs through, and not by those beside it. A path
  with just one wet cell has a dot there, even where it only touches that cell's corner.
- In a cell that has a dry deck, every footpath is drawn solid. A boardwalk is drawn over a path.
- An embankment is drawn thinner beside a narrow gap, down to its own cells. That goes for any gap
  between embankments, wet or dry, and for a wet one between an end and the land or the map's edge.
  It doesn't go for a pocket that's only a few pixels deep, or for cells under a quarter of a pixel.
- A symbol is moved aside by at most 120 pixels. Houses are placed first, in order, and then
  refuges. One that finds no room goes under the others, except that a green symbol never covers a
  lost refuge.
- Houses are numbered in the survey's order. Under a map, a name is cut to 28 characters.
- A heading, a name or a number that might not fit its place is written smaller.
- Columns and rows are numbered at the multiples of 1, 2 or 5 times a power of ten. A side that's
  shorter than one step has just the number 1.
- Those numbers stand beyond any symbol that was moved off the plain, on longer ticks. They leave a
  clear gap above the list of houses, and the key moves a little to the right if they need the room.
- `maps` makes its folder if it's missing, and replaces an earlier map of the same level. If a map
  would replace the survey itself, it saves none.

**The gauge's list and poster**
- `gauge` writes its numbers without commas, and a house's name as `houses` does.
- `gauge --out` saves the poster before it prints, so it prints nothing if that can't be saved.
- The poster's gauge runs between round numbers around its marks, and needn't take in zero. With no
  marks, it runs from 0 to 100 cm.
- The poster never cuts or shrinks a name or a title: the page widens. Houses with no path are named
  under the gauge.
- On the poster, a lost refuge is dark red and crossed out. Nothing there has a safe refuge's green.
