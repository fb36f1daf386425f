import ./grid { Point }
import ./helpers { at, plain_of }
import ./plain { Bank, Height, Line }
import ./refuges

fn lay(edit plain: Plain, points: [Point], deck: Height? = none) {
  plain.footpaths.push(Footpath { deck, line: Line.through(plain.grid, points) })
}

fn cut_offs(plain: Plain) -> List<Int?> {
  flood = Flood.of(plain)
  cut_off_from(flood, plain, refuges.choose(plain, flood))
}

test "a dip in the path cuts off the dry ground beyond it, until a boardwalk crosses it" {
  var plain = plain_of(4, [0, 0, 0, 0, 200, 50, 120, 300])
  lay(edit plain, [at(0, 1), at(3, 1)])
  expect cut_offs(plain) == [none, none, none, none, 51, 51, 121, 301]

  lay(edit plain, [at(1, 1), at(2, 1)], deck: 100)
  expect cut_offs(plain) == [none, none, none, none, 101, 101, 121, 301]
}

test "a low path or boardwalk behind an embankment is dry until that's topped" {
  var plain = plain_of(5, [0, 0, 10, 10, 400])
  plain.banks.push(Bank { crest: 250, line: Line.through(plain.grid, [at(1, 0)]) })
  lay(edit plain, [at(2, 0), at(4, 0)], deck: each(none, some(Height(60))))
  expect cut_offs(plain) == [none, none, 251, 251, 401]
}

test "a longer way around keeps the path open" {
  var plain = plain_of(3, [0, 0, 0, 200, 20, 300, 150, 140, 160])
  lay(edit plain, [at(0, 1), at(2, 1)])
  expect cut_offs(plain)[3] == 21

  lay(edit plain, [at(0, 1), at(0, 2), at(2, 2), at(2, 1)])
  expect cut_offs(plain)[3] == 141
}

test "without a named refuge, each network leads to its own highest cells" {
  var plain = plain_of(6, [0, 0, 0, 0, 0, 0, 90, 10, 90, 0, 30, 40])
  lay(edit plain, [at(0, 1), at(2, 1)])
  lay(edit plain, [at(4, 1), at(5, 1)])
  expect cut_offs(plain)[6..] == [91, 11, 91, none, 31, 41]

  plain.refuges.push(Refuge { place: at(0, 1) })
  expect cut_offs(plain)[6..] == [91, 11, 11, none, none, none]
}

test "a refuge on stilts behind an embankment holds until the water is over both" {
  (floor, lost) = each((10, 251), (249, 251), (250, 251), (251, 252))
  var plain = plain_of(4, [0, 0, 10, 400])
  plain.banks.push(Bank { crest: 250, line: Line.through(plain.grid, [at(1, 0)]) })
  plain.refuges.push(Refuge { place: at(2, 0), floor })
  lay(edit plain, [at(2, 0), at(3, 0)])
  expect cut_offs(plain) == [none, none, lost, lost]
}

test "a diagonal path can't step over a diagonal river" {
  var plain = plain_of(2, [0, 500, 500, 0])
  plain.rivers = [Line.through(plain.grid, [at(0, 0), at(1, 1)])]
  plain.refuges.push(Refuge { place: at(1, 0) })
  lay(edit plain, [at(0, 1), at(1, 0)])
  expect cut_offs(plain)[2] == 1
}
