// Places the symbols for houses and refuges on a map.
import markup
import ./crowding
import ./houses { Forecast }
import ./layout { center, far_corner }
import ./plain { Height }
import ./refuges { Stretch }
import ./symbols { house_symbol, lost_refuge_symbol, plight_of, refuge_symbol }
import ./tenths { Spot }

// The houses and refuges, and the new spots of any that were moved aside.
pub data Placed { drawing: Html, moved: List<Spot> }

// The layers go from the bottom up. A symbol that there's no room for goes on its own place, under
// the others, except that a green symbol never covers a lost refuge.
type Layer = crowded | holding | crowded_and_lost | top

data Symbol { place: Spot, drawing: Html, with_room: Layer, without_room: Layer }

pub fn place_symbols(forecast: Forecast, stretches: [Stretch], level: Height) -> Placed {
  grid = forecast.plain.grid
  var symbols = List<Symbol>()
  for index, outlook in forecast.outlooks {
    house = house_symbol(plight_of(outlook, level), "{index + 1}")
    symbols.push(Symbol {
      place: center(grid, outlook.house.place),
      drawing: "<g transform='translate(0 -6) scale(1.2)'>{house}</g>",
      with_room: :top,
      without_room: :crowded,
    })
  }

  for stretch in stretches {
    place = center(grid, grid.point_of(stretch.first_cell))
    symbols.push(
      if stretch.is_lost {
        Symbol {
          place,
          drawing: lost_refuge_symbol(),
          with_room: :top,
          without_room: :crowded_and_lost,
        }
      } else {
        Symbol { place, drawing: refuge_symbol(), with_room: :holding, without_room: :crowded }
      }
    )
  }

  var leaders = List<Html>(), layers = Layer.all.map(_ => List<Html>())
  var moved = List<Spot>()
  for at, found in crowding.spread(symbols.map(symbol => symbol.place), far_corner) {
    symbol = symbols[at]
    spot = found else symbol.place
    if spot != symbol.place {
      leaders.push(leader(spot, symbol.place))
      moved.push(spot)
    }

    layer = if found is none { symbol.without_room } else { symbol.with_room }
    layers[Int(layer)].push("<g transform='translate({spot.coordinates()})'>{symbol.drawing}</g>\n")
  }

  Placed { drawing: "{leaders}{layers.flat_map(layer => copy layer)}", moved }
}

// The line from a symbol that was moved aside to its place.
pub fn leader(from: Spot, to: Spot) -> Html {
  "<line x1='{tenths.written(from.x)}' y1='{tenths.written(from.y)}' x2='{tenths.written(to.x)}' y2='{tenths.written(to.y)}' stroke='#ff5cc8' stroke-width='1.8'/>\n"
}
