import ./helpers { flat_ground }
import ./maps { draw_map }
import ./svg { Picture, Shape }

fn map_of_flat_plain(width: Size, height: Size, houses: Str = "") -> Picture {
  text = "river 1,1\n{houses}" + flat_ground(width, height)
  Picture.read(draw_map(text, 0))
}

fn numbers_with_tick(map: Picture, tick: Str) -> List<Shape> {
  map.all("text").filter(text => map.group_of(text)[0].get("d").starts_with(tick))
}

test "each number is at the edge of the map, by the middle of its own column or row" {
  (width, height) = each((1, 1), (7, 4), (60, 40), (3, 140), (2000, 1), (1, 2000), (300, 200))
  map = map_of_flat_plain(width, height)
  ground = map.ground()
  (columns, rows) = (numbers_with_tick(map, "M0 0v"), numbers_with_tick(map, "M0 0h"))
  expect not columns.is_empty() and not rows.is_empty()
  for column in columns {
    expect column.origin.distance_to(ground.on_page(column.value() - 0.5, F64(height))) < 0.1
  }

  swatch = map.symbol_for("over 350 cm")[0]
  for row in rows {
    expect row.origin.distance_to(ground.on_page(F64(width), row.value() - 0.5)) < 0.1
    end = row.origin.x + row.number("x") + F64(room_for(row.words, 11))
    expect end < swatch.origin.x + swatch.number("x")
  }
}

test "the numbers stand clear of a crowd that spills off the plain" {
  (width, height) = each((3, 140), (210, 3), (200, 140))
  map = map_of_flat_plain(
    width,
    height,
    List.filled_by(9, at => "house {width},{height} 9 Door {at}\n").join(""),
  )
  houses = map.all("text").filter(text => text.scale > 1.0)
  expect houses.size == 9

  // A house reaches 10.4 pixels to the right of its middle, and 13.2 below. Digits are 8 high.
  for column in numbers_with_tick(map, "M0 0v") {
    expect houses.all(house => house.origin.y + 13.2 < column.origin.y + column.number("y") - 8.0)
  }

  for row in numbers_with_tick(map, "M0 0h") {
    expect houses.all(house => house.origin.x + 10.4 < row.origin.x + row.number("x"))
  }
}

test "there's a clear gap between the columns' numbers and the list of houses" {
  // The first is the example's size. The crowd can push the numbers down.
  (width, height) = each((60, 40), (3, 140), (210, 135))
  map = map_of_flat_plain(
    width,
    height,
    List.filled_by(9, at => "house {width},{height} 9 Door {at}\n").join(""),
  )

  // In the list, a roof reaches 10 pixels above the house's middle.
  roof = map.symbol_for("Door 0: no path")[0].origin.y - 10.0
  columns = numbers_with_tick(map, "M0 0v")
  expect not columns.is_empty()
  expect columns.all(column => column.origin.y + column.number("y") + 20.0 <= roof)
}

test "a small map has every number, a larger one has round steps, and a thin side has just 1" {
  expect numbered(4, 120.0, 11) == [1, 2, 3, 4]
  expect numbered(23, 14.0, 15) == [2, 4, 6, 8, 10, 12, 14, 16, 18, 20, 22]
  expect numbered(450, 0.42, 29) == [100, 200, 300, 400]
  expect numbered(3, 4.0, 8) == [1]
}

type Count = Int where 1 <= it <= 1_000_000_000

test "the longer side of any map has several numbers, with room between them" (count: Count) {
  (cell_size, room) = (560.0 / F64(count), room_for("{count}", font_size))
  numbers = numbered(count, cell_size, room)
  expect numbers.size >= min(count, 2) and numbers.all(number => 1 <= number <= count)
  for at in 1..numbers.size {
    expect F64(numbers[at] - numbers[at - 1]) * cell_size > F64(room)
  }
}
