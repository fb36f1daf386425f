import ./maps { draw_map, is_on_map, lines_on_map }
import ./svg { Picture }

test "a flat map of one cell can be drawn, wet or dry" {
  expect draw_map("river 1,1\n5", 5).contains("Water covers 0 of 1 cell.")
  expect draw_map("river 1,1\n5", 6).contains("Water covers 1 of 1 cell.")
}

test "a title can't break the picture" {
  expect draw_map("title <b>&\u{1}\nriver 1,1\n0", 0).contains("<title>&lt;b&gt;&amp;\u{fffd} with")
}

test "every line is drawn, over the ground and under the houses, with paths on top of banks" {
  lines = "path 1,1 2,1\nbank 50 1,1 2,1\nboardwalk 70 1,2 2,2\nbank 60 2,2\npath 1,1 1,2"
  picture = Picture.read(draw_map("river 1,1\n{lines}\nhouse 1,1 90 Ada\n0 0\n0 0", 0))
  expect lines_on_map(picture).map(line => line.get("stroke"))
    == [Pen.bank, :bank, :path, :path, :boardwalk].map(pen => "{pen.color}")

  // The ground is layer 0, lines are 1 and houses are 2.
  layers = picture.shapes.filter(is_on_map).filter_map(shape => {
    if shape.is_cells() {
      some(0)
    } else if shape.tag.name == "polyline" {
      some(1)
    } else if shape.words == "1" {
      some(2)
    } else {
      none
    }
  })

  expect layers.is_sorted() and Set.of(layers).size == 3
}
