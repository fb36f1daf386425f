// The color of each cell on a depth map.
import ./flood { Flood, river_reaches }
import ./plain { Height }

// The bands are the same on every map, so that maps can be compared.
pub table Band | from: Int | color: Str | label: Str {
  ankle        | 1         | "#cfeaf7"  | "1 to 15 cm: ankle deep"
  knee         | 16        | "#9fd0ee"  | "16 to 50 cm: knee deep"
  waist        | 51        | "#68aee0"  | "51 to 100 cm: waist deep"
  head         | 101       | "#3d87c9"  | "101 to 200 cm: up to head deep"
  overhead     | 201       | "#2461a8"  | "201 to 350 cm"
  deepest      | 351       | "#153f7d"  | "over 350 cm"
}

table band_of(depth: Int) -> Band {
  1..=15    => :ankle
  16..=50   => :knee
  51..=100  => :waist
  101..=200 => :head
  201..=350 => :overhead
  else      => :deepest
}

// Dry land, from the lowest on the map to the highest.
pub const land_colors: List<Text> = [
  "#7fae72", "#86b377", "#8db87c", "#95bd82", "#9dc287", "#a8c98f", "#b5d198", "#c3d8a3",
  "#d1deae", "#dde1b6", "#e3dcb0", "#e0d1a4", "#dac498", "#d3b78d", "#cbaa83", "#c19c7a",
]

pub const sheltered_color = "#f6d47c"

// Sheltered ground is dry though it's lower than the river.
pub type Shade = water(Band) | sheltered | land(Int)

pub fn Shade.color(self) -> Str {
  match self {
    :water(band) => band.color
    :sheltered => sheltered_color
    :land(tint) => land_colors[tint]
  }
}

// Whether the depth is in this band, and in no deeper one.
spec fn is_in_band(depth: Int, band: Band) -> Bool {
  depth >= band.from and every other: Band { other.from <= band.from or depth < other.from }
}

// Whether the shade means what the map's key says that it does.
spec fn suits(shade: Shade, flood: Flood, cell: Size, level: Height) -> Bool {
  require cell < flood.surface.size

  is_reached = river_reaches(flood.grid, flood.surface, flood.river, cell, level)
  height = flood.surface[cell]
  match shade {
    :water(band) => is_reached and is_in_band(level - height, band)
    :sheltered => not is_reached and height < level
    :land(_) => not is_reached and height >= level
  }
}

fn shade_of(flood: Flood, cell: Size, level: Height, lowest: Height, highest: Height) -> Shade {
  require cell < flood.surface.size
  claim suits(result, flood, cell, level)

  depth = flood.depth(cell, level)
  height = flood.surface[cell]
  if depth > 0 { return :water(band_of(depth)) }
  if height < level { return :sheltered }
  :land((height - lowest) * land_colors.size / (highest - lowest + 1))
}

pub fn shades(flood: Flood, level: Height) -> List<Shade> {
  claim result.size == flood.surface.size
  claim every cell, shade in result { suits(shade, flood, cell, level) }

  // Each tint of land has a color, and higher land never looks lower.
  claim every shade in result {
    if shade is :land(tint) { 0 <= tint < land_colors.size }
  }

  claim every low, a in result {
    every high, b in result {
      if a is :land(low_tint)
          and b is :land(high_tint)
          and flood.surface[low] <= flood.surface[high] {
        low_tint <= high_tint
      }
    }
  }

  lowest = flood.surface.min() else panic("a grid has at least one cell")
  highest = flood.surface.max() else panic("a grid has at least one cell")
  List.filled_by(flood.surface.size, cell => shade_of(flood, cell, level, lowest, highest))
}
