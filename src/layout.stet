// Where things go on a depth map's page.
import ./course { Position }
import ./grid { Grid, Point }
import ./tenths { Spot }

// These are in pixels. The map is scaled to fit its box, and the key is to its right.
pub const page_width = 1290
pub const map_left = 110
pub const map_top = 84
pub const map_width = 840
pub const map_height = 560
pub const key_left = 980

// The houses are listed under the map, well clear of the numbers along its edge.
pub const list_top = map_top + map_height + 52

// The bottom right of the map's box.
pub const far_corner = Spot.at_pixel(map_width, map_height)

// The side of a cell, in pixels.
pub fn cell_size(grid: Grid) -> F64 {
  min(F64(map_width) / F64(grid.width), F64(map_height) / F64(grid.height))
}

pub fn spot_at(grid: Grid, position: Position) -> Spot {
  tenths_per_cell = F64(tenths.per_pixel) * cell_size(grid)
  Spot {
    x: ((position.x + 0.5) * tenths_per_cell).round().to_int_clamped(0, far_corner.x),
    y: ((position.y + 0.5) * tenths_per_cell).round().to_int_clamped(0, far_corner.y),
  }
}

pub fn center(grid: Grid, point: Point) -> Spot {
  spot_at(grid, Position { x: F64(point.x), y: F64(point.y) })
}
