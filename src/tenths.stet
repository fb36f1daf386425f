// Positions on a map are kept in tenths of a pixel. That's as finely as they're written, and whole
// numbers let crowding.stet prove that symbols don't overlap.

pub type Tenths = Int

pub const per_pixel = 10

pub fn of_pixels(pixels: Int) -> Tenths { pixels * per_pixel }

pub fn to_pixels(length: Tenths) -> F64 { F64(length) / F64(per_pixel) }

// The length in pixels, for an attribute in SVG.
pub fn written(length: Tenths) -> Text { to_pixels(length).to_fixed(1) }

// A position on the map, measured from its top left.
pub data Spot { x: Tenths, y: Tenths }

pub fn Spot.at_pixel(x: Int, y: Int) -> Spot { Spot { x: of_pixels(x), y: of_pixels(y) } }

pub fn Spot.coordinates(self) -> Text { "{written(@x)},{written(@y)}" }
