// The colors that several parts of the pictures share. Those of water and land are in shades.stet.

pub const paper = "#fcfaf4"
pub const white = "#ffffff"

// Words and outlines.
pub const ink = "#25313b"

pub const wet_floor = "#c81e2e"
pub const lost_refuge = "#7a1030"
