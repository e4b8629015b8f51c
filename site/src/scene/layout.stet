// Where things are in the picture, in its own units. It shows the ground from the side, with the
// soil cut away along the front so that the burrow can be seen.
pub const width = 1200.0
pub const height = 560.0

pub data Point { x: F64, y: F64 }

pub type Pose = stand | dig | walk | run | lounge | cower | sleep

pub const stump_row = 280.0
pub const stump_height = 56.0
pub const soil_line = 430.0

pub const door = Point { x: 150.0, y: soil_line }
pub const nursery = Point { x: 105.0, y: 528.0 }
pub const chamber = Point { x: 330.0, y: 531.0 }

pub fn patch_x(patch: Int) -> F64 { 370.0 + 120.0 * F64(patch) }
