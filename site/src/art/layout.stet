// Where things go in the picture, one unit of which is a centimeter of the street.
import ../rules/units { in_centimeters }

// This much always shows. A wider window shows more of the street, and a taller one more sky.
pub const width = 820
pub const height = 700

// The camera keeps the mayor here.
pub const mayor_x = 190.0

const road_middle = 604.0

pub fn road_y(across: Int) -> F64 { road_middle + in_centimeters(across) }
