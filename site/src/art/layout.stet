// Where things go in the picture, one unit of which is a centimeter of the street.
import random
import ../rules/units { in_centimeters }

// This much always shows. A wider window shows more of the street, and a taller one more sky.
pub const width = 820
pub const height = 700

// The camera keeps the mayor here.
pub const mayor_x = 190.0

const road_middle = 604.0

pub fn road_y(across: Int) -> F64 { road_middle + in_centimeters(across) }

// The widest stage shows this far to each side of the picture.
const overhang = 640.0

// A strip of scenery, which slides by more slowly the farther off it is. `scroll` is the place on
// the strip that's level with the mayor.
pub data Layer { scroll: F64 }

pub fn Layer.transform(self) -> Text { "translate({(mayor_x - @scroll).to_fixed(1)} 0)" }

// Of a row of things that are `spacing` apart, only those from the first to the last can be seen.
pub fn Layer.first(self, spacing: Int) -> Int { slot_at(@scroll - mayor_x - overhang, spacing) }

pub fn Layer.last(self, spacing: Int) -> Int {
  slot_at(@scroll - mayor_x + F64(width) + overhang, spacing)
}

fn slot_at(x: F64, spacing: Int) -> Int {
  (x / F64(spacing)).floor().to_int() else panic("the street isn't that long")
}

// Picks one of `count` looks for the thing in a slot. It seems random, but is the same each time
// that the slot is drawn. Each `feature` of the thing varies by itself.
pub fn variety(slot: Int, feature: Int, count: Int) -> Int {
  var generator = random.new(slot * 100 + feature)
  generator.below(count)
}
