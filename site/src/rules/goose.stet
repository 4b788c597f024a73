// A goose in the road forces a choice between a swerve and a dead stop.
import ./units { centimeter }
import ./walker { Across, Walker }

// These are measured from the middle of the figure.
const reach_ahead = 70 * centimeter
const reach_aside = 34 * centimeter

// `at` is where its chest is, and `startled_at` is the tick in which the mayor bumped into it.
pub data Goose { at: Int, across: Across, startled_at: Int? = none }

// Whether the walker would bump into it by going straight on.
pub fn Goose.is_in_path_of(self, walker: Walker) -> Bool {
  @startled_at is none and walker.distance <= @at and (walker.across - @across).abs() < reach_aside
}

pub fn Goose.is_touching(self, walker: Walker) -> Bool {
  // He bumps a standing goose that's up to 70 centimeters ahead, and less than 34 to either side.
  spec is_just_ahead = 0 <= @at - walker.distance <= 70 * centimeter
  spec is_in_line = -34 * centimeter < @across - walker.across < 34 * centimeter
  claim result == (@startled_at is none and is_just_ahead and is_in_line)

  @is_in_path_of(walker) and @at - walker.distance <= reach_ahead
}
