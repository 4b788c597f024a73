// The mayor's face is painted on a ball. This finds where each flat feature shows as the ball
// turns.
import math { tau }

// `z` points out of the screen.
data Point { x: F64, y: F64, z: F64 }

// Angles are in degrees. `turn` is toward the right of the screen, and `tilt` is downward.
pub data Globe { turn: F64, tilt: F64 }

pub data Placement { transform: Text, is_in_front: Bool }

fn radians(degrees: F64) -> F64 { degrees * tau / 360.0 }

fn Point.tilted(self, degrees: F64) -> Point {
  (sine, cosine) = (radians(degrees).sin(), radians(degrees).cos())
  Point { x: @x, y: @y * cosine + @z * sine, z: @z * cosine - @y * sine }
}

fn Point.turned(self, degrees: F64) -> Point {
  (sine, cosine) = (radians(degrees).sin(), radians(degrees).cos())
  Point { x: @x * cosine + @z * sine, y: @y, z: @z * cosine - @x * sine }
}

fn Point.on_screen(self) -> Text { "{@x.to_fixed(2)} {@y.to_fixed(2)}" }

// Carries a point from the middle of the face to a spot on the ball, and then moves it with the
// ball.
fn Globe.carry(self, point: Point, right: F64, down: F64) -> Point {
  point.tilted(down).turned(right + @turn).tilted(@tilt)
}

// `right` and `down` are degrees from the middle of the face.
pub fn Globe.place(self, right: F64, down: F64, radius: F64) -> Placement {
  x_axis = @carry(Point { x: 1.0, y: 0.0, z: 0.0 }, right, down)
  y_axis = @carry(Point { x: 0.0, y: 1.0, z: 0.0 }, right, down)
  center = @carry(Point { x: 0.0, y: 0.0, z: radius }, right, down)
  Placement {
    transform: "matrix({x_axis.on_screen()} {y_axis.on_screen()} {center.on_screen()})",
    is_in_front: center.z > 0.0,
  }
}

// The same for something round, such as a nose, which keeps its shape from every side.
pub fn Globe.place_round(self, right: F64, down: F64, radius: F64) -> Placement {
  center = @carry(Point { x: 0.0, y: 0.0, z: radius }, right, down)
  Placement { transform: "translate({center.on_screen()})", is_in_front: center.z > 0.0 }
}
