// A goose that stands its ground, and flies off once it's been bumped.
import ../rules/parade { Parade }
import ../rules/units { in_centimeters, meter, ticks_per_second }
import ./layout { road_y }

// It's out of sight by then.
const flight_ticks = 3 * ticks_per_second

const half_length = 30.0
const warning_distance = 5 * meter

// The geese on the near side of the mayor have to be drawn after him, and the others before.
pub view Geese(parade: Parade, is_near_side: Bool) {
  for position, goose in parade.geese key position {
    if (goose.across >= parade.walker.across) != is_near_side { continue }
    <g
      class="goose"
      transform="translate({in_centimeters(goose.at) + half_length} {road_y(goose.across)})"
    >
      if goose.startled_at is some(tick) {
        if parade.ticks - tick < flight_ticks {
          <FlyingGoose seconds={F64(parade.ticks - tick) / F64(ticks_per_second)}/>
        }
      } else {
        is_close = goose.at - parade.walker.distance < warning_distance
        <StandingGoose is_in_the_way={is_close and goose.is_in_path_of(parade.walker)}/>
      }
    </g>
  }
}

// Depth is hard to judge from the side, so a goose says when it's about to be hit.
view StandingGoose(is_in_the_way: Bool) {
  <ellipse rx="40" ry="11" class="shadow"/>
  <GooseBody wing_angle={0.0}/>
  if is_in_the_way {
    <g class="goose-alarm inked" transform="translate(16 -100)">
      <circle r="18" fill="#f6b93b"/>
      <path d="M 0 -9 v 10 M 0 9 v 0" stroke-width="5"/>
    </g>
  }
}

view FlyingGoose(seconds: F64) {
  <g
    class="flying-goose"
    transform="translate({seconds * 330.0} {seconds * (seconds + 1.5) * -150.0})"
  >
    <g transform="scale(-1 1) rotate(-20)">
      <GooseBody wing_angle={(seconds * 28.0).sin() * 50.0 - 40.0}/>
    </g>
    <text x="56" y="-76" class="honk">"HONK!"</text>
  </g>
}

pub view GooseBody(wing_angle: F64) {
  <g class="inked" fill="white">
    <path d="M -4 -20 V 0 h -10 M 10 -20 V 0 h -8" fill="none" stroke="#e8791e" stroke-width="5"/>
    <path d="M -34 -86 l -19 7 l 19 5 Z" fill="#f6932b"/>
    <path d="M -29 -72 A 11 11 0 1 1 -15 -80 Q -17 -60 -10 -50 Q 20 -46 40 -58 C 40 -6 -36 -4 -33 -42 Q -32 -56 -29 -72 Z"/>
    <path d="M -27 -82 v 0" stroke-width="4"/>
    <path d="M 0 0 Q 16 -2 34 -6 Q 24 22 0 8" transform="translate(-8 -40) rotate({wing_angle})"/>
  </g>
}
