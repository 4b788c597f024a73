// The person inside the figure, who can only walk, stop and sidestep.
import ./head { Jolt }
import ./units { centimeter }

// This is about 1.7 meters a second.
pub const top_speed = 720

// Setting off takes about as long as one nod, so it leaves the head nearly still. Stopping is
// abrupt.
const acceleration = 3
const braking = 16

pub const top_side_speed = 480
const side_acceleration = 24

// How far each curb is from the middle of the road.
pub const curb = 66 * centimeter

pub type Speed = Int where 0 <= it <= top_speed
pub type SideSpeed = Int where -top_side_speed <= it <= top_side_speed

// A place across the road. The far side is negative, since it's higher on the screen.
pub type Across = Int where -curb <= it <= curb

pub table Sidestep | direction: Int {
  up               | -1
  straight         | 0
  down             | 1
}

// All that a player can ask for.
pub data Controls { is_walking: Bool = false, sidestep: Sidestep = :straight }

pub data Walker {
  distance: Int = 0,
  speed: Speed = 0,
  across: Across = 0,
  side_speed: SideSpeed = 0,
}

// The walker one tick later. Whatever is behind may keep the speed up to `least_speed`, and
// whatever is in front may stop the walker dead.
pub fn Walker.after(
  self,
  controls: Controls,
  least_speed: Speed = 0,
  is_blocked: Bool = false,
) -> Walker {
  // The speeds are what the feet really did, so the head can't be jolted by a step that wasn't
  // taken.
  claim result.distance - @distance == result.speed
  claim result.across - @across == result.side_speed

  wanted_speed = if controls.is_walking { @speed + acceleration } else { @speed - braking }
  speed = if is_blocked { least_speed } else { wanted_speed.clamp(least_speed, top_speed) }

  wanted_change = controls.sidestep.direction * top_side_speed - @side_speed
  stride = @side_speed + wanted_change.clamp(-side_acceleration, side_acceleration)
  across = (@across + stride).clamp(-curb, curb)

  Walker { distance: @distance + speed, speed, across, side_speed: across - @across }
}

pub fn Walker.jolt_since(self, earlier: Walker) -> Jolt {
  claim earlier.speed + result.forward == @speed
  claim earlier.side_speed + result.sideways == @side_speed

  Jolt { forward: @speed - earlier.speed, sideways: @side_speed - earlier.side_speed }
}
