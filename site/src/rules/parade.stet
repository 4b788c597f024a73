// One parade, from the first step to the town hall.
import ./band { Band, Pace }
import ./goose { Goose }
import ./head { Head }
import ./petition { Petition }
import ./units { meter }
import ./walker { Controls, Walker }

// The town hall is this far beyond the last petition.
const last_stretch = 7 * meter

// Other files can't write these fields, and `tick` is the only function that changes them.
pub type Parade {
  pub readonly petitions: List<Petition>,
  pub readonly geese: List<Goose>,
  pub readonly band: Band,
  pub readonly length: Int,
  pub readonly walker: Walker = Walker {},
  pub readonly head: Head = Head {},
  pub readonly ticks: Int = 0,
}
  // The petitions that have been heard are exactly those that the mayor has passed.
  claim every petition in @petitions {
    (petition.heard is not none) == (petition.at <= @walker.distance)
  }
  claim every petition in @petitions { petition.at <= @length }
  // Any method that's added beside `tick` can move the head, or decide, only as `tick` does.
  claim every method { @head == (old @head).after(@walker.jolt_since(old @walker)) }
  claim every method { hears_only_in_passing(old self, self) }

// A petition keeps the head of the tick in which it's passed, and nothing else ever changes it.
pub spec fn hears_only_in_passing(earlier: Parade, later: Parade) -> Bool {
  later.petitions.size == earlier.petitions.size and every i, before in earlier.petitions {
    is_passed = earlier.walker.distance < before.at <= later.walker.distance
    later.petitions[i] == if is_passed { Petition { ..before, heard: later.head } } else { before }
  }
}

pub fn Parade.new(petitions: [Petition], geese: [Goose], band_pace: Pace) -> Parade {
  // Each petition keeps its proposal, its place and what it appeals against, and starts out
  // unheard.
  claim result.petitions.size == petitions.size
  claim every i, given in petitions {
    result.petitions[i]
      == Petition { proposal: given.proposal, at: given.at, appeal_against: given.appeal_against }
  }

  claim result.geese == geese and result.band == Band { pace: band_pace }

  // He stands on the starting line, with no wobble left over from another parade.
  claim result.walker == Walker {} and result.head == Head {} and not result.is_over()

  var farthest = 0
  for petition in petitions { farthest = max(farthest, petition.at) }

  Parade {
    petitions: petitions.map(petition => Petition { ..petition, heard: none }),
    geese,
    band: Band { pace: band_pace },
    length: farthest + last_stretch,
  }
}

pub fn Parade.is_over(self) -> Bool { @walker.distance >= @length }

// The band waits for the mayor's first step, and halts at the town hall.
pub fn Parade.is_under_way(self) -> Bool { @walker.distance > 0 and not @is_over() }

pub fn Parade.next_petition(self) -> Petition? {
  // The clerk never skips a petition, or announces one that's behind him.
  claim if result is some(next) { @petitions.has(next) and next.at > @walker.distance }
  claim every petition in @petitions {
    petition.at <= @walker.distance or (result is some(next) and next.at <= petition.at)
  }

  @petitions.filter(petition => petition.heard is none).min_by(petition => petition.at)
}

pub fn Parade.geese_startled(self) -> Int { @geese.count(goose => goose.startled_at is not none) }

pub fn Parade.tick(edit self, controls: Controls) {
  // The keys never move the head: it depends on nothing but the change in the walker's speed.
  claim @head == (old @head).after(@walker.jolt_since(old @walker))

  // Whatever is pressed, he can't nod harder without a change of pace, or shake harder without a
  // swerve.
  claim if @walker.speed == old @walker.speed { @head.nod.energy() <= old @head.nod.energy() }
  claim if @walker.side_speed == old @walker.side_speed {
    @head.shake.energy() <= old @head.shake.energy()
  }

  // Any braking throws a resting head forward, and any swerve leaves it behind.
  claim if old @head.nod.energy() == 0 and @walker.speed < old @walker.speed {
    @head.nod.momentum > 0
  }

  claim if old @head.shake.energy() == 0 {
    swerve = @walker.side_speed - old @walker.side_speed
    swerve == 0 or @head.shake.momentum * swerve < 0
  }

  // A goose that he bumps stops him dead, unless the band is pushing him.
  spec is_bumping = any goose in old @geese { goose.is_touching(old @walker) }
  spec is_clear_of_band = old @band.gap >= old @band.pace
  claim if is_bumping and is_clear_of_band { @walker.speed == 0 }

  // Only a goose or the band comes between the keys and his feet.
  claim if not is_bumping and is_clear_of_band { @walker == (old @walker).after(controls) }

  // Even then he can sidestep, and his speeds are what his feet really did.
  spec standing = Walker { across: old @walker.across, side_speed: old @walker.side_speed }
  claim @walker.across == standing.after(controls).across
  claim @walker.across - old @walker.across == @walker.side_speed
  claim @walker.distance - old @walker.distance == @walker.speed

  // The band never slows him. It pushes only while it touches him, and no faster than it marches.
  spec own_speed = if is_bumping { 0 } else { (old @walker).after(controls).speed }
  claim @walker.speed == own_speed or (own_speed < @walker.speed <= @band.pace and @band.gap == 0)

  // The band always gains ground and never passes him, so a parade can't get stuck.
  claim if 0 < old @walker.distance < @length {
    @walker.distance - @band.gap >= old @walker.distance - old @band.gap + @band.pace
  }

  claim @length == old @length and @band.pace == old @band.pace

  is_band_marching = @is_under_way()
  least_speed = if is_band_marching { @band.least_speed() } else { 0 }
  is_blocked = startle_geese(edit @geese, @walker, @ticks)
  walker = @walker.after(controls, least_speed: least_speed, is_blocked: is_blocked)
  if is_band_marching { @band.follow(walker.speed) }

  @head = @head.after(walker.jolt_since(@walker))
  @walker = walker
  @ticks += 1

  for edit petition in @petitions {
    if petition.heard is none and petition.at <= walker.distance { petition.heard = @head }
  }
}

// Returns true if the walker bumped into any.
fn startle_geese(edit geese: [Goose], walker: Walker, now: Int) -> Bool {
  claim result == any goose in old geese { goose.is_touching(walker) }
  claim every i, before in old geese {
    geese[i]
      == if before.is_touching(walker) { Goose { ..before, startled_at: now } } else { before }
  }

  var is_bumped = false
  for edit goose in geese {
    if goose.is_touching(walker) {
      goose.startled_at = now
      is_bumped = true
    }
  }

  is_bumped
}
