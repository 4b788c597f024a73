// The brass band marches behind the mayor and never stops, so he can't wait long for his head to
// settle.
import ./units { centimeter }
import ./walker { Speed }

must only panic explicitly

// The band hurries to keep within this, so he can't save up time by getting far ahead.
pub const longest_gap = 220 * centimeter

pub type Pace = Speed where it > 0
pub type Gap = Int where 0 <= it <= longest_gap

pub data Band { pace: Pace, gap: Gap = longest_gap, shoves: Int = 0 }

pub fn Band.is_shoving(self) -> Bool { @gap == 0 }

// How fast the mayor has to go in the next tick to stay in front.
pub fn Band.least_speed(self) -> Speed { max(0, @pace - @gap) }

pub fn Band.follow(edit self, speed: Speed) {
  // Otherwise only Gap's guard would keep the band from passing him, by halting the parade.
  proved require @gap + speed >= @pace

  was_shoving = @is_shoving()
  @gap = min(@gap + speed - @pace, longest_gap)
  if @is_shoving() and not was_shoving { @shoves += 1 }
}
