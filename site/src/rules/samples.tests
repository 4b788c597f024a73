// Helpers that the tests of the rules share.
import ./head { Head }
import ./parade { Parade }
import ./petition { Petition }
import ./proposal { Merit, Proposal }
import ./units { meter, ticks_per_second }
import ./walker { Controls, Walker }

pub const stand = Controls {}
pub const walk = Controls { is_walking: true }
pub const swerve_up = Controls { is_walking: true, sidestep: :up }

// Its plea and headlines are named for where it stands, as in "12 approved".
pub fn petition_at(meters: Int, merit: Merit = :good) -> Petition {
  proposal = Proposal {
    merit,
    petitioner: "someone",
    plea: "{meters}",
    if_approved: "{meters} approved",
    if_rejected: "{meters} rejected",
    if_undecided: "{meters} undecided",
  }

  Petition { proposal, at: meters * meter }
}

// It has no geese, and a band that's too slow to matter.
pub fn quiet_parade(petitions: [Petition]) -> Parade { Parade(petitions, [], 1) }

pub fn hold(edit parade: Parade, controls: Controls, time: Duration) {
  for _ in 0..time.ms() * ticks_per_second / 1000 { parade.tick(controls) }
}

pub fn walk_to(edit parade: Parade, meters: Int) {
  while parade.walker.distance < meters * meter { parade.tick(walk) }
}

// The mayor by himself, who can be put anywhere on an empty road.
pub data Figure { walker: Walker = Walker {}, head: Head = Head {} }

pub fn Figure.hold(edit self, controls: Controls, time: Duration) {
  for _ in 0..time.ms() * ticks_per_second / 1000 {
    walker = @walker.after(controls)
    @head = @head.after(walker.jolt_since(@walker))
    @walker = walker
  }
}
