// The state of the game, and the loop that moves it on.
import ./input
import ./rules/day { Day }
import ./rules/newspaper { Newspaper }
import ./rules/parade { Parade }
import ./rules/postbag { Postbag }
import ./rules/units { ticks_per_second }
import ./rules/walker { Controls }
import ./saved

const tick_ms = 1000.0 / F64(ticks_per_second)

// After a stall, the parade carries on from where it was and doesn't leap ahead.
const longest_frame_ms = 100.0

// The mayor stops at the town hall, and so takes a bow.
const curtain_call = 2500ms

pub type Phase = choosing | marching | paused | reading(Newspaper)

pub var phase = Phase.choosing
pub var day = Day.market
pub var parade = rehearsal()

var postbag = Postbag(Random.below(1_000_000))

pub fn start(chosen: Day) {
  @day = chosen
  @parade = chosen.parade(edit @postbag)
  @phase = :marching
}

pub fn pause() {
  // A key that's let go in another window is never reported.
  input.release_all()
  if @phase is :marching { @phase = :paused }
}

pub fn resume() { @phase = :marching }

pub fn go_to_poster() {
  @parade = rehearsal()
  @phase = :choosing
}

// Beside the poster, the mayor shows what he can do in a street with no petitions.
fn rehearsal() -> Parade { Parade([], [], Day.market.band_pace) }

table rehearsed_move(half_second: Int) -> Controls {
  4..=7 => Controls {}
  15    => Controls { is_walking: true, sidestep: :up }
  16    => Controls { is_walking: true, sidestep: :down }
  else  => Controls { is_walking: true }
}

fn controls() -> Controls {
  if @phase is :choosing {
    return rehearsed_move(@parade.ticks * 2 / ticks_per_second % 28)
  }

  if @parade.is_over() { Controls {} } else { input.controls }
}

var wants_less_motion = Window.matches_media("(prefers-reduced-motion: reduce)")

task march {
  run while @phase is :marching or (@phase is :choosing and not @wants_less_motion)

  var last_frame = await Window.next_frame()
  var owed_ms = 0.0
  loop {
    now = await Window.next_frame()
    owed_ms += min(now - last_frame, longest_frame_ms)
    last_frame = now
    while owed_ms >= tick_ms {
      @parade.tick(controls())
      owed_ms -= tick_ms
    }
  }
}

pub live is_at_town_hall = @phase is :marching and @parade.is_over()

task go_to_press {
  run while @is_at_town_hall

  await sleep(curtain_call)
  paper = newspaper.print(@parade) else return
  saved.record_approval(@day, paper.approval())

  // The buttons are about to go, and can't then report a finger that's lifted.
  input.release_all()
  @phase = :reading(paper)
}

task pause_when_left {
  loop {
    await Window.wait_for(["blur"])
    pause()
  }
}
