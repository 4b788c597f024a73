// The state of the game, and the loop that moves it on.
import ./input
import ./rules/carnival { Carnival }
import ./rules/day { Day }
import ./rules/units { ticks_per_second }
import ./saved

const tick_ms = 1000.0 / F64(ticks_per_second)

// After a stall, the parade carries on from where it was and doesn't leap ahead.
const longest_frame_ms = 100.0

// The mayor stops at the town hall, and so takes a bow.
const curtain_call = 2500ms

var carnival = Carnival(Random.below(1_000_000))

pub live phase = @carnival.phase
pub live day = @carnival.day
pub live parade = @carnival.parade

pub fn start(chosen: Day) { @carnival.start(chosen) }

// What's held stays held, so that he can go on at once.
pub fn pause() {
  // Carnival's own claims can't stop this file from putting back an earlier copy.
  claim @carnival.parade == old @carnival.parade

  @carnival.pause()
}

pub fn resume() {
  claim @carnival.parade == old @carnival.parade

  @carnival.resume()
}

// Going on with nothing held would make him brake, and so nod. If a move is held as the pause ends,
// this runs before the wait can be drawn.
task go_on {
  run while @phase is :waiting and input.is_any_held

  @carnival.go_on()
}

pub fn go_to_poster() {
  // The buttons are about to go, and can't then report a finger that's lifted.
  input.release_all()
  @carnival.go_to_poster()
}

var wants_less_motion = Window.matches_media("(prefers-reduced-motion: reduce)")

task march {
  run while @phase is :marching or (@phase is :choosing and not @wants_less_motion)

  var last_frame = await Window.next_frame()
  var owed_ms = 0.0
  loop {
    now = await Window.next_frame()
    owed_ms += min(now - last_frame, longest_frame_ms)
    last_frame = now
    while owed_ms >= tick_ms {
      @carnival.tick(input.controls)
      owed_ms -= tick_ms
    }
  }
}

pub live is_at_town_hall = @carnival.is_at_town_hall()

task go_to_press {
  run while @is_at_town_hall

  // The player needn't stay for the paper.
  if @carnival.approval() is some(approval) { saved.record_approval(@day, approval) }
  await sleep(curtain_call)

  // The buttons are about to go, and can't then report a finger that's lifted.
  input.release_all()
  @carnival.go_to_press()
}

task pause_when_left {
  loop {
    await Window.wait_for(["blur"])

    // A key that's let go in another window is never reported.
    input.release_all()
    pause()
  }
}
