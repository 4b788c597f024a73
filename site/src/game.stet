// The state of the game, and the loop that moves it on.
import widgets/dialog
import ./input
import ./rules/carnival { Carnival }
import ./rules/day { Day }
import ./rules/units { ticks_per_second }
import ./saved

const tick_ms = 1000.0 / F64(ticks_per_second)

// After a stall, the parade carries on from where it was and doesn't leap ahead.
const longest_frame_ms = 100.0

// The mayor stops at the town hall, and so takes a bow.
const curtain_call = 2500ms

var carnival = Carnival(Random.below(1_000_000))

pub live phase = @carnival.phase
pub live day = @carnival.day
pub live parade = @carnival.parade
pub live term = @carnival.term
pub live laws = @term?.laws() else []
pub live is_on_street = @phase is :marching | :paused | :waiting
pub live can_restart = @carnival.can_restart()

pub fn start(chosen: Day) { @carnival.start(chosen) }

pub fn restart() { @carnival.restart() }

pub fn begin_term() {
  saved.begin_term(Random.below(1_000_000_000))
  continue_term()
}

pub fn continue_term() {
  if saved.current_term is some(current) { @carnival.serve(current) } else { go_to_poster() }
}

pub fn end_term() {
  if @carnival.term is some(served) and served.next_day() is none { saved.forget_term(served) }
  go_to_poster()
}

pub action resign() {
  skip if running

  current = saved.current_term else return
  is_sure = await dialog.confirm(
    "Resign as mayor?",
    detail: "This term and its statute book will be forgotten. Your best ratings are kept.",
    accept: "Yes, resign",
    decline: "Stay in office",
    is_destructive: true,
  )
  if is_sure { saved.forget_term(current) }
}

live is_over = @parade.is_over()

// Another tab has finished this parade or ended the term, so nothing that's done here could count.
task leave_when_overtaken {
  run while @term is not none and not @is_over and saved.current_term != @term

  go_to_poster()
}

// What's held stays held, so that he can go on at once.
pub fn pause() {
  // Carnival's own claims can't stop this file from putting back an earlier copy.
  claim @carnival.parade == old @carnival.parade

  @carnival.pause()
}

pub fn resume() {
  claim @carnival.parade == old @carnival.parade

  @carnival.resume()
}

// Going on with nothing held would make him brake, and so nod. If a move is held as the pause ends,
// this runs before the wait can be drawn.
task go_on {
  run while @phase is :waiting and input.is_any_held

  @carnival.go_on()
}

pub fn go_to_poster() { @carnival.go_to_poster() }

// The walking buttons go with the street, and can't then report a finger that's lifted.
task let_go {
  run while not @is_on_street

  input.release_all()
}

var wants_less_motion = Window.matches_media("(prefers-reduced-motion: reduce)")

task march {
  run while @phase is :marching or (@phase is :choosing and not @wants_less_motion)

  var last_frame = await Window.next_frame()
  var owed_ms = 0.0
  loop {
    now = await Window.next_frame()
    owed_ms += min(now - last_frame, longest_frame_ms)
    last_frame = now
    while owed_ms >= tick_ms {
      @carnival.tick(input.controls)
      owed_ms -= tick_ms
    }
  }
}

pub live is_at_town_hall = @carnival.is_at_town_hall()

task go_to_press {
  run while @is_at_town_hall

  // The player needn't stay for the paper. A pause brings this round again, to no further effect.
  if @carnival.approval() is some(approval) { saved.record_approval(@day, approval) }
  if @carnival.minutes() is some(minutes) { saved.enter_parade(minutes) }
  await sleep(curtain_call)
  @carnival.go_to_press()
}

task pause_when_left {
  loop {
    await Window.wait_for(["blur"])

    // A key that's let go in another window is never reported.
    input.release_all()
    pause()
  }
}
