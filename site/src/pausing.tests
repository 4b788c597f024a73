// Pausing, and the wait that follows it. The last two tests compare the page with a slow model.
import test_tabs { BrowserTab, css, wait }
import ./helpers/opening { choose, start }
import ./helpers/playing { leave_window, wait_for_town_hall }
import ./helpers/reading { Prompt, centimeters_walked, prompt }
import ./rules/walker { Sidestep }

with test_tabs

fn pause_and_resume(tab: BrowserTab) {
  tab.press("p")
  tab.press("p")
}

fn hold_button(tab: BrowserTab, label: Str) {
  tab.hover(label)
  tab.pointer_down()
}

test "the key that pauses the parade also resumes it" {
  tab = start("Market Day")
  pause_key = each("p", "escape")
  tab.press(pause_key)
  expect tab.is_visible("March on")
  tab.press(pause_key)
  expect not tab.is_visible("March on")
  tab.key_down("right")
  expect tab.texts(css(".held")) == ["Hold to walk"]
}

test "holding Escape down doesn't undo the pause that it began" {
  tab = start("Market Day")
  tab.key_down("escape")
  tab.key_repeat("escape")
  expect tab.is_visible("March on")
}

test "the browser's shortcut for printing doesn't end a pause" {
  tab = start("Market Day")
  tab.press("p")
  tab.press("ctrl+p")
  expect tab.is_visible("March on")
}

test "leaving the tab pauses the parade" {
  tab = start("Market Day")
  leave_window(tab)
  expect tab.is_visible("March on")
}

test "M mutes and R starts over during a pause" {
  tab = start("Market Day")
  plea = tab.texts(css(".plea"))
  tab.press("p")
  tab.press("m")
  tab.press("r")
  expect tab.texts(css(".plea")) != plea and tab.is_visible("Mute")
}

test "a pause freezes the parade, and keeps the keys that are held" {
  tab = start("Market Day")
  tab.key_down("right")
  tab.key_down("up")
  wait(2s)
  tab.press(each("p", "escape"))
  before = (centimeters_walked(tab), tab.attribute(css(".nose"), "transform"))
  wait(20s)
  tab.click("March on")
  after = (centimeters_walked(tab), tab.attribute(css(".nose"), "transform"))
  expect after == before and tab.count(css(".held")) == 2
}

test "a pause with the right arrow held doesn't make him approve the next petition" {
  tab = start("Market Day")
  tab.key_down("right")
  wait(4s)
  tab.press("p")
  tab.press("p")

  // Someone who sees him stop presses the key again.
  wait(300ms)
  tab.key_up("right")
  tab.key_down("right")
  wait(2s)
  expect tab.texts(css(".stamp")) == ["Undecided"]
}

test "a button that's let go during a pause, or left behind on the street, isn't held afterward" {
  set_time_limit(120s)
  leaves_street = each(false, true)
  tab = start("Market Day")
  tab.hover("Hold to walk")
  tab.pointer_down()
  tab.press("p")
  expect tab.count(css(".held")) == 1
  if leaves_street { tab.press_in("All parades", "enter") }
  tab.pointer_up()
  if leaves_street { choose(tab, "Market Day") } else { tab.click("March on") }
  expect tab.count(css(".held")) == 0
}

test "letting go of the button to click March on doesn't make him approve the next petition" {
  set_time_limit(120s)
  tab = start("Market Day")
  hold_button(tab, "Hold to walk")
  wait(4s)
  tab.press("p")
  readings = tab.texts(css(".reading"))
  tab.pointer_up()
  tab.click("March on")
  wait(10s)
  expect prompt(tab) == :go_on
  expect tab.texts(css(".distance")) == ["2 m"] and tab.texts(css(".reading")) == readings
  hold_button(tab, "Hold to walk")
  wait(3s)
  expect prompt(tab) is none and tab.texts(css(".stamp")) == ["Undecided"]
}

test "coming back to the window with the key up doesn't make him approve the next petition" {
  tab = start("Market Day")
  tab.key_down("right")
  wait(4s)
  leave_window(tab)
  tab.key_up("right")
  tab.click("March on")
  wait(500ms)
  tab.key_down("right")
  wait(3s)
  expect tab.texts(css(".stamp")) == ["Undecided"]
}

test "there's no wait if the key is still held" {
  tab = start("Market Day")
  tab.key_down("right")
  wait(4s)
  always(() => prompt(tab) is none, () => pause_and_resume(tab))
  wait(3s)
  expect tab.texts(css(".stamp")) == ["Undecided"]
}

// Walks for 4 seconds, and lets go during a pause.
fn start_waiting() -> BrowserTab {
  tab = start("Market Day")
  tab.set_frame_rate(10)
  tab.key_down("right")
  wait(4s)
  tab.press("p")
  tab.key_up("right")
  tab.press("p")
  expect prompt(tab) == :go_on
  tab
}

test "a parade that's waiting can be muted, paused and started over" {
  tab = start_waiting()
  tab.press("m")
  expect tab.is_visible("Mute") and prompt(tab) == :go_on
  tab.press("m")
  tab.press("p")
  expect tab.is_visible("March on")
  tab.press("p")
  tab.press("r")
  expect centimeters_walked(tab) == 0.0 and prompt(tab) == :set_off
}

test "each button ends the wait, even if it's let go within the frame" {
  set_time_limit(120s)
  tab = start_waiting()
  hold_button(tab, each("Hold to walk", "Sidestep up", "Sidestep down"))
  tab.pointer_up()
  wait(500ms)
  expect prompt(tab) is none and tab.texts(css(".gauges .tag")) == ["nodding"]
}

// A test's browser doesn't play CSS animations, so this only sees the class that holds them still.
test "the band stops hopping during the wait" {
  tab = start_waiting()
  expect tab.count(css(".waiting .band .hopping")) == 6
  tab.key_down("right")
  expect tab.count(css(".waiting")) == 0
}

test "the paper comes out by itself after a pause during the bow" {
  set_time_limit(120s)
  tab = start("Market Day")
  tab.set_frame_rate(10)
  tab.key_down("right")
  wait_for_town_hall(tab, within: 100ms)
  tab.key_up("right")
  pause_and_resume(tab)
  expect prompt(tab) is none
  wait(3s)
  expect tab.texts(css(".story .tag")) == List.filled(6, "Undecided")
  expect tab.texts(css(".approval")) == ["40%"]
}

data Leg { time: Duration, is_walking: Bool = true, sidestep: Sidestep = :straight }

fn Leg.keys(self) -> List<Text> {
  var keys = List<Text>()
  if @is_walking { keys.push("right") }
  if @sidestep != :straight { keys.push(@sidestep.name) }
  keys
}

type Interruption = by_key | by_button | by_leaving

// Plays the legs, and then walks on with the last one's keys held. Returns how wide each
// swing was at each petition, and the rating, as the paper prints them.
fn evidence(tab: BrowserTab, legs: [Leg], interruption: Interruption?) -> List<Text> {
  wait(200ms)
  var held = List<Text>()
  for leg in legs {
    for key in held { tab.key_up(key) }
    held = leg.keys()
    for key in held { tab.key_down(key) }
    wait(leg.time)
  }

  match interruption {
    none => {}
    some(:by_key) => tab.press("p")
    some(:by_button) => tab.click("Pause")
    some(:by_leaving) => leave_window(tab)
  }

  for key in held { tab.key_up(key) }
  if interruption is some(way) {
    wait(1m)
    if way == :by_key { tab.press("p") } else { tab.click("March on") }
    wait(3s)
  }

  if not held.has("right") { held.push("right") }
  for key in held { tab.key_down(key) }
  wait(45s)
  for key in held { tab.key_up(key) }
  tab.texts(css(".story .evidence, .approval"))
}

type Juncture =
  | before_first_step
  | setting_off
  | sidestepping
  | braking
  | after_goose
  | being_pushed

table legs_until(juncture: Juncture) -> List<Leg> {
  :before_first_step => [Leg { time: 100ms, is_walking: false, sidestep: :up }]
  :setting_off       => [Leg { time: 500ms }]
  :sidestepping      => [Leg { time: 2s }, Leg { time: 200ms, sidestep: :down }]
  :braking           => [Leg { time: 2s }, Leg { time: 100ms, is_walking: false }]
  :after_goose       => [Leg { time: 4200ms }]
  :being_pushed      => [Leg { time: 300ms }, Leg { time: 5s, is_walking: false }]
}

test "every answer is what it would have been without the pause" {
  set_time_limit(120s)
  legs = legs_until(each(Juncture.all))
  interruption = each(Interruption.all)
  tab = start("Goose Fair")
  tab.set_frame_rate(10)
  tab.press("r")
  unpaused = evidence(tab, legs, none)
  tab.click("Walk it again")
  expect unpaused.size == 9 and evidence(tab, legs, interruption) == unpaused
}

test "a second pause doesn't take back what was decided since the first" {
  tab = start("Market Day")
  tab.key_down("right")
  wait(2s)
  pause_and_resume(tab)
  wait(5s)
  expect tab.texts(css(".stamp")) == ["Undecided"] and tab.texts(css(".distance")) == ["8 m"]
  pause_and_resume(tab)
  expect tab.texts(css(".stamp")) == ["Undecided"] and tab.texts(css(".distance")) == ["8 m"]
}

table Key | button: Str {
  right   | "walk"
  up      | "up"
  down    | "down"
}

type Step = toggle(Key) | press_p | press_escape | click | restart | leave_window | linger

type Mode = marching | paused | waiting

// A slow model of pausing, which is written from README.md's rules. A key that's `down` isn't
// `held` once the window has been left.
data Model { mode: Mode = :marching, down: Set<Key> = Set(), held: Set<Key> = Set() }

fn Model.take_step(edit self, tab: BrowserTab, step: Step) {
  match step {
    :toggle(key) if @down.has(key) => {
      tab.key_up(key.name)
      _ = @down.swap_remove(key)
      _ = @held.swap_remove(key)
    }
    :toggle(key) => {
      tab.key_down(key.name)
      @down.add(key)
      @held.add(key)
    }
    :press_p | :press_escape | :click => {
      if step == :click {
        tab.click(if @mode == :paused { "March on" } else { "Pause" })
      } else {
        tab.press(if step == :press_p { "p" } else { "escape" })
      }

      @mode = if @mode == :paused { :waiting } else { :paused }
    }
    :restart => {
      tab.press("r")
      @mode = :marching
    }
    :leave_window => {
      leave_window(tab)
      @held = Set()
      @mode = :paused
    }
    :linger => {}
  }

  if @mode == :waiting and @held.size > 0 { @mode = :marching }
}

type ManySteps = List<Step> where it.size <= 14

test "a move is held for just as long as its key, unless the window is left" (steps: ManySteps) {
  set_time_limit(120s)
  tab = start("Market Day")
  var model = Model {}
  for step in steps {
    model.take_step(tab, step)
    for key in Key.all {
      expect tab.count(css(".held.{key.button}")) == if model.held.has(key) { 1 } else { 0 }
    }
  }
}

data Street { walked: F64, poses: List<Text?>, stamps: List<Text> }

fn street(tab: BrowserTab) -> Street {
  Street {
    walked: centimeters_walked(tab),
    poses: [".mayor", ".neck", ".nose", ".band"].map(it => tab.attribute(css(it), "transform")),
    stamps: tab.texts(css(".stamp")),
  }
}

type FewSteps = List<Step> where it.size <= 8

test "the street stands still from a pause until a move is held, and never goes back" (
  steps: FewSteps,
) {
  set_time_limit(120s)
  tab = start("Market Day")
  tab.set_frame_rate(10)
  var model = Model {}
  for step in [Step.toggle(:right)] + steps {
    before = street(tab)
    model.take_step(tab, step)
    now = street(tab)
    expect step == :restart or now == before

    // Five seconds takes him past a petition.
    wait(if step == :linger { 5s } else { 300ms })
    later = street(tab)
    expect later.walked >= now.walked and now.stamps.size <= later.stamps.size
    expect later.stamps[..now.stamps.size] == now.stamps

    is_on_line = later.walked == 0.0
    if model.mode != :marching {
      expect later == now
    } else if not is_on_line {
      expect later != now
    }

    expect tab.is_visible("March on") == (model.mode == :paused)
    expect prompt(tab) == match model.mode {
      :marching | :waiting if is_on_line => some(Prompt.set_off)
      :waiting => some(Prompt.go_on)
      else => none
    }
  }
}
