// Compares the page with a slow model of pausing, which is written from README.md's rules.
import test_tabs { BrowserTab, css, wait }
import ./helpers/opening { start }
import ./helpers/reading { Prompt, centimeters_walked, prompt }

with test_tabs

type Key = right | up | down
type Step = toggle(Key) | press_p | press_escape | click | restart | leave_window | linger
type Steps = List<Step> where it.size <= 8

type Mode = marching | paused | waiting

data Model { mode: Mode = :marching, down: Set<Key> = Set(), held: Set<Key> = Set() }

fn Model.take_step(edit self, tab: BrowserTab, step: Step) {
  match step {
    :toggle(key) if @down.has(key) => {
      tab.key_up(key.name)
      _ = @down.swap_remove(key)
      _ = @held.swap_remove(key)
    }
    :toggle(key) => {
      tab.key_down(key.name)
      @down.add(key)
      @held.add(key)
    }
    :press_p | :press_escape | :click => {
      if step == :click {
        tab.click(if @mode == :paused { "March on" } else { "Pause" })
      } else {
        tab.press(if step == :press_p { "p" } else { "escape" })
      }

      @mode = if @mode == :paused { :waiting } else { :paused }
    }
    :restart => {
      tab.press("r")
      @mode = :marching
    }
    :leave_window => {
      tab.hide()
      tab.show()
      @held = Set()
      @mode = :paused
    }
    :linger => {}
  }

  if @mode == :waiting and @held.size > 0 { @mode = :marching }
}

data Street { walked: F64, poses: List<Text?>, stamps: List<Text> }

fn street(tab: BrowserTab) -> Street {
  Street {
    walked: centimeters_walked(tab),
    poses: [".mayor", ".neck", ".nose", ".band"].map(it => tab.attribute(css(it), "transform")),
    stamps: tab.texts(css(".stamp")),
  }
}

test "the street stands still from a pause until a move is held, and never goes back" (
  steps: Steps,
) {
  set_time_limit(120s)
  tab = start("Market Day")
  tab.set_frame_rate(10)
  var model = Model {}
  for step in [Step.toggle(:right)] + steps {
    before = street(tab)
    model.take_step(tab, step)
    now = street(tab)
    expect step == :restart or now == before

    // Five seconds takes him past a petition.
    wait(if step == :linger { 5s } else { 300ms })
    later = street(tab)
    expect later.walked >= now.walked and now.stamps.size <= later.stamps.size
    expect later.stamps[..now.stamps.size] == now.stamps

    is_on_line = later.walked == 0.0
    if model.mode != :marching {
      expect later == now
    } else if not is_on_line {
      expect later != now
    }

    expect tab.is_visible("March on") == (model.mode == :paused)
    expect prompt(tab) == match model.mode {
      :marching | :waiting if is_on_line => some(Prompt.set_off)
      :waiting => some(Prompt.go_on)
      else => none
    }
  }
}
