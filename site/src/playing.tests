// Helpers that the page tests share.
import test_tabs { BrowserTab, css, open_tab, wait }

pub fn choose(tab: BrowserTab, day: Str) { tab.click(css(".ticket strong", text: day)) }

// The sound is turned off, since it would move the test to Chromium, which is much slower.
pub fn start(day: Str) -> BrowserTab {
  tab = open_tab("/")
  choose(tab, day)
  tab.click("Mute")
  tab
}

pub type Prompt = set_off | go_on

pub fn prompt(tab: BrowserTab) -> Prompt? {
  match tab.texts(css(".prompt")) {
    [] => none
    [text] if text.starts_with("Hold → to set off") => :set_off
    [text] if text.starts_with("Hold → to go on") and text.contains("button") => :go_on
    else => panic("the prompts are wrong")
  }
}

fn meters_to_go(tab: BrowserTab) -> Int? {
  (try tab.texts(css(".distance")).first()).replace(" m", "").to_int()
}

// What a player does just before a petition.
pub type Trick = stroll | stop | up | down

// Does the trick two meters before the next petition, and walks on until that's been stamped.
fn pass_petition(tab: BrowserTab, trick: Trick) {
  stamps = tab.count(css(".stamp"))
  while meters_to_go(tab) is some(meters) and meters > 2 { wait(200ms) }

  match trick {
    :stroll => {}
    :stop => {
      tab.key_up("right")
      wait(400ms)
      tab.key_down("right")
    }
    :up | :down => {
      tab.key_down(trick.name)
      wait(400ms)
      tab.key_up(trick.name)
    }
  }

  while tab.count(css(".stamp")) == stamps { wait(200ms) }
}

pub fn pass_petitions(tab: BrowserTab, tricks: [Trick]) {
  tab.set_frame_rate(10)
  tab.key_down("right")
  for trick in tricks { pass_petition(tab, trick) }
}

// Plays a whole parade, as far as the newspaper.
pub fn play(tab: BrowserTab, tricks: [Trick]) {
  pass_petitions(tab, tricks)
  wait(8s)
  tab.key_up("right")
}

pub const faultless_market_day: [Trick] = [:stop, :up, :stop, :down, :up, :stop]

// Market Day's petitions are good, bad, good, bad, bad and good.
pub const patchy_market_day: [Trick] = [:stop, :stroll, :up, :down, :stop, :stop]
