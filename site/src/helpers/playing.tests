// Plays the page as a player would.
import test_tabs { BrowserTab, css, wait }
import ./reading { is_at_town_hall, meters_to_go }

// What a player does just before a petition.
pub type Trick = stroll | stop | up | down

// Does the trick two meters before the next petition, and walks on until that's been stamped.
fn pass_petition(tab: BrowserTab, trick: Trick) {
  stamps = tab.count(css(".stamp"))
  while meters_to_go(tab) is some(meters) and meters > 2 { wait(200ms) }

  match trick {
    :stroll => {}
    :stop => {
      tab.key_up("right")
      wait(400ms)
      tab.key_down("right")
    }
    :up | :down => {
      tab.key_down(trick.name)
      wait(400ms)
      tab.key_up(trick.name)
    }
  }

  while tab.count(css(".stamp")) == stamps { wait(200ms) }
}

pub fn pass_petitions(tab: BrowserTab, tricks: [Trick]) {
  tab.set_frame_rate(10)
  tab.key_down("right")
  for trick in tricks { pass_petition(tab, trick) }
}

// Plays a whole parade, as far as the newspaper.
pub fn play(tab: BrowserTab, tricks: [Trick]) {
  pass_petitions(tab, tricks)
  wait(8s)
  tab.key_up("right")
}

pub const faultless_market_day: [Trick] = [:stop, :up, :stop, :down, :up, :stop]

// Market Day's petitions are good, bad, good, bad, bad and good.
pub const patchy_market_day: [Trick] = [:stop, :stroll, :up, :down, :stop, :stop]

// It returns at most `within` after he arrives. Looking more often makes a test slower.
pub fn wait_for_town_hall(tab: BrowserTab, within: Duration = 1s) {
  while not is_at_town_hall(tab) { wait(within) }
}

pub fn walk_to_town_hall(tab: BrowserTab) {
  tab.key_down("right")
  wait_for_town_hall(tab)
  tab.key_up("right")
}

pub fn walk_to_paper(tab: BrowserTab) {
  walk_to_town_hall(tab)
  wait(3s)
}

pub fn leave_window(tab: BrowserTab) {
  tab.hide()
  tab.show()
}

pub fn leave_parade(tab: BrowserTab) {
  tab.click("Pause")
  tab.click("All parades")
}
