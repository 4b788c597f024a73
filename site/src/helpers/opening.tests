// Opens the page for a test, at the poster or on the street.
import json
import test_tabs { BrowserTab, css, open_blank_tab }
import ../rules/term { Term }
import ../rules/term_record { TermRecord }

// `term` and `records` are what an earlier visit saved. The sound is off, since it would move the
// test to Chromium, which is much slower.
pub fn open_poster(
  term: Str? = none,
  records: Str? = none,
  has_touch_screen: Bool = false,
) -> BrowserTab {
  tab = open_blank_tab()
  if has_touch_screen { tab.add_touch_screen() }
  tab.store(:local, "muted", "true")
  tab.store(:local, "term", term)
  tab.store(:local, "records", records)
  tab.visit("/")
  tab
}

pub fn saved_form(term: Term) -> Text { json.encode(TermRecord(term)) }

pub fn choose(tab: BrowserTab, day: Str) { tab.click(css(".ticket strong", text: day)) }

pub fn start(day: Str, has_touch_screen: Bool = false) -> BrowserTab {
  tab = open_poster(has_touch_screen: has_touch_screen)
  choose(tab, day)
  tab
}

// A term is long, so these two draw few frames.
pub fn new_term() -> BrowserTab {
  tab = open_poster()
  tab.set_frame_rate(10)
  tab.click("Serve a term")
  tab
}

pub fn continue_term(term: Term) -> BrowserTab {
  tab = open_poster(term: saved_form(term))
  tab.set_frame_rate(10)
  tab.click("Continue the term")
  tab
}
