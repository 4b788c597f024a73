// Helpers that the page tests of a term share.
import json
import test_tabs { BrowserTab, css, open_blank_tab, wait }
import ./rules/proposals
import ./rules/term { Term }
import ./rules/term_record { TermRecord }

// Opens the poster with this saved as the term, the sound off, and few frames to draw.
pub fn open_with(saved: Str?) -> BrowserTab {
  tab = open_blank_tab()
  tab.store(:local, "muted", "true")
  tab.store(:local, "term", saved)
  tab.visit("/")
  tab.set_frame_rate(10)
  tab
}

pub fn saved_form(term: Term) -> Text { json.encode(TermRecord(term)) }

pub fn saved_term(tab: BrowserTab) -> Term? {
  (try json.try_decode<TermRecord>(try tab.stored(:local, "term"))).term()
}

pub fn new_term() -> BrowserTab {
  tab = open_with(none)
  tab.click("Serve a term")
  tab
}

pub fn continue_term(term: Term) -> BrowserTab {
  tab = open_with(saved_form(term))
  tab.click("Continue the term")
  tab
}

// The pleas along the street, in order. A placard's text has no spaces where its lines break.
pub fn pleas(tab: BrowserTab) -> List<Text> {
  tab.texts(css(".placard")).map(text => {
    written = text.replace(" ", "")
    proposals.all.first_where(it => written.starts_with(it.plea.replace(" ", "")))?.plea
      else panic("no proposal has that plea")
  })
}

// The pleas whose laws are drawn along the street, in order.
pub fn laws(tab: BrowserTab) -> List<Text> {
  tab.texts(css(".law .caption")).map(text => {
    written = text.replace(" ", "")
    proposals.all.first_where(it => it.law?.caption.replace(" ", "") == written)?.plea
      else panic("no law has that caption")
  })
}

// The places on the route of the stories in that part of the paper, in the order printed.
pub fn story_numbers(tab: BrowserTab, within: Str = ".paper") -> Text {
  tab.texts(css("{within} .story p:has(q)"))
    .map(line => line.cut(',').0.replace("No. ", ""))
    .join(" ")
}

pub data Statute { plea: Text, day: Text, answer: Text, mark: Text }

// Opens the statute book, reads it and closes it again.
pub fn read_book(tab: BrowserTab) -> List<Statute> {
  tab.click("Statute book")
  cells = tab.texts(css(".book td"))
  (answers, marks) = (tab.texts(css(".book td .tag")), tab.texts(css(".book td .opinion")))
  tab.click("Close")
  List.filled_by(cells.size / 3, row => {
    Statute {
      plea: cells[3 * row],
      day: cells[3 * row + 1],
      answer: answers[row],
      mark: marks[row],
    }
  })
}

// The figures of the sum in the statute book, as in "47% −3 44%".
pub fn read_vote(tab: BrowserTab) -> Text {
  tab.click("Statute book")
  figures = tab.texts(css(".book .sum dd"))
  tab.click("Close")
  figures.join(" ")
}

pub fn walk_to_town_hall(tab: BrowserTab) {
  tab.key_down("right")
  while tab.count(css(".confetti")) == 0 { wait(1s) }

  tab.key_up("right")
}

pub fn walk_to_paper(tab: BrowserTab) {
  walk_to_town_hall(tab)
  wait(3s)
}
