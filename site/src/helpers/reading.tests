// Reads back what the page shows, and what it has saved.
import json
import test_tabs { BrowserTab, css }
import ../rules/proposal { Proposal }
import ../rules/proposals
import ../rules/term { Term }
import ../rules/term_record { TermRecord }

pub type Prompt = set_off | go_on

pub fn prompt(tab: BrowserTab) -> Prompt? {
  match tab.texts(css(".prompt")) {
    [] => none
    [text] if text.starts_with("Hold → to set off") => :set_off
    [text] if text.starts_with("Hold → to go on") and text.contains("button") => :go_on
    else => panic("the prompts are wrong")
  }
}

pub fn meters_to_go(tab: BrowserTab) -> Int? {
  (try tab.texts(css(".distance")).first()).replace(" m", "").to_int()
}

// The road slides left from 190 as he walks.
pub fn centimeters_walked(tab: BrowserTab) -> F64 {
  transform = tab.attribute(css(".road"), "transform")
  x = transform?.strip_prefix("translate(")?.strip_suffix(" 0)")?.to_float()
  190.0 - (x else panic("the road isn't sliding along"))
}

pub fn is_at_town_hall(tab: BrowserTab) -> Bool { tab.count(css(".confetti")) == 1 }

// A drawing's text has no spaces where its lines break.
fn spells(drawn: Str, words: Str) -> Bool { drawn.replace(" ", "") == words.replace(" ", "") }

// The proposals along the street, in order.
pub fn placards(tab: BrowserTab) -> List<Proposal> {
  tab.texts(css(".placard")).map(text => {
    plea = text.strip_suffix("Appeal") else text
    proposals.all.first_where(it => spells(plea, it.plea)) else panic("no proposal has that plea")
  })
}

pub fn pleas(tab: BrowserTab) -> List<Text> { placards(tab).map(it => it.plea) }

// The pleas that are on appeal, which come last along the street.
pub fn appealed_pleas(tab: BrowserTab) -> List<Text> {
  asked = pleas(tab)
  asked[asked.size - tab.count(css(".placard .appeal"))..]
}

// The pleas whose laws are drawn along the street, in order.
pub fn laws(tab: BrowserTab) -> List<Text> {
  tab.texts(css(".law .caption")).map(text => {
    proposals.all.first_where(it => it.law is some(law) and spells(text, law.caption))?.plea
      else panic("no law has that caption")
  })
}

// The places on the route of the stories in that part of the paper, in the order printed.
pub fn story_numbers(tab: BrowserTab, within: Str = ".paper") -> Text {
  tab.texts(css("{within} .story p:has(q)"))
    .map(line => line.cut(',').0.replace("No. ", ""))
    .join(" ")
}

// The initial of each petition's answer in the paper, in the order of the route, and the approval.
pub fn verdicts(tab: BrowserTab, asked: [Text]) -> Text {
  (printed, rulings) = (tab.texts(css(".story q")), tab.texts(css(".ruling")))
  if printed.size != asked.size { panic("the paper doesn't list each petition once") }
  initials = asked.map(it => rulings[printed.find(it) else panic("it's not in the paper")][..1])
  "{initials.join("")} {tab.texts(css(".approval"))[0]}"
}

// The number of each story in the Court of Appeal, and what came of it.
pub fn court(tab: BrowserTab) -> List<Text> {
  (numbers, lines) = (story_numbers(tab, within: ".court"), tab.texts(css(".court .appeal-result")))
  List.filled_by(lines.size, i => "{numbers.split(' ').list()[i]} {lines[i]}")
}

pub fn copies_as_printed(tab: BrowserTab) -> Bool {
  var expected = "The Wobbling Bugle: mayor’s approval at {tab.texts(css(".approval"))[0]}"
  opinions = tab.texts(css(".story .opinion"))
  for i, headline in tab.texts(css(".story h2")) {
    expected.add("\n{opinions[i].cut(' ').0} {headline}")
  }

  tab.click("Copy the headlines")
  tab.copied() == expected
}

pub data Statute { plea: Text, day: Text, answer: Text, mark: Text }

// Opens the statute book, reads it and closes it again.
pub fn read_book(tab: BrowserTab) -> List<Statute> {
  tab.click("Statute book")
  cells = tab.texts(css(".book td"))
  (answers, marks) = (tab.texts(css(".book td .tag")), tab.texts(css(".book td .opinion")))
  tab.click("Close")
  List.filled_by(cells.size / 3, row => {
    Statute {
      plea: cells[3 * row],
      day: cells[3 * row + 1],
      answer: answers[row],
      mark: marks[row],
    }
  })
}

// The figures of the sum in the statute book, as in "47% −3 44%".
pub fn read_vote(tab: BrowserTab) -> Text {
  tab.click("Statute book")
  figures = tab.texts(css(".book .sum dd"))
  tab.click("Close")
  figures.join(" ")
}

pub fn saved_term(tab: BrowserTab) -> Term? {
  (try json.try_decode<TermRecord>(try tab.stored(:local, "term"))).term()
}
