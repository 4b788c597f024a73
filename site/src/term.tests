// A term as the page shows it.
import test_tabs { BrowserTab, css, wait }
import ./rules/day { Day }
import ./rules/samples { strolled_term }
import ./rules/term { Term }
import ./serving { continue_term, pleas, walk_to_paper }
import ./wording

with test_tabs

fn plea(term: Term, day: Day, number: Int) -> Text { term.agenda[Int(day)][number - 1].plea }

test "an appeal is marked on its placard and in the paper, which lists every petition once" {
  set_time_limit(120s)
  term = strolled_term(1)
  tab = continue_term(term)
  asked = pleas(tab)
  expect asked[8..] == [1, 2, 3].map(number => plea(term, :market, number))
  expect tab.texts(css(".chalk text"))[8..] == ["Nod", "Shake", "Nod"]
  expect tab.count(css(".appeal")) == 3
  for meters in [70, 80, 90] {
    expect tab.texts(css(".petitioner[transform='translate({meters}00 0)'] .appeal")) == ["Appeal"]
  }

  walk_to_paper(tab)
  expect tab.texts(css(".story q")).sorted() == asked.sorted()
  expect tab.texts(css(".story:has(.appeal) q")) == asked[8..]
}

test "nothing hints at a wise answer on Polling Day until it's been given" {
  set_time_limit(120s)
  term = strolled_term(3)
  tab = continue_term(term)
  tab.key_down("right")
  for answered in 0..11 {
    expect tab.count(css(".placard.impartial")) == 11 - answered
    expect tab.count(css(".chalk.impartial")) == 11 - answered
    expect tab.count(css(".chalk text")) == answered
    expect tab.texts(css(".advice")) == ["It’s Polling Day, so the clerk couldn’t possibly say."]
    while tab.count(css(".stamp")) == answered { wait(1s) }
  }

  wise = term.agenda[Int(Day.polling)].map(it => copy wording.gesture(it.merit.wise_answer))
  expect tab.texts(css(".chalk text")) == wise + ["Shake", "Steady", "Shake"]
}
