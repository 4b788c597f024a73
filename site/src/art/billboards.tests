import test_tabs { css }
import ../helpers/opening { continue_term }
import ../helpers/playing { leave_parade, walk_to_town_hall }
import ../helpers/reading { laws }
import ../rules/day { Day }
import ../rules/postbag { Postbag }
import ../rules/samples { decide, plea, sample_appeal, strolled_term }
import ../rules/term { Term }

test "every caption fits on its board" {
  for law in Law.all {
    lines = wording.wrap(law.caption, caption_columns)
    expect lines.size <= 2 and lines.all(line => line.char_count() <= caption_columns)
  }
}

test "each street has room for all the laws that could have been passed by then" {
  (day, most) = each((Day.goose_fair, 6), (Day.lanterns, 13), (Day.polling, 22))
  var postbag = Postbag(1)
  ordinary = day.draw(edit postbag)
  lines = day.petitions(ordinary, List.filled(each(0..=3), sample_appeal)).map(it => Int(it.at))
  for count in 0..=most {
    found = places(count, lines)
    for i, at in found {
      expect i == 0 or at - found[i - 1] >= 3 * meter
      expect lines.all(line => (line - at).abs() >= 2 * meter)
    }
  }
}

test "a street keeps the laws that stood as its parade started" with test_tabs {
  set_time_limit(120s)
  term = strolled_term(2)
  tab = continue_term(term)
  standing = [1, 2, 7, 8].map(number => plea(term, :goose_fair, number))
  expect laws(tab) == standing
  walk_to_town_hall(tab)
  expect laws(tab) == standing
  leave_parade(tab)
  expect laws(tab) == []
  tab.click(css(".ticket.lanterns"))
  expect laws(tab) == []
}

test "with every proposal approved, no board touches a placard, a line, a goose or another"
    with test_tabs {
  set_time_limit(120s)
  (parades, count) = each((1, 6), (2, 13), (3, 22))
  var term = Term(1)
  for _ in 0..parades { decide(edit term, letters: "a".repeat(14)) }

  tab = continue_term(term)
  boards = tab.bounding_boxes(css(".law"))
  others = tab.bounding_boxes(css(".placard, .chalk, .goose"))
  expect boards.size == count and tab.count(css(".law .drawing")) == count
  for board in boards {
    expect boards.count(it => it.overlaps(board)) == 1 and not others.any(it => it.overlaps(board))
  }
}
