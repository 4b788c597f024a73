import test_tabs { css, open_tab, wait }
import ./helpers/opening { choose, open_poster, start }
import ./helpers/playing {
  Trick, faultless_market_day, leave_parade, leave_window, pass_petitions, patchy_market_day, play,
  wait_for_town_hall,
}
import ./helpers/reading { is_at_town_hall }

with test_tabs

test "the poster keeps each day's best rating, even after a worse one and a reload" {
  set_time_limit(300s)
  tab = start("Market Day")
  play(tab, patchy_market_day)
  tab.click("All parades")
  expect tab.texts(css(".best")) == ["☆☆☆ 56%", "Play", "Play"]

  choose(tab, "Market Day")
  play(tab, faultless_market_day)
  tab.click("Walk it again")
  play(tab, patchy_market_day)
  tab.reload()
  expect tab.texts(css(".best")) == ["★★★ 100%", "Play", "Play"]
}

test "the paper comes out even if the rating can't be saved" {
  set_time_limit(120s)
  tab = start("Market Day")
  tab.set_storage_full(true)
  play(tab, patchy_market_day)
  expect tab.texts(css(".approval")) == ["56%"]
}

test "the sound stays off after a reload" {
  tab = open_tab("/")
  choose(tab, "Market Day")
  tab.click("Mute")
  tab.reload()
  choose(tab, "Market Day")
  expect tab.is_visible("Unmute")
  tab.press("m")
  expect tab.is_visible("Mute")
}

test "a rating is kept under the day that was walked" {
  set_time_limit(120s)
  tab = start("Goose Fair")
  tab.set_frame_rate(10)
  tab.key_down("right")
  wait(45s)
  rating = "{tab.texts(css(".stars"))[0]} {tab.texts(css(".approval"))[0]}"
  tab.click("All parades")
  expect tab.texts(css(".best")) == ["Play", rating, "Play"]
}

test "starting over during the bow doesn't lose the rating that was just earned" {
  set_time_limit(120s)
  tab = start("Market Day")
  pass_petitions(tab, faultless_market_day)
  wait_for_town_hall(tab, within: 100ms)
  tab.press("r")
  tab.reload()
  expect tab.texts(css(".best")) == ["★★★ 100%", "Play", "Play"]
}

type Exit = restart | poster | reload | hidden_and_reloaded

// Walking evenly leaves every petition undecided, which is worth 40%.
test "a parade is rated once he reaches the town hall, and not before, however it's left" {
  set_time_limit(120s)
  exit = each(Exit.all)
  has_arrived = each(true, false)
  tab = start("Market Day")
  tab.set_frame_rate(10)
  tab.key_down("right")
  wait(33s)
  expect tab.count(css(".stamp")) == 6 and not is_at_town_hall(tab)
  if has_arrived { wait_for_town_hall(tab, within: 100ms) }

  match exit {
    :restart => {
      tab.press("r")
      tab.reload()
    }
    :poster => leave_parade(tab)
    :reload => tab.reload()
    :hidden_and_reloaded => {
      leave_window(tab)
      tab.reload()
    }
  }

  expect tab.texts(css(".best")) == [if has_arrived { "☆☆☆ 40%" } else { "Play" }, "Play", "Play"]
}

test "the rehearsal earns no rating, though it walks past the town hall" {
  tab = open_tab("/")
  tab.set_frame_rate(10)
  wait(15s)
  expect tab.texts(css(".best")) == ["Play", "Play", "Play"]
}

test "ratings that were saved earlier are read back, and damaged ones are passed over" {
  (text, best) = each(
    (`{"best_approval":{"lanterns":81,"gone":3,"market":0}}`, ["☆☆☆ 0%", "Play", "★★☆ 81%"]),
    (
      `{"best_approval":{"market":101,"goose_fair":100,"lanterns":-1}}`,
      ["Play", "★★★ 100%", "Play"],
    ),
    (`{"best_approval":{"lanterns":8`, ["Play", "Play", "Play"]),
  )
  tab = open_poster(records: text)
  expect tab.texts(css(".best")).join(", ") == best.join(", ")
}

test "a saved rating of 999 or -5 counts as none, and the next parade's replaces it" {
  set_time_limit(120s)
  tab = open_poster(records: `{"best_approval":{"market":999,"goose_fair":-5,"lanterns":81}}`)
  expect tab.texts(css(".best")) == ["Play", "Play", "★★☆ 81%"]
  choose(tab, "Market Day")
  play(tab, List.filled(6, Trick.stroll))
  tab.click("All parades")
  expect tab.texts(css(".best")) == ["☆☆☆ 40%", "Play", "★★☆ 81%"]
  tab.reload()
  expect tab.texts(css(".best")) == ["☆☆☆ 40%", "Play", "★★☆ 81%"]
}

test "a saved rating that isn't even an Int doesn't take the other days' with it" {
  damaged = each("99999999999999999999", "1e3", "100.5", "-0.5", "null", `"81"`, "[]")
  tab = open_poster(records: `{"best_approval":{"market":` + damaged + `,"lanterns":81}}`)
  expect tab.texts(css(".best")) == ["Play", "Play", "★★☆ 81%"]
}
