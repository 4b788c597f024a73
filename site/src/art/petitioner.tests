import test_tabs { css, wait }
import ../helpers/opening { start }
import ../rules/proposals

test "every plea fits on a placard" {
  for proposal in proposals.all {
    lines = wording.wrap(proposal.plea, placard_columns)
    expect lines.size <= 3 and lines.all(line => line.char_count() <= placard_columns)
    expect lines.join(" ") == proposal.plea
  }
}

test "a stamp is in view and clear of the plea" with test_tabs {
  set_time_limit(120s)
  tab = start("Market Day")
  tab.set_frame_rate(10)
  tab.key_down("right")
  wait(5500ms)
  for (width, height) in [(390, 800), (1280, 720)] {
    tab.resize(width, height)
    stamp = tab.bounding_box(css(".stamp"))
    expect stamp.y >= tab.bounding_box(css(".stage")).y
    expect not tab.bounding_boxes(css(".placard text")).any(line => line.overlaps(stamp))
  }
}
