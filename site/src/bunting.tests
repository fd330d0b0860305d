import test_tabs { css, open_tab }
import ./helpers { follow_hints, prompt_shown }

with test_tabs

test "flags hang along the quay for a win, until Undo takes them down" {
  set_time_limit(3m)
  tab = open_tab("/")
  follow_hints(tab, 24)
  expect prompt_shown(tab) == "It's slack water, and every rope has held."
  harbor = tab.bounding_box(css("#harbor"))
  flags = tab.bounding_boxes(css(".flag"))
  quay_y = tab.bounding_boxes(css(".bollard"))[0].y
  expect flags.all(flag => harbor.y < flag.y < quay_y)
  expect flags[0].x < harbor.x + 25.0 and flags.any(flag => flag.x > harbor.x + harbor.width - 25.0)
  tab.click("Undo")
  expect tab.count(css(".flag")) == 0
}

test "a lost game has no flags" {
  tab = open_tab("/")
  tab.click("Draw anyway")
  expect tab.is_visible("Trouble in hour 1") and tab.count(css(".flag")) == 0
}
