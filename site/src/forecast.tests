import test_tabs { css, open_tab, wait }
import ./helpers { is_near, shift }

with test_tabs

test "the water goes to where the dashed line was" {
  tab = open_tab("/")
  shift(tab, "shell 4 on the coil", "Curlew")
  wait(2s)
  fathom = tab.bounding_box(css(`.on-rope[data-card="shell 1"]`)).height
  line = tab.bounding_box(css(".next-drop path"))
  line_y = line.y + line.height
  expect is_near(line_y, tab.bounding_box(css("#water")).y + fathom)
  tab.click("Draw")
  wait(2s)
  expect is_near(line_y, tab.bounding_box(css("#water")).y)
}

test "swings overlap just where boats would collide" {
  tab = open_tab("/")
  shift(tab, "shell 4 on the coil", "Fulmar")
  shift(tab, "shell 3 on Avocet", "Curlew")
  shift(tab, "anchor 1 on the coil", "Avocet")
  wait(2s)

  // The berths are 150 pixels apart, so a fathom of slack reaches 15 to each side.
  swings = tab.bounding_boxes(css(".swing"))
  for berth, slack in [1.0, 4.0, 2.0, 2.0, 4.0, 7.0] {
    expect is_near(swings[berth].width, 30.0 * slack)
  }

  for gap in 0..5 { expect swings[gap].overlaps(swings[gap + 1]) == (gap == 4) }
  expect tab.bounding_boxes(css(".swing.fouled")) == swings[4..]
}
