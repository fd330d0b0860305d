import test_tabs { css, open_tab, wait }
import ./helpers { is_near }

with test_tabs

test "a rope is drawn to the tide's scale, so Curlew's seven fathoms just reach the water" {
  tab = open_tab("/")
  wait(2s)
  six = tab.bounding_box(css(`.on-rope[data-card="star 6"]`))
  one = tab.bounding_box(css(`.on-rope[data-card="shell 1"]`))
  expect is_near(six.height, 6.0 * one.height)
  expect is_near(one.x, six.x) and is_near(one.y, six.y + six.height)
  expect is_near(one.y + one.height, tab.bounding_box(css("#water")).y)
}

test "half of the pack is dealt face up" {
  tab = open_tab("/")
  expect tab.count(css(".on-rope")) == 17 and tab.count(css(".on-coil")) == 7
  expect tab.texts(css(".on-coil.loose.suit-shell")) == ["4"]
  expect tab.count(css(`.on-rope[data-card="star 6"] .pip`)) == 6
}

test "each boat shows its rope's length, and the warning names the short one" {
  tab = open_tab("/")
  expect tab.texts(css(".nameplate"))
    == ["Avocet 11", "Bittern 12", "Curlew 7", "Dunlin 10", "Eider 12", "Fulmar 11"]
  expect tab.texts(css(".warned")) == ["Curlew 7"]
  expect tab.texts(css("#warning li")) == ["Curlew will snap 1 short"]
  expect tab.is_visible("Next draw, the water falls to 8 fathoms below the quay.")
  expect tab.texts(css(".next-drop")) == ["8"]
  expect tab.texts(css(".shared"))
    == ["slack 7/10", "slack 4/10", "slack 2/10", "slack 6/10", "slack 7/10"]
}
