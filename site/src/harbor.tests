import test_tabs { BoundingBox, css, open_tab, wait }
import ./helpers { encloses, is_near, number, open_device, shift }

with test_tabs

test "a rope is drawn to the tide's scale, so Curlew's seven fathoms just reach the water" {
  tab = open_tab("/")
  wait(2s)
  six = tab.bounding_box(css(`.on-rope[data-card="star 6"]`))
  one = tab.bounding_box(css(`.on-rope[data-card="shell 1"]`))
  expect is_near(six.height, 6.0 * one.height)
  expect is_near(one.x, six.x) and is_near(one.y, six.y + six.height)
  expect is_near(one.y + one.height, tab.bounding_box(css("#water")).y)
}

test "half of the pack is dealt face up" {
  tab = open_tab("/")
  expect tab.count(css(".on-rope")) == 17 and tab.count(css(".on-coil")) == 7
  expect tab.texts(css(".on-coil.loose.suit-shell")) == ["4"]
  expect tab.count(css(`.on-rope[data-card="star 6"] .pip`)) == 6
}

test "each boat shows its rope's length, and the warning names the short one" {
  tab = open_tab("/")
  expect tab.texts(css(".nameplate"))
    == ["Avocet 11", "Bittern 12", "Curlew 7", "Dunlin 10", "Eider 12", "Fulmar 11"]
  expect tab.texts(css(".warned")) == ["Curlew 7"]
  expect tab.texts(css("#warning li")) == ["Curlew will snap 1 short"]
  expect tab.is_visible("Next draw, the water falls to 8 fathoms below the quay.")
  expect tab.texts(css(".next-drop")) == ["8"]
  expect tab.texts(css(".shared"))
    == ["slack 7/10", "slack 4/10", "slack 2/10", "slack 6/10", "slack 7/10"]
}

test "a boat hangs at its rope's end, or floats if the rope is too short" {
  tab = open_tab("/")
  tab.set_reduced_motion(true)
  shift(tab, "fish 6 + fish 6 on Eider", "Dunlin")
  wait(1s)
  fathom = tab.bounding_box(css(`.on-rope[data-card="shell 1"]`)).height
  plates = tab.bounding_boxes(css(".nameplate"))
  for berth, below_curlew in [4.0, 5.0, 0.0, 15.0, 0.0, 4.0] {
    expect is_near(plates[berth].y, plates[2].y + below_curlew * fathom)
  }

  expect plates[3].y + plates[3].height <= 800.0
}

test "the coil is spread out from its top card to its bottom one" {
  tab = open_tab("/")
  wait(1s)
  names: List<Text> = ["shell 4", "anchor 1", "star 6", "shell 1", "star 4"]
  lefts = names.map(name => tab.bounding_box(css(".on-coil[data-card='{name}']")).x)
  for at in 1..lefts.size { expect lefts[at - 1] < lefts[at] }
}

test "the bright cards are those that can be lifted" {
  tab = open_tab("/")
  expect tab.texts(css(".on-rope.loose")).sorted().join("") == "12345666"
}

test "the coil's top card shows all of its suit in a window 900 pixels wide" {
  tab = open_device(900, 600, has_touch: false, is_animated: true)
  card = tab.bounding_box(css(".on-coil.loose"))
  expect encloses(card, tab.bounding_box(css(".on-coil.loose .pip")))
}

test "every suit mark is inside its card, on both sides of each change of layout" {
  set_time_limit(2m)
  tab = open_device(320, 600, has_touch: false)
  for width in [320, 480, 639, 640, 859, 860, 979, 980, 1920] {
    tab.resize(width, 600)
    wait(100ms)
    values = tab.texts(css(".on-rope")).map(number)
    var owners = List<BoundingBox>()
    for at, card in tab.bounding_boxes(css(".on-rope")) { owners.grow_by(values[at], card) }
    owners.append(tab.bounding_boxes(css(".on-coil")))
    pips = tab.bounding_boxes(css(".on-rope .pip")) + tab.bounding_boxes(css(".on-coil .pip"))
    for at, card in owners { expect (width, encloses(card, pips[at])) == (width, true) }
  }
}
