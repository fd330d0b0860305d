import random
import test_tabs { BoundingBox, BrowserTab, css, wait }
import extra/sortable/dragging { Point }
import ./helpers {
  corner, eight_hazards, lengths, middle, neap_dead_end, open_device, saved_game, spring_dead_end,
  store_save, tap_at, wait_for_lookout,
}
import ./recorded { save }

with test_tabs

const spring_loss = "{spring_dead_end} -"

fn tap_twice(tab: BrowserTab, button: Str, turn: Int, pause: Duration) {
  wait_for_lookout()
  point = corner(tab.bounding_box(button), turn, inset: 4.0)
  for _ in 0..2 {
    tap_at(tab, point)
    wait(pause)
  }
}

test "a late second tap on Go back leaves all six steps waiting" {
  set_time_limit(3m)
  (width, height) = each((390, 844), (360, 780), (412, 915))
  tab = open_device(width, height)
  store_save(tab, save(:spring, spring_loss))
  for turn, pause in [1s, 5s, 5s, 1s] {
    tap_twice(tab, "Go back to hour 0", turn, pause)
    expect tab.texts(css("#hour")) == ["Hour 0 of 24"] and lengths(tab) == "11 10 6 9 11 10"
    expect tab.is_visible("3 moves left this hour")
    for _ in 0..6 { tab.click("Redo") }
    expect tab.is_visible("Trouble in hour 3")
  }
}

test "after Go back the stock draws at once, and a second tap on Take back the draw doesn't" {
  set_time_limit(2m)
  tab = open_device(390, 844)
  store_save(tab, save(:spring, spring_loss))
  wait_for_lookout()
  tab.tap("Go back to hour 0")
  for turn in 0..4 {
    tab.tap("Draw from the stock of 24")
    expect tab.is_visible("Trouble in hour 1") and tab.is_visible("Curlew's rope snapped.")
    tap_twice(tab, "Take back the draw", turn, 1s)
    expect tab.is_disabled("Undo")
    expect tab.texts(css("#hour")) == ["Hour 0 of 24"] and tab.is_enabled("Redo")
  }
}

// A browser gives a tap that lands on nothing to any button that's this near.
const fingertip = 16.0

fn is_in_reach(spot: BoundingBox, control: BoundingBox) -> Bool {
  control.overlaps(BoundingBox {
    x: spot.x - fingertip,
    y: spot.y - fingertip,
    width: spot.width + 2.0 * fingertip,
    height: spot.height + 2.0 * fingertip,
  })
}

fn nearest(spot: BoundingBox, to: Point) -> Point {
  (low, high) = (corner(spot, 0), corner(spot, 3))
  Point { x: to.x.clamp(low.x, high.x), y: to.y.clamp(low.y, high.y) }
}

// Presses a button, and then presses where it was, as near as can be to each control that has come
// within reach. Those are read off the page, so that one which is added later is tried too.
fn check_second_presses(tab: BrowserTab, button: Str, place: Str) {
  tab.focus(button)
  spot = tab.bounding_box(button)
  tab.click(button)
  wait(1s)
  before = saved_game(tab)
  for control in tab.bounding_boxes(css("main button:enabled:not([id^=card-]), .face.loose")) {
    if not is_in_reach(spot, control) { continue }
    tap_at(tab, nearest(spot, middle(control)))
    after = saved_game(tab)
    is_spared = after.steps.size <= before.steps.size
      and after.steps + after.waiting == before.steps + before.waiting
    expect (place, button, is_spared) == (place, button, true)
    tab.press("escape")
    wait(1s)
  }
}

// These moves leave the dead end with eight hazards. Go back clears them, which shortens the page.
const crowded_dead_end = "{neap_dead_end} F0C A2F E0D C2B"

test "wherever Go back or Take back the draw was, a second press takes no step and drops none" {
  set_time_limit(5m)
  (button, steps) = each(
    (css(".go-back"), "-"),
    (css(".go-back"), "{eight_hazards} -"),
    (css(".go-back"), neap_dead_end),
    (css(".go-back"), crowded_dead_end),
    ("Take back the draw", "-"),
    ("Take back the draw", "{neap_dead_end} -"),
  )
  has_touch = each(true, false)
  tab = open_device(375, 667, has_touch)
  var rng = random.new(steps.size + Int(has_touch))
  sizes = [(320, 568), (375, 667), (390, 844), (640, 800), (740, 900), (568, 320), (860, 560)]
    + List.filled_by(3, _ => (320 + rng.below(900), 320 + rng.below(700)))
  for (width, height) in sizes {
    tab.resize(width, height)
    for scrolled in [-2000.0, 2000.0] {
      store_save(tab, save(:neap, steps))
      wait(100ms)
      tab.scroll_by(css("#prompt"), 0.0, scrolled)
      check_second_presses(tab, button, "{width} by {height}, scrolled by {scrolled}")
    }
  }
}
