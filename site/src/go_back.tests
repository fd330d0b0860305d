import random
import test_tabs { BoundingBox, BrowserTab, css, open_tab, wait }
import extra/sortable/dragging { Point }
import ./helpers {
  corner, dead_end_shown, eight_hazards, follow_hints, go_back_offer, lengths, middle,
  neap_dead_end, open_device, prompt_shown, saved_game, shift, spring_dead_end, store_save, tap_at,
  wait_for_lookout,
}
import ./recorded { save }

with test_tabs

test "Go back is offered through a dead end and its loss, and the hints win from where it lands" {
  set_time_limit(3m)
  tab = open_tab("/")
  store_save(tab, save(:neap, neap_dead_end))
  expect go_back_offer(tab) == "Go back to hour 2"
  shift(tab, "fish 5 on the coil", "Bittern")
  expect tab.is_enabled("Go back to hour 2")
  for button in ["Draw anyway", "Go back to hour 2"] { tab.click(button) }
  expect tab.is_visible("Hour 2 of 24") and tab.is_visible("4 moves left this hour")
  expect lengths(tab) == "10 10 10 10 12 11" and go_back_offer(tab) == ""
  expect prompt_shown(tab) == "You're back at the start of hour 2. The game can be won from here."
  follow_hints(tab, 24)
  expect tab.is_visible("The fleet is safe") and go_back_offer(tab) == ""
}

test "Go back from a loss in the second tide undoes just its draw, which Redo brings back" {
  set_time_limit(3m)
  tab = open_tab("/")
  follow_hints(tab, 14)
  expect lengths(tab) == "14 10 13 14 12 11"
  tab.click("Draw anyway")
  expect tab.is_visible("Trouble in hour 15") and tab.is_visible("Bittern's rope snapped.")
  wait_for_lookout()
  tab.click("Go back to hour 14")
  expect tab.is_visible("Hour 14 of 24") and tab.is_visible("4 moves left this hour")
  expect lengths(tab) == "14 10 13 14 12 11"
  tab.click("Redo")
  expect tab.is_visible("Trouble in hour 15") and tab.is_disabled("Redo")
}

test "Go back passes an hour that hints don't win from, and its steps wait through a reload" {
  set_time_limit(2m)
  tab = open_tab("/")
  store_save(tab, save(:spring, ""))
  for key in "2 3 d 3 3 3 1 1 1 1 1 3".words() { tab.press(key) }
  expect go_back_offer(tab) == "" and dead_end_shown(tab) == ""
  tab.press("d")
  expect go_back_offer(tab) == "Go back to hour 0" and lengths(tab) == "9 9 9 9 11 10"
  expect dead_end_shown(tab) == "Hour 2 is a dead end"
  tab.click("Go back to hour 0")
  tab.reload()
  expect lengths(tab) == "11 10 6 9 11 10" and tab.is_disabled("Undo")
  tab.click("New game")
  expect tab.is_visible("Dealing ends the game that you're playing.")
  tab.click("Cancel")
  for _ in 0..5 { tab.click("Redo") }
  wait_for_lookout()
  expect dead_end_shown(tab) == "Hour 2 is a dead end" and tab.is_disabled("Redo")
}

test "after Go back, the old course can be taken up by hand, or left" {
  set_time_limit(2m)
  tab = open_tab("/")
  store_save(tab, save(:spring, spring_dead_end))
  wait_for_lookout()
  tab.click("Go back to hour 0")
  shift(tab, "fish 1 on Bittern", "Curlew")
  for key in ["4", "5"] { tab.press(key) }
  expect prompt_shown(tab) == "The anchor 5 doesn't match the fish 1 on Eider."
  for _ in 0..4 { tab.click("Redo") }
  wait_for_lookout()
  expect dead_end_shown(tab) == "Hour 2 is a dead end"
  for button in ["Go back to hour 0", "Redo", "Redo"] { tab.click(button) }
  shift(tab, "shell 2 on the coil", "Avocet")
  expect lengths(tab) == "13 9 7 9 11 10" and tab.is_disabled("Redo")
}

test "Go back keeps the steps that were already waiting, behind its own" {
  tab = open_tab("/")
  store_save(tab, save(:spring, "{spring_dead_end} -"))
  wait_for_lookout()
  for button in ["Take back the draw", "Go back to hour 0"] { tab.click(button) }
  for _ in 0..6 { tab.click("Redo") }
  expect tab.is_visible("Trouble in hour 3")
}

test "a save with a seed that hints can't win is promised no way back" {
  set_time_limit(2m)
  tab = open_tab("/")
  store_save(tab, save(:neap, "-").replace(`"seed":1`, `"seed":5`))
  expect go_back_offer(tab) == "" and tab.is_visible("Trouble in hour 1")
}

const spring_loss = "{spring_dead_end} -"

fn tap_twice(tab: BrowserTab, button: Str, turn: Int, pause: Duration) {
  wait_for_lookout()
  point = corner(tab.bounding_box(button), turn, inset: 4.0)
  for _ in 0..2 {
    tap_at(tab, point)
    wait(pause)
  }
}

test "a late second tap on Go back leaves all six steps waiting" {
  set_time_limit(3m)
  (width, height) = each((390, 844), (360, 780), (412, 915))
  tab = open_device(width, height)
  store_save(tab, save(:spring, spring_loss))
  for turn, pause in [1s, 5s, 5s, 1s] {
    tap_twice(tab, "Go back to hour 0", turn, pause)
    expect tab.texts(css("#hour")) == ["Hour 0 of 24"] and lengths(tab) == "11 10 6 9 11 10"
    expect tab.is_visible("3 moves left this hour")
    for _ in 0..6 { tab.click("Redo") }
    expect tab.is_visible("Trouble in hour 3")
  }
}

test "after Go back the stock draws at once, and a second tap on Take back the draw doesn't" {
  set_time_limit(2m)
  tab = open_device(390, 844)
  store_save(tab, save(:spring, spring_loss))
  wait_for_lookout()
  tab.tap("Go back to hour 0")
  for turn in 0..4 {
    tab.tap("Draw from the stock of 24")
    expect tab.is_visible("Trouble in hour 1") and tab.is_visible("Curlew's rope snapped.")
    tap_twice(tab, "Take back the draw", turn, 1s)
    expect tab.is_disabled("Undo")
    expect tab.texts(css("#hour")) == ["Hour 0 of 24"] and tab.is_enabled("Redo")
  }
}

// A browser gives a tap that lands on nothing to any button that's this near.
const fingertip = 16.0

fn is_in_reach(spot: BoundingBox, control: BoundingBox) -> Bool {
  control.overlaps(BoundingBox {
    x: spot.x - fingertip,
    y: spot.y - fingertip,
    width: spot.width + 2.0 * fingertip,
    height: spot.height + 2.0 * fingertip,
  })
}

fn nearest(spot: BoundingBox, to: Point) -> Point {
  (low, high) = (corner(spot, 0), corner(spot, 3))
  Point { x: to.x.clamp(low.x, high.x), y: to.y.clamp(low.y, high.y) }
}

// Presses a button, and then presses where it was, as near as can be to each control that has come
// within reach. Those are read off the page, so that one which is added later is tried too.
fn check_second_presses(tab: BrowserTab, button: Str, place: Str) {
  tab.focus(button)
  spot = tab.bounding_box(button)
  tab.click(button)
  wait(1s)
  before = saved_game(tab)
  for control in tab.bounding_boxes(css("main button:enabled:not([id^=card-]), .face.loose")) {
    if not is_in_reach(spot, control) { continue }
    tap_at(tab, nearest(spot, middle(control)))
    after = saved_game(tab)
    is_spared = after.steps.size <= before.steps.size
      and after.steps + after.waiting == before.steps + before.waiting
    expect (place, button, is_spared) == (place, button, true)
    tab.press("escape")
    wait(1s)
  }
}

// These moves leave the dead end with eight hazards. Go back clears them, which shortens the page.
const crowded_dead_end = "{neap_dead_end} F0C A2F E0D C2B"

test "wherever Go back or Take back the draw was, a second press takes no step and drops none" {
  set_time_limit(5m)
  (button, steps) = each(
    (css(".go-back"), "-"),
    (css(".go-back"), "{eight_hazards} -"),
    (css(".go-back"), neap_dead_end),
    (css(".go-back"), crowded_dead_end),
    ("Take back the draw", "-"),
    ("Take back the draw", "{neap_dead_end} -"),
  )
  has_touch = each(true, false)
  tab = open_device(375, 667, has_touch)
  var rng = random.new(steps.size + Int(has_touch))
  sizes = [(320, 568), (375, 667), (390, 844), (640, 800), (740, 900), (568, 320), (860, 560)]
    + List.filled_by(3, _ => (320 + rng.below(900), 320 + rng.below(700)))
  for (width, height) in sizes {
    tab.resize(width, height)
    for scrolled in [-2000.0, 2000.0] {
      store_save(tab, save(:neap, steps))
      wait(100ms)
      tab.scroll_by(css("#prompt"), 0.0, scrolled)
      check_second_presses(tab, button, "{width} by {height}, scrolled by {scrolled}")
    }
  }
}
