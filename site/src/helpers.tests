// Page tests start from the first deal of the neap tides, whose piles are these.
//
//     Avocet   shell 3, fish 2, star 2, star 1, shell 3
//     Bittern  anchor 2, star 5, fish 3, star 2
//     Curlew   star 6, shell 1
//     Dunlin   anchor 6, fish 4
//     Eider    fish 6, fish 6
//     Fulmar   shell 6, shell 5
//     coil     star 4, anchor 3, shell 1, star 6, anchor 3, anchor 1, shell 4
//
// The first cards to be drawn are a shell 4, an anchor 5 and a fish 5.
import json
import test_tabs { BoundingBox, BrowserTab, css, open_blank_tab, wait }
import extra/sortable/dragging { Point }
import ./recorded { recording }
import ./tides { Tides }
import ./voyage { Voyage }

pub const boat_names: List<Text> = ["Avocet", "Bittern", "Curlew", "Dunlin", "Eider", "Fulmar"]
pub const dealt_lengths = "11 12 7 10 12 11"

// Opens the page in a window of this size, and lets it settle. A touch screen gets taller buttons
// than a mouse does. Unless it's animated, cards land at once, which makes a test quicker.
pub fn open_device(
  width: Int,
  height: Int,
  has_touch: Bool = true,
  is_animated: Bool = false,
) -> BrowserTab {
  tab = open_blank_tab()
  if has_touch { tab.add_touch_screen() }
  if not is_animated {
    tab.set_reduced_motion(true)
    tab.set_frame_rate(10)
  }

  tab.resize(width, height)
  tab.visit("/")
  wait(if is_animated { 1s } else { 100ms })
  tab
}

pub fn number(text: Str) -> Int { text.to_int() else panic("that isn't a number") }

pub fn lengths(tab: BrowserTab) -> Text { tab.texts(css(".nameplate tspan")).join(" ") }

pub fn warnings(tab: BrowserTab) -> List<Text> { tab.texts(css("#warning li")) }

pub fn counts(tab: BrowserTab) -> Text { tab.texts(css("#tide-table .count")).join(" ") }

pub fn hour_button(ahead: Int) -> Text { css("#tide-table li:nth-child({ahead + 1}) button") }

pub fn chosen(tab: BrowserTab) -> Text {
  tab.texts(css("#tide-table [aria-pressed=true] small")).join(" ")
}

pub fn outlook(tab: BrowserTab) -> List<Text> { tab.texts(css("#outlook h2, #outlook li")) }

// A test's worker takes 10 ms, and the way back is only sought once a dead end has been found.
pub fn wait_for_lookout() { wait(50ms) }

pub fn dead_end_shown(tab: BrowserTab) -> Text { tab.texts(css("#dead-end h2")).join("") }

pub fn go_back_offer(tab: BrowserTab) -> Text {
  wait_for_lookout()
  tab.texts(css(".go-back")).join("")
}

pub const pilot_agrees = "The pilot sees no way to clear this warning. This hour is a dead end."

// These end in dead ends, in hour 3 of the first neap deal and in hour 2 of the first spring one.
pub const neap_dead_end = "A4C - B3A - -"
pub const spring_dead_end = "B2C - C0A A3C -"

// Six boats can't have more than eight hazards, which these steps bring about in hour 3.
pub const eight_hazards = "o6C - o6D - - A4D B3A D1C F0E"

pub fn before_last_draw(steps: Str) -> Text {
  steps.trim().strip_suffix("-") else panic("those steps don't end with a draw")
}

// The steps of a level's recorded win, with its last draw still to make.
pub fn nearly_won(level: Tides) -> Text { before_last_draw(recording(level).steps) }

// Saves a game as another tab would. A tab that doesn't hear of it has fallen behind.
pub fn store_save(tab: BrowserTab, saved: Str?, is_heard: Bool = true) {
  tab.store(:local, "voyage", saved, is_heard: is_heard)
}

pub fn stored_save(tab: BrowserTab) -> Text? { tab.stored(:local, "voyage") }

pub fn saved_game(tab: BrowserTab) -> Voyage {
  json.decode<Voyage>(stored_save(tab) else panic("no game has been saved"))
}

pub fn prompt_shown(tab: BrowserTab) -> Text { tab.texts(css("#prompt")).join("") }

pub fn is_near(a: F64, b: F64) -> Bool { (a - b).abs() < 1.0 }

pub fn encloses(outer: BoundingBox, inner: BoundingBox) -> Bool {
  outer.x <= inner.x < inner.x + inner.width <= outer.x + outer.width
    and outer.y <= inner.y < inner.y + inner.height <= outer.y + outer.height
}

pub fn window_box(width: Int, height: Int) -> BoundingBox {
  BoundingBox { x: 0.0, y: 0.0, width: F64(width), height: F64(height) }
}

// The selector has to match something, and each match has to be wholly inside the window.
pub fn check_in_view(tab: BrowserTab, width: Int, height: Int, selector: Str) {
  outside =
    tab.bounding_boxes(css(selector)).filter(it => not encloses(window_box(width, height), it))
  expect (width, height, selector, outside) == (width, height, selector, [])
}

// Gives the matches of one selector that overlap any match of another.
pub fn overlapping(tab: BrowserTab, selector: Str, other: Str) -> List<BoundingBox> {
  others = tab.bounding_boxes(css(other))
  tab.bounding_boxes(css(selector)).filter(place => others.any(it => it.overlaps(place)))
}

pub fn shift(tab: BrowserTab, cards: Str, to: Str) {
  tab.click(cards)
  tab.click("Put on {to}")
}

// Takes every hint until this hour begins.
pub fn follow_hints(tab: BrowserTab, hour: Int) {
  while not tab.is_visible("Hour {hour} of 24") {
    tab.press("h")
    if prompt_shown(tab) == "The pilot would draw now." {
      tab.press("d")
    } else {
      tab.click(css(".destination:not(.faint)"))
    }
  }
}

// The gestures below take points in the window, as a bounding box gives them, however the page has
// been scrolled.
fn on_page(tab: BrowserTab, point: Point) -> Point {
  page = tab.bounding_box(css("main"))
  Point { x: point.x - page.x, y: point.y - page.y }
}

pub fn move_mouse(tab: BrowserTab, point: Point) {
  at = on_page(tab, point)
  tab.point_at(css("main"), at.x, at.y)
}

pub fn click_at(tab: BrowserTab, point: Point) {
  move_mouse(tab, point)
  tab.pointer_down()
  tab.pointer_up()
}

pub fn drag_to(tab: BrowserTab, cards: Str, point: Point) {
  tab.hover(cards)
  tab.pointer_down()
  move_mouse(tab, point)
  tab.pointer_up()
}

pub fn tap_at(tab: BrowserTab, point: Point) {
  at = on_page(tab, point)
  tab.finger_down(css("main"), at.x, at.y)
  tab.finger_up()
}

// Gives how far that scrolled the page.
pub fn swipe(tab: BrowserTab, from: Point, to: Point) -> F64 {
  (start, end) = (on_page(tab, from), on_page(tab, to))
  tab.finger_down(css("main"), start.x, start.y)
  tab.finger_move(css("main"), end.x, end.y)
  tab.finger_up()
  on_page(tab, from).y - start.y
}

// Four numbers in a row give a point just inside each corner.
pub fn corner(box: BoundingBox, turn: Int, inset: F64 = 1.0) -> Point {
  Point {
    x: box.x + if turn % 2 == 0 { inset } else { box.width - inset },
    y: box.y + if turn % 4 < 2 { inset } else { box.height - inset },
  }
}

pub fn middle(box: BoundingBox) -> Point {
  Point { x: box.x + box.width / 2.0, y: box.y + box.height / 2.0 }
}
