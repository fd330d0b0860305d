import random
import test_tabs { BrowserTab, css, open_tab, wait }
import extra/sortable/dragging { Point }
import ./helpers {
  corner, dealt_lengths, is_near, lengths, middle, move_mouse, neap_dead_end, number, open_device,
  prompt_shown, shift, store_save, stored_save, swipe, tap_at, wait_for_lookout,
}
import ./keys
import ./recorded { save, save_with_waiting }

with test_tabs

// These are in the open water, below Bittern and Curlew.
const bittern_x = 265.0
const curlew_x = 415.0
const water_y = 700.0

fn carry(tab: BrowserTab, cards: Str, x: F64, y: F64) {
  tab.hover(cards)
  tab.pointer_down()
  tab.point_at(css("#harbor"), x, y)
}

fn is_as_dealt(tab: BrowserTab) -> Bool {
  lengths(tab) == dealt_lengths and tab.count(css(".held, .dragged")) == 0
}

test "a run follows the pointer, and joins the rope in whose berth it's dropped" {
  tab = open_tab("/")
  wait(1s)
  carry(tab, "shell 6 + shell 5 on Fulmar", curlew_x, 500.0)
  six = tab.bounding_box(css(`.dragged[data-card="shell 6"]`))
  expect six.x < curlew_x < six.x + six.width and six.y < 500.0 < six.y + six.height
  expect tab.count(css(".dragged")) == 2
  tab.pointer_up()
  expect lengths(tab) == "11 12 18 10 12 0" and tab.count(css(".held")) == 0
  carry(tab, "fish 4 on Dunlin", 600.0, 170.0)
  tab.pointer_up()
  expect tab.is_visible("fish 4 on the coil")
}

test "a card dropped on an end that doesn't match goes back, and says why" {
  tab = open_tab("/")
  carry(tab, "shell 4 on the coil", bittern_x, water_y)
  tab.pointer_up()
  expect prompt_shown(tab) == "The shell 4 doesn't match the star 2 on Bittern."
  expect is_as_dealt(tab) and tab.is_visible("4 moves left this hour")
}

test "a card dropped outside the harbor, or on its own rope, goes back" {
  tab = open_tab("/")
  for x in [1100.0, curlew_x] {
    carry(tab, "shell 1 on Curlew", x, water_y)
    tab.pointer_up()
    expect is_as_dealt(tab)
  }
}

test "Escape calls off a drag" {
  tab = open_tab("/")
  carry(tab, "shell 4 on the coil", curlew_x, water_y)
  tab.press("escape")
  tab.pointer_up()
  expect is_as_dealt(tab)
}

test "a finger can drag, and an interrupted touch moves nothing" {
  tab = open_tab("/")
  tab.finger_down("shell 4 on the coil", 20.0, 20.0)
  tab.finger_move(css("#harbor"), curlew_x, water_y)
  tab.cancel_touch()
  expect is_as_dealt(tab)
  tab.finger_down("shell 4 on the coil", 20.0, 20.0)
  tab.finger_move(css("#harbor"), curlew_x, water_y)
  tab.finger_up()
  expect lengths(tab) == "11 12 11 10 12 11"
  shift(tab, "shell 4 on Curlew", "Dunlin")
  expect lengths(tab) == "11 12 7 14 12 11"
}

test "keys other than Escape wait for a drag to end" {
  tab = open_tab("/")
  carry(tab, "shell 5 on Fulmar", curlew_x, water_y)
  for key in ["h", "d"] { tab.press(key) }
  tab.pointer_up()
  expect lengths(tab) == "11 12 12 10 12 6" and tab.is_visible("Hour 0 of 24")
}

test "a hint stays on show while its card is dragged" {
  tab = open_tab("/")
  tab.click("Hint")
  carry(tab, "shell 4 on the coil", bittern_x, water_y)
  expect tab.texts(css(".destination:not(.faint)")) == ["makes 11"]
}

test "Undo between a press and its drag doesn't add a card to the drag" {
  tab = open_tab("/")
  shift(tab, "shell 5 on Fulmar", "Avocet")
  tab.hover("shell 6 on Fulmar")
  tab.pointer_down()
  tab.press("u")
  tab.point_at(css("#harbor"), curlew_x, water_y)
  tab.pointer_up()
  expect is_as_dealt(tab)
}

test "a card that's lifted by Enter during a drag isn't dropped in place of the dragged run" {
  tab = open_tab("/")
  carry(tab, "shell 6 + shell 5 on Fulmar", curlew_x, water_y)
  for key in ["tab", "enter"] { tab.press(key) }
  tab.pointer_up()
  expect lengths(tab) == dealt_lengths and tab.texts(css(".held")) == ["5"]
}

test "a dragged card stays under the pointer when the page is scrolled" {
  tab = open_device(800, 800, has_touch: false, is_animated: true)
  carry(tab, "shell 5 on Fulmar", 350.0, 300.0)
  before = tab.bounding_box(css(".dragged"))
  tab.scroll_by(css("#harbor"), 0.0, 100.0)
  tab.point_at(css("#harbor"), 350.0, 400.0)
  expect is_near(tab.bounding_box(css(".dragged")).y, before.y)
}

test "a dragged card is drawn where it would land, however the page scrolls before and during" {
  set_time_limit(2m)
  (width, height) = each((620, 620), (800, 800))
  tab = open_device(width, height, has_touch: false)
  tab.scroll_by(css("#harbor"), 0.0, 30.0)
  tab.hover("shell 4 on the coil")
  tab.pointer_down()
  var rng = random.new(width)
  for _ in 0..8 {
    tab.scroll_by(css("#harbor"), 0.0, F64(rng.below(100) - 50))
    (x, y) = (F64(rng.below(600)), F64(200 + rng.below(150)))
    tab.point_at(css("#harbor"), x, y)
    (harbor, card) = (tab.bounding_box(css("#harbor")), tab.bounding_box(css(".dragged")))

    // A held card is nudged 3 pixels right and 7 down.
    expect is_near(card.x + card.width / 2.0, harbor.x + x + 3.0)
    expect is_near(card.y + card.height / 2.0, harbor.y + y + 7.0)
  }
}

// Presses a shortcut or a nearby button, or plays in another tab, or does nothing.
fn interrupt(tab: BrowserTab, edit rng: random.Rng) {
  match rng.below(6) {
    0 | 1 => tab.press(keys.commands[rng.below(keys.commands.size)].keys)
    2 => for key in ["shift+tab", "enter"] { tab.press(key) }
    3 => store_save(tab, save(:neap, "o6F"))
    else => return
  }
}

test "whatever interrupts it, a drag moves just the card that was pressed, or nothing" {
  set_time_limit(3m)
  tab = open_tab("/")
  tab.set_reduced_motion(true)
  var rng = random.new(1)
  var drop_count = 0
  for _ in 0..24 {
    store_save(tab, save(:neap, "F1A"))
    tab.press("escape")
    tab.hover("shell 6 on Fulmar")
    tab.pointer_down()
    interrupt(tab, edit rng)
    tab.point_at(css("#harbor"), curlew_x, water_y)
    interrupt(tab, edit rng)
    var expected = tab.texts(css(".nameplate tspan")).map(number)
    if tab.count(css(".dragged")) > 0 {
      expect tab.texts(css(".dragged")) == ["6"] and tab.count(css(".dragged.suit-shell")) == 1
      expected[2] += 6
      expected[5] -= 6
      drop_count += 1
    }

    tab.pointer_up()
    expect tab.texts(css(".nameplate tspan")).map(number) == expected
  }

  expect 0 < drop_count < 24
}

fn hull(tab: BrowserTab, berth: Int) -> Point { middle(tab.bounding_boxes(css(".hull"))[berth]) }

fn swipe_up_to_quay(tab: BrowserTab, berth: Int) -> F64 {
  from = hull(tab, berth)
  swipe(tab, from, Point { ..from, y: middle(tab.bounding_box(css(".stock"))).y })
}

test "a swipe from a hull up to the quay scrolls, and leaves the cards and the waiting steps" {
  set_time_limit(2m)
  tab = open_device(375, 667)
  expect swipe_up_to_quay(tab, 3) > 100.0
  expect is_as_dealt(tab) and tab.is_visible("4 moves left this hour")
  tab.scroll_by(css("#prompt"), 0.0, -2000.0)
  store_save(tab, save(:neap, neap_dead_end))
  wait_for_lookout()
  tab.tap("Go back to hour 2")
  expect swipe_up_to_quay(tab, 5) > 100.0 and lengths(tab) == "10 10 10 10 12 11"
  tab.tap("Redo")
  wait_for_lookout()
  expect tab.is_visible("Hour 3 is a dead end")
}

test "on a phone, a tap on a hull picks up its end card, and a finger drags from a card" {
  set_time_limit(2m)
  tab = open_device(375, 667)
  tap_at(tab, hull(tab, 2))
  tab.tap("Put on the coil")
  _ = swipe(tab, middle(tab.bounding_box("fish 4 on Dunlin")), hull(tab, 4))
  expect lengths(tab) == "11 12 6 6 16 11" and tab.is_visible("2 moves left this hour")
}

test "a mouse can drag an end card by its boat" {
  tab = open_device(375, 667, has_touch: false)
  (from, to) = (hull(tab, 3), hull(tab, 4))
  move_mouse(tab, from)
  tab.pointer_down()
  move_mouse(tab, to)
  tab.pointer_up()
  expect lengths(tab) == "11 12 7 6 16 11"
}

test "a swipe from any part of any boat takes no step, drops none, and scrolls as open water does" {
  set_time_limit(5m)
  (width, height) = each((320, 568), (390, 844), (667, 375), (1280, 800))
  waiting = save_with_waiting(:neap, "", "o6C -")
  tab = open_device(width, height)
  store_save(tab, waiting)
  wait(100ms)
  harbor = tab.bounding_box(css("#harbor"))
  quay_y = middle(tab.bounding_box(css(".stock"))).y
  water = Point { x: middle(harbor).x, y: harbor.y + harbor.height - 4.0 }
  can_scroll = swipe(tab, water, Point { ..water, y: quay_y }) > 0.0
  expect can_scroll == (width < height)
  tab.scroll_by(css("#harbor"), 0.0, -2000.0)
  for turn, part in tab.bounding_boxes(css(".hull, .cabin, .nameplate")) {
    // Half of these swipes begin while a card is held, and some ends are lit.
    if turn % 2 == 1 { tab.press("c") }
    held = tab.texts(css(".held"))
    for corner_turn, to in [Point { x: middle(part).x, y: quay_y }, hull(tab, (turn / 3 + 2) % 6)] {
      from = corner(part, turn + 3 * corner_turn, inset: 2.0)
      scrolled = swipe(tab, from, to)
      expect (from, stored_save(tab)) == (from, some(waiting))
      expect (from, tab.texts(css(".held"))) == (from, held)
      if to.y == quay_y { expect (from, scrolled > 0.0) == (from, can_scroll) }
      tab.scroll_by(css("#harbor"), 0.0, -2000.0)
    }

    tab.press("escape")
  }
}

test "a finger can drag a held card by any corner, and the page stays still" {
  set_time_limit(2m)
  tab = open_device(375, 667)
  for turn in 0..4 {
    tab.press("3")
    from = corner(tab.bounding_box(css(".held")), turn, inset: 2.0)
    expect swipe(tab, from, middle(tab.bounding_box("shell 4 on the coil"))) == 0.0
    expect (turn, lengths(tab)) == (turn, "11 12 6 10 12 11")
    tab.press("u")
  }
}
