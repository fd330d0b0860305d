import random
import test_tabs { BrowserTab, css, open_tab, wait }
import extra/sortable/dragging { Point }
import ./helpers {
  boat_names, check_in_view, chosen, counts, eight_hazards, hour_button, lengths, middle,
  neap_dead_end, nearly_won, number, open_device, overlapping, prompt_shown, shift, store_save,
  tap_at, warnings, window_box,
}
import ./recorded { recording, save }

with test_tabs

test "README.md's first hour plays as it says" {
  tab = open_tab("/")
  expect tab.is_visible("Neap tides, deal 1") and warnings(tab) == ["Curlew will snap 1 short"]
  expect tab.is_visible("Next draw, the water falls to 8 fathoms below the quay.")
  expect lengths(tab) == "11 12 7 10 12 11"
  shift(tab, "shell 4 on the coil", "Curlew")
  expect lengths(tab) == "11 12 11 10 12 11" and tab.is_visible("No harbor warning")
  expect tab.is_visible("3 moves left this hour")
  tab.click("Draw")
  expect tab.is_visible("Hour 1 of 24") and tab.is_visible("4 moves left this hour")
}

const neap_day = "7 8 9 10 11 11 11 10 9 8 7 7 7 8 9 11 12 13 13 12 11 9 8 7 7"

// Adds up the numbers on the cards that are drawn below each bollard.
fn lengths_of_columns(tab: BrowserTab) -> List<Int> {
  values = tab.texts(css(".on-rope")).map(number)
  places = tab.bounding_boxes(css(".on-rope"))
  tab.bounding_boxes(css(".bollard")).map(bollard => {
    var total = 0
    for at, place in places {
      if place.x < bollard.x < place.x + place.width { total += values[at] }
    }

    total
  })
}

// Works out the warning from the cards on the screen, as a player would, and compares the page's.
fn check_screen(tab: BrowserTab, hour: Int) {
  next_drop = number(neap_day.split(' ').list()[hour + 1])
  ropes = lengths_of_columns(tab)
  slack = ropes.map(length => max(length - next_drop, 0))
  plates = tab.texts(css(".nameplate"))
  warned = tab.texts(css(".warned"))
  notice = tab.texts(css("#warning")).join("")
  for berth, name in boat_names {
    hits_left = berth > 0 and slack[berth - 1] + slack[berth] > 10
    hits_right = berth < 5 and slack[berth] + slack[berth + 1] > 10
    is_in_danger = ropes[berth] < next_drop or hits_left or hits_right
    expect plates[berth] == "{name} {ropes[berth]}"
    expect notice.contains(name) == is_in_danger and warned.has(plates[berth]) == is_in_danger
  }

  expect tab.count(css(".face")) == 24 + hour and tab.texts(css(".stock")) == ["{24 - hour}"]
}

test "taking every hint wins, and the page keeps the rules at every hour" {
  set_time_limit(3m)
  tab = open_tab("/")
  tab.set_reduced_motion(true)
  var move_count = 0
  for hour in 0..24 {
    loop {
      check_screen(tab, hour)
      tab.click("Hint")
      if prompt_shown(tab) == "The pilot would draw now." { break }
      tab.click(css(".destination:not(.faint)"))
      move_count += 1
    }

    expect tab.count(css(".moon")) == Int(12 <= hour < 22)
    tab.click("Draw")
  }

  expect tab.is_visible("You brought six boats through two tides in {move_count} moves.")
  expect tab.texts(css("#tide-table li")) == ["now 7"] and tab.is_disabled("Draw")

  // Winning again by Undo isn't a second win.
  for button in ["Undo", "Draw"] { tab.click(button) }
  tab.reload()
  tab.click("Play another")
  expect tab.texts(css(".record"))
    == ["1 won, best {move_count} moves", "Not won yet", "Not won yet"]
}

test "clicking and typing at random breaks nothing" {
  set_time_limit(2m)
  tab = open_tab("/")
  tab.run_random_steps(120)
}

const needed_for_play = ".stock, .face, .hull, .nameplate, #moves-left, .buttons button"

// A step would scroll to its target, so this also checks that none has had to.
fn check_play_in_view(tab: BrowserTab, width: Int, height: Int) {
  check_in_view(tab, width, height, "#deal, #prompt, {needed_for_play}")
  expect not tab.overflows_horizontally(
    css("html, aside, #hours, .hour, .go-back, .buttons button")
  )
}

test "on a phone, the whole fleet and the Draw button are in view, and a boat lifts its end card" {
  tab = open_device(360, 700, has_touch: false, is_animated: true)
  expect not tab.overflows_horizontally(css("html"))
  for place in tab.bounding_boxes(css(".face, .nameplate, .draw")) {
    expect place.x + place.width <= 360.0 and place.y + place.height <= 700.0
  }

  hull = tab.bounding_boxes(css(".hull"))[2]
  tap_at(tab, Point { ..middle(hull), y: hull.y + hull.height })
  tab.tap("Put on Fulmar")
  expect tab.is_visible("shell 1 on Fulmar")
  for button in ["New game", "Deal"] { tab.tap(button) }
  wait(1s)
  expect tab.bounding_box(css(".stock")).y >= 0.0
}

// Tells the layouts apart by where the office is, and by whether the title shows.
fn layout_shown(tab: BrowserTab) -> Text {
  if tab.bounding_box(css("#office")).x == 0.0 { return "upright" }
  if tab.is_visible(css("h1")) { "desk" } else { "sideways" }
}

test "each window gets the layout that layouts.css names, and a sky if its harbor is high enough" {
  set_time_limit(2m)
  tab = open_device(1280, 800)
  for (width, height, layout, has_sky) in [
    (860, 560, "desk", true),
    (860, 1200, "desk", true),
    (860, 559, "sideways", true),
    (859, 858, "sideways", true),
    (520, 480, "sideways", true),
    (520, 479, "sideways", false),
    (859, 859, "upright", true),
    (640, 640, "upright", true),
    (639, 750, "upright", true),
    (639, 749, "upright", false),
    (519, 320, "upright", false),
  ] {
    tab.resize(width, height)
    wait(200ms)
    shown = (layout_shown(tab), tab.count(css(".gulls")) > 0)
    expect (width, height, shown) == (width, height, (layout, has_sky))
  }
}

test "at 375 by 667, looking ahead, a move and a draw need no scrolling" {
  set_time_limit(2m)
  tab = open_device(375, 667, has_touch: false)
  for (target, ahead) in [
    (hour_button(4), "+4"),
    ("shell 4 on the coil", "+4"),
    ("Put on Curlew", "+4"),
    ("Draw", "+1"),
  ] {
    tab.tap(target)
    check_play_in_view(tab, 375, 667)
    check_in_view(tab, 375, 667, ".hour, .count, .notices :is(h2, strong)")
    expect chosen(tab) == ahead
  }

  expect counts(tab) == "0 0 1 1 1 0"
}

test "at 375 by 667, the hour is in view with all that play needs, and with Go back" {
  set_time_limit(2m)
  tab = open_device(375, 667, has_touch: false)
  for (targets, hour) in [
    ("shell 3 on Avocet, Put on Curlew", 0),
    ("Draw", 1),
    ("star 2 on Bittern, Put on Avocet, Draw", 2),
    ("Draw", 3),
  ] {
    for target in targets.split_text(", ") { tab.tap(target) }
    wait(100ms)
    expect tab.is_visible(css("#hour")) and tab.texts(css("#hour")) == ["Hour {hour} of 24"]
    check_play_in_view(tab, 375, 667)
    check_in_view(tab, 375, 667, "#hour, .hour, #dead-end, .go-back")
  }

  expect tab.is_enabled("Go back to hour 2")
}

test "on any upright phone, the hour shares one line with the moves, to the end of a game" {
  set_time_limit(2m)
  (steps, hour) = each((nearly_won(:neap), 23), (recording(:neap).steps, 24), ("-", 1))
  tab = open_device(320, 568, has_touch: false)
  store_save(tab, save(:neap, steps))
  for (width, height) in [(320, 568), (375, 667), (390, 750), (768, 1024)] {
    tab.resize(width, height)
    wait(100ms)
    expect tab.is_visible(css("#hour")) and tab.texts(css("#hour")) == ["Hour {hour} of 24"]
    check_play_in_view(tab, width, height)
    check_in_view(tab, width, height, "#hour")
    expect (width, tab.bounding_box(css("#moves-left")).height < 24.0) == (width, true)
  }
}

test "on an upright phone, a dead end and Go back need no scrolling, nor does the placard's" {
  set_time_limit(4m)
  steps: Text = each(neap_dead_end, "{neap_dead_end} -", "{eight_hazards} -")
  tab = open_device(375, 667, has_touch: false)
  store_save(tab, save(:neap, steps))
  for (width, height) in [(375, 667), (390, 750)] {
    tab.resize(width, height)
    wait(100ms)
    expect tab.is_enabled(css(".go-back"))
    check_play_in_view(tab, width, height)
    check_in_view(tab, width, height, "#dead-end, .go-back")
  }
}

// With the controls beside the harbor, the page has nothing to scroll, and no notice lies over
// play.
fn check_side_by_side(tab: BrowserTab, width: Int, height: Int) {
  check_play_in_view(tab, width, height)
  expect tab.bounding_box(css("html")) == window_box(width, height)
  covered = overlapping(tab, needed_for_play, "#warning, #dead-end, #outcome")
  expect (width, height, covered) == (width, height, [])
}

const sideways_sizes: List<(Int, Int)> = [
  // These are phones and small tablets, with and without the browser's bars.
  (667, 375), (740, 300), (800, 380), (800, 600), (853, 480), (853, 533), (860, 412), (956, 440),
  (1005, 330), (1005, 412), (1096, 411),

  // These are at the limits, and on both sides of each change in the layout or the harbor's
  // drawing.
  (568, 320), (568, 567), (639, 479), (640, 480), (859, 559), (859, 858), (860, 559), (860, 560),
  (860, 859), (939, 480), (979, 560), (980, 719), (980, 720), (2560, 320), (2560, 1440),
]

// These moves make Avocet's rope 42 fathoms long.
const long_rope = "F0A o6A D1A E0A"

test "any window that's wider than it's high shows all that play needs, from 568 by 320 up" {
  set_time_limit(5m)
  (steps, offers_go_back): (Text, Bool) = each(
    ("", false),
    (long_rope, false),
    (eight_hazards, false),
    ("{eight_hazards} -", true),
    (neap_dead_end, true),
    ("{neap_dead_end} -", true),
    (recording(:neap).steps, false),
  )
  has_touch = each(true, false)
  tab = open_device(1005, 412, has_touch)
  store_save(tab, save(:neap, steps))
  var rng = random.new(steps.size + Int(has_touch))
  drawn = List.filled_by(15, _ => {
    width = 568 + rng.below(900)
    (width, 320 + rng.below(min(width - 320, 500)))
  })

  for (width, height) in sideways_sizes + drawn {
    tab.resize(width, height)
    wait(200ms)
    check_side_by_side(tab, width, height)
    expect tab.is_visible(css(".go-back:enabled")) == offers_go_back
    if offers_go_back { check_in_view(tab, width, height, "#dead-end, .go-back") }
  }
}

test "on a phone that's held sideways, taking every hint wins with no scrolling" {
  set_time_limit(4m)
  (width, height) = each((800, 380), (667, 375))
  tab = open_device(width, height, has_touch: false)
  for _ in 0..24 {
    loop {
      tab.tap("Hint")
      check_side_by_side(tab, width, height)

      // The print on the ropes is a pixel smaller than a card of one fathom.
      expect tab.bounding_boxes(css(".on-rope")).all(card => card.height >= 13.0)
      if prompt_shown(tab) == "The pilot would draw now." { break }
      tab.tap(css(".destination:not(.faint)"))
    }

    tab.tap("Draw")
  }

  expect tab.is_visible("The fleet is safe")
  check_side_by_side(tab, width, height)
}

test "on a phone that's held sideways, the controls stay put, and a deal brings the hours back" {
  tab = open_device(667, 375, has_touch: false, is_animated: true)
  tab.tap("New game")
  wait(1s)
  check_side_by_side(tab, 667, 375)
  tab.tap("Deal")
  wait(1s)
  draw = tab.bounding_box(css(".draw"))
  for place in tab.bounding_boxes(css("#hours, #warning")) {
    expect place.y >= draw.y + draw.height
  }
}
