import json
import random
import test_tabs { BoundingBox, BrowserTab, css, open_tab, wait }
import ./cards { Suit }
import ./helpers {
  boat_names, counts, eight_hazards, encloses, hour_button, number, outlook, store_save, warnings,
}
import ./recorded { recording, save }
import ./tides { Tides }
import ./voyage { Voyage }

with test_tabs

test "eight hazards at once are all in the warning, and then all on the placard" {
  tab = open_tab("/")
  store_save(tab, save(:neap, eight_hazards))
  for (width, height, holder) in [(1100, 600, "#office"), (360, 700, "#harbor")] {
    tab.resize(width, height)
    wait(1s)
    expect warnings(tab) == [
      "Avocet will snap 1 short",
      "Bittern will snap 1 short",
      "Bittern and Curlew will collide 1 over",
      "Curlew and Dunlin will collide 1 over",
      "Dunlin will snap 5 short",
      "Dunlin and Eider will collide 2 over",
      "Eider and Fulmar will collide 2 over",
      "Fulmar will snap 11 short",
    ]
    notice = tab.bounding_box(css("#warning"))
    list = tab.bounding_box(css("#warning ul"))
    for line in tab.bounding_boxes(css("#warning li")) {
      expect encloses(notice, line) and encloses(list, line)
    }

    tab.click("Draw anyway")
    expect tab.texts(css("#outcome p")) == [
      "Avocet's rope snapped. Bittern's rope snapped. Bittern and Curlew collided. "
        + "Curlew and Dunlin collided. Dunlin's rope snapped. Dunlin and Eider collided. "
        + "Eider and Fulmar collided. Fulmar's rope snapped.",
    ]
    placard = tab.bounding_box(css("#outcome"))
    expect encloses(tab.bounding_box(css(holder)), placard)
    expect encloses(placard, tab.bounding_box(css("#outcome p")))
    tab.click("Take back the draw")
  }
}

data Face { name: Text, value: Int, place: BoundingBox }

fn faces(tab: BrowserTab, kind: Str) -> List<Face> {
  var found = List<Face>()
  for suit in Suit.all {
    of_suit = css("{kind}.suit-{suit.name}")
    if tab.count(of_suit) == 0 { continue }
    places = tab.bounding_boxes(of_suit)
    for at, figure in tab.texts(of_suit) {
      found.push(Face { name: "{suit.name} {figure}", value: number(figure), place: places[at] })
    }
  }

  found
}

// Checks that each pile on the screen has just the game's cards, in order, and adds up the ropes.
fn read_ropes(tab: BrowserTab, game: Game) -> List<Int> {
  coil = faces(tab, ".on-coil").sorted_by(face => -face.place.x)
  expect coil.map(face => face.name) == game.tableau.coil.map(card => card.name())
  hanging = faces(tab, ".on-rope").sorted_by(face => face.place.y)
  expect hanging.size + coil.size == 24 + game.hour()
  var lengths = List<Int>()
  for berth, bollard in tab.bounding_boxes(css(".bollard")) {
    rope = hanging.filter(face => face.place.x < bollard.x < face.place.x + face.place.width)
    expect rope.map(face => face.name) == game.tableau.ropes[berth].map(card => card.name())
    lengths.push(rope.sum(face => face.value))
  }

  lengths
}

// What the page should say, worked out from README.md with none of the program's rules or words.
data Expected {
  plates: List<Text> = [],
  signs: List<Text> = [],
  warnings: List<Text> = [],
  mishaps: List<Text> = [],
}

fn expected(lengths: [Int], drop: Int) -> Expected {
  slack = lengths.map(length => max(length - drop, 0))
  var page = Expected {}
  for berth, name in boat_names {
    page.plates.push("{name} {lengths[berth]}")
    if lengths[berth] < drop {
      page.warnings.push("{name} will snap {drop - lengths[berth]} short")
      page.mishaps.push("{name}'s rope snapped.")
    }

    neighbor = boat_names.get(berth + 1) else continue
    between = slack[berth] + slack[berth + 1]
    page.signs.push("slack {between}/10")
    if between > 10 {
      page.warnings.push("{name} and {neighbor} will collide {between - 10} over")
      page.mishaps.push("{name} and {neighbor} collided.")
    }
  }

  page
}

// Reads back each coming hour's count, and one later hour's outlook, which is left on show.
fn check_hours(tab: BrowserTab, lengths: [Int], level: Tides, now: Int) {
  coming = recording(level).drops[now + 1..min(now + 7, 25)].map(drop => expected(lengths, drop))
  boats = coming.map(page => boat_names.count(name => page.warnings.join(" ").contains(name)))
  expect counts(tab) == boats.map(count => "{count}").join(" ")
  ahead = min(2 + now % 5, coming.size)
  if ahead == 1 { return }
  tab.click(hour_button(ahead))
  page = coming[ahead - 1]
  lines = page.warnings.map(line => line.replace("will", "would"))
  expect outlook(tab) == ["Outlook for hour {now + ahead}"] + lines
  expect tab.texts(css(".shared")) == page.signs
}

// Follows the recorded win up to this hour, and then makes up to three moves at random.
fn strayed(level: Tides, hour: Int) -> Voyage {
  won = json.decode<Voyage>(save(level, recording(level).steps))
  var played = Voyage { deal: won.deal }
  for step in won.steps {
    if played.game().hour() < hour { expect played.play(step) }
  }

  var rng = random.new(hour)
  for _ in 0..(hour + Int(level)) % 4 {
    if rng.choice(played.game().tableau.moves()) is some(move) { expect played.play(:shift(move)) }
  }

  played
}

test "at every hour of every level, the warning, the outlook and the placard agree with the cards" {
  set_time_limit(4m)
  level = each(Tides.neap, Tides.middling, Tides.spring)
  tab = open_tab("/")
  tab.set_reduced_motion(true)
  var hazard_counts = List<Int>()
  for hour in 0..24 {
    played = strayed(level, hour)
    store_save(tab, json.encode(played))
    drop = recording(level).drops[hour + 1]
    lengths = read_ropes(tab, played.game())
    page = expected(lengths, drop)
    in_danger = page.plates.filter(plate => page.warnings.join(" ").contains(plate.cut(' ').0))
    expect warnings(tab) == page.warnings and tab.texts(css(".warned")) == in_danger
    expect tab.is_visible("Every boat will ride safely.") == in_danger.is_empty()
    expect tab.has_text(css("#warning p"), " {drop} fathoms below")
    expect tab.texts(css(".nameplate")) == page.plates and tab.texts(css(".shared")) == page.signs
    check_hours(tab, lengths, level, hour)
    expect warnings(tab) == page.warnings and tab.texts(css(".warned")) == in_danger
    tab.click(if in_danger.is_empty() { "Draw" } else { "Draw anyway" })
    expect tab.texts(css("#outcome.lost p")).join("") == page.mishaps.join(" ")
    expect tab.texts(css(".wrecked")) == in_danger
    hazard_counts.push(page.warnings.size)
  }

  // The positions have to include quiet ones and crowded ones.
  expect hazard_counts.has(0) and hazard_counts.any(count => count >= 4)
}
