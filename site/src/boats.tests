import json
import random
import test_tabs { BrowserTab, css, open_tab, wait }
import ./helpers { boat_names, encloses, is_near, lengths, open_device, shift, store_save }
import ./recorded { save }
import ./voyage { Voyage }

with test_tabs

// This pays out nearly all the rope, and ends in hour 20, with the water about to rise to 9.
const long_ropes = """
  F1C o6F A4F o5A - A3B o5D o4F o3A - o3C o2B C3o B4A - A5F o3C - o3E B3A E2B - A5o F4A - C3o -
  A6C o7C B3o F3o - C4A F2o D2o - o12D A6D A5C C3F - - - F2D o14F D4A - o14C D2E o13D -
  o13B o12F E2A o11C - A7E E3A F3o A6F - - o14E - - C3o -
  """

test "a line is frayed just while its rope doesn't reach the water, whatever the warning says" {
  tab = open_tab("/")
  expect tab.count(css(".frayed")) == 0 and tab.texts(css(".warned")) == ["Curlew 7"]
  shift(tab, "fish 4 on Dunlin", "the coil")
  expect lengths(tab) == "11 12 7 6 12 11" and tab.count(css(".frayed")) == 1

  // Each boat is drawn straight after its line.
  expect tab.texts(css(".frayed + .boat")) == ["Dunlin 6"]
  tab.click("Undo")
  expect tab.count(css(".frayed")) == 0
}

// Lists the neighbors whose hulls overlap at the same depth, each pair by its left berth.
fn touching(tab: BrowserTab) -> List<Int> {
  hulls = tab.bounding_boxes(css(".hull"))
  plates = tab.bounding_boxes(css(".nameplate rect"))
  [0, 1, 2, 3, 4].filter(
    left => hulls[left].overlaps(hulls[left + 1]) and is_near(plates[left].y, plates[left + 1].y)
  )
}

test "a boat that hits both of its neighbors touches both" {
  tab = open_tab("/")
  shift(tab, "shell 6 + shell 5 on Fulmar", "Curlew")
  tab.click("Draw anyway")
  wait(2s)
  expect tab.texts(css("#outcome p"))
    == ["Bittern and Curlew collided. Curlew and Dunlin collided. Fulmar's rope snapped."]
  expect touching(tab) == [1, 2]
  hulls = tab.bounding_boxes(css(".hull"))
  for berth in [0, 4] {
    expect hulls.count(other => other.overlaps(hulls[berth])) == 1
  }
}

test "a chain of four and a pair each lie together, with open water between them" {
  tab = open_tab("/")
  store_save(tab, save(:neap, "{long_ropes} o18C A5C F3A o17F -"))
  wait(2s)
  expect lengths(tab) == "16 14 18 14 14 18" and tab.texts(css("#tide-table li"))[0] == "now 9"
  expect touching(tab) == [0, 1, 2, 4]
}

// Plays hour 20 at random, and keeps a save for each set of collisions that comes of it.
fn wrecks() -> List<Text> {
  start = json.decode<Voyage>(save(:neap, long_ropes))
  position = start.game()
  var rng = random.new(1), found = Map<List<Bool>, Text>()
  for _ in 0..400 {
    var played = copy start, game = copy position
    for _ in 0..4 {
      move = rng.choice(game.tableau.moves()) else break
      expect game.shift(move)
      played.steps.push(:shift(move))
    }

    played.steps.push(:draw)
    found[List.filled_by(5, gap => game.warning().has(:collision(gap)))] = json.encode(played)
  }

  expect found.size >= 15 and found.has(List.filled(5, true))
  found.values()
}

test "just the pairs that the placard names touch, and every nameplate can be read" {
  set_time_limit(4m)
  (width, height) = each((320, 568), (640, 800), (667, 375), (1920, 1080))
  tab = open_device(width, height, has_touch: false)

  // A rope of 42 fathoms shrinks the scale, which brings the other boats up near the placard.
  for saved in wrecks() + [save(:neap, "F0A o6A D1A E0A -")] {
    store_save(tab, saved)
    said = tab.texts(css("#outcome p")).join("")
    expect touching(tab) == [0, 1, 2, 3, 4].filter(
      left => said.contains("{boat_names[left]} and {boat_names[left + 1]} collided.")
    )
    (harbor, placard) = (tab.bounding_box(css("#harbor")), tab.bounding_box(css("#outcome")))
    plates = tab.bounding_boxes(css(".nameplate rect"))
    for berth, print in tab.bounding_boxes(css(".nameplate text")) {
      expect encloses(plates[berth], print) and encloses(harbor, print)
      expect plates.count(plate => plate.overlaps(plates[berth])) == 1
      expect not placard.overlaps(print)
    }
  }
}
