import test_tabs { BrowserTab, css, open_blank_tab, open_tab, wait }
import ./helpers {
  check_in_view, chosen, dealt_lengths, hour_button, lengths, nearly_won, open_device, overlapping,
  shift, store_save, stored_save, warnings,
}
import ./recorded { recording, save, save_with_waiting }

with test_tabs

const spring_42 = "/?tides=spring&deal=42"
const spring_42_lengths = "10 6 9 11 11 9"
const no_deal = "That link doesn't name a deal."
const not_opened = "Another tab has changed the game, so the link wasn't opened."

fn open_over(saved: Str, address: Str) -> BrowserTab {
  tab = open_blank_tab()
  store_save(tab, saved)
  tab.visit(address)
  tab
}

fn is_asking(tab: BrowserTab) -> Bool { tab.count(css("dialog")) > 0 }

fn shows_start(tab: BrowserTab, deal: Str, ropes: Str) -> Bool {
  tab.texts(css("#deal")) == [deal]
    and lengths(tab) == ropes
    and tab.is_visible("Hour 0 of 24")
    and tab.is_disabled("Undo")
    and tab.is_disabled("Redo")
    and not is_asking(tab)
}

test "a link opens its deal, which the plain address then has too" {
  tab = open_tab(spring_42)
  expect shows_start(tab, "Spring tides, deal 42", spring_42_lengths)
  expect tab.is_visible("3 moves left this hour") and warnings(tab) == ["Bittern will snap 1 short"]
  expect tab.address() == spring_42 and not tab.is_visible(no_deal)
  tab.close()
  expect shows_start(open_tab("/"), "Spring tides, deal 42", spring_42_lengths)
}

test "the parameters come in either order, and others are ignored" {
  (address, deal, ropes) = each(
    (
      "/?deal=20270108&from=chat&tides=middling",
      "Middling tides, deal 20270108",
      "10 11 6 11 10 9",
    ),
    ("/?tides=neap&deal=99999999", "Neap tides, deal 99999999", "11 12 12 7 10 9"),
    ("/?x=%E0%A4%A&tides=spring&deal=42&deal=7#top", "Spring tides, deal 42", spring_42_lengths),
  )
  expect shows_start(open_tab(address), deal, ropes)
}

// The first shuffle of each of these is passed over.
test "a link saves just what its tides and number do in New game" {
  (level, number) = each(("neap", "5"), ("middling", "20270108"), ("spring", "1"))
  mine = open_tab("/", browser: "mine")
  mine.click("New game")
  mine.click(css("[value={level}]"))
  mine.type("Deal number", number)
  mine.click("Deal")
  friends = open_tab("/?tides={level}&deal={number}", browser: "a friend's")
  expect stored_save(friends) == stored_save(mine)
  expect lengths(friends) == lengths(mine)
}

test "a link that names no deal opens as the plain address does, and says so" {
  query = each(
    "tides=spring",
    "deal=42",
    "tides=king&deal=42",
    "tides=spring&deal=0",
    "tides=spring&deal=100000000",
    "tides=spring&deal=4x",
    "tides&deal=",
  )
  tab = open_tab("/?{query}")
  wait(1m)
  expect shows_start(tab, "Neap tides, deal 1", dealt_lengths) and tab.is_visible(no_deal)
  expect stored_save(tab) is none and tab.address() == "/"
}

test "other parameters alone aren't a link" {
  tab = open_tab("/?from=chat")
  expect shows_start(tab, "Neap tides, deal 1", dealt_lengths) and not tab.is_visible(no_deal)
  expect stored_save(tab) is none and tab.address() == "/?from=chat"
}

test "a link that names no deal leaves a game alone" {
  played = save(:neap, "o6C -")
  tab = open_over(played, "/?tides=spring")
  expect tab.is_visible(no_deal) and tab.is_visible("Hour 1 of 24") and not is_asking(tab)
  expect stored_save(tab) == played
}

test "after a win, a link deals at once, even the same deal, and the win still counts" {
  (address, deal, ropes) = each(
    ("/?tides=middling&deal=7", "Middling tides, deal 7", "6 11 9 10 10 10"),
    ("/?tides=neap&deal=1", "Neap tides, deal 1", dealt_lengths),
  )
  tab = open_over(save(:neap, nearly_won(:neap)), "/")
  tab.click("Draw")
  tab.visit(address)
  expect shows_start(tab, deal, ropes)
  tab.click("New game")
  expect tab.texts(css(".record")) == ["1 won, best 23 moves", "Not won yet", "Not won yet"]
}

test "a linked game outlasts a reload, and so does the deal that follows it" {
  tab = open_tab("/?tides=neap&deal=1")
  shift(tab, "shell 4 on the coil", "Curlew")
  tab.click("Draw")
  tab.reload()
  expect lengths(tab) == "11 12 11 10 12 11" and tab.is_visible("Hour 1 of 24")
  expect tab.address() == "/?tides=neap&deal=1" and not is_asking(tab)
  tab.click("New game")
  tab.type("Deal number", "2")
  tab.click("Deal")
  tab.reload()
  expect shows_start(tab, "Neap tides, deal 2", "12 12 7 11 9 11") and tab.address() == "/"
}

test "a linked game's win outlasts a reload" {
  tab = open_over(save(:neap, nearly_won(:neap)), "/?tides=neap&deal=1")
  tab.click("Draw")
  tab.reload()
  expect tab.is_visible("The fleet is safe") and tab.address() == "/"
}

fn games_worth_keeping() -> List<Text> {
  [save(:neap, "o6C"), save(:neap, "-"), save_with_waiting(:neap, "", "o6C -")]
}

test "a link to the deal that's being played carries on with it" {
  played = games_worth_keeping()[each(0..3)]
  tab = open_over(played, "/?tides=neap&deal=1")
  expect not is_asking(tab)
  expect stored_save(tab) == played
}

test "a link asks before it erases a game that's begun, lost or waiting for Redo" {
  played = games_worth_keeping()[each(0..3)]
  tab = open_over(played, spring_42)
  expect tab.is_visible("Open spring deal 42?")
  expect tab.is_visible("Dealing ends the game that you're playing.")
  expect stored_save(tab) == played
  tab.click("Erase and deal")
  expect shows_start(tab, "Spring tides, deal 42", spring_42_lengths)
  expect tab.address() == spring_42 and not tab.is_visible(not_opened)
}

test "a link asks if just its tides or just its number differ" {
  tab = open_over(save(:neap, "o6C"), each("/?tides=middling&deal=1", "/?tides=neap&deal=2"))
  expect is_asking(tab)
}

test "a no, Escape or a stray Enter keeps the game, and a reload doesn't ask again" {
  played = save(:neap, "o6C -")
  key = each("", "escape", "enter")
  tab = open_over(played, spring_42)
  if key == "" { tab.click("Keep this game") } else { tab.press(key) }
  expect tab.address() == "/" and not is_asking(tab) and not tab.is_visible(not_opened)
  tab.reload()
  expect stored_save(tab) == played and not is_asking(tab)
}

test "a yes can't erase a game that another tab has since changed" {
  is_heard = each(true, false)
  later = save(:neap, "o6C - o6D")
  tab = open_over(save(:neap, "o6C"), spring_42)
  store_save(tab, later, is_heard: is_heard)
  if not is_heard { tab.click("Erase and deal") }
  expect stored_save(tab) == later and lengths(tab) == "11 12 11 14 12 11"
  expect tab.is_visible(not_opened) and not is_asking(tab) and tab.address() == "/"
}

test "of two tabs that ask about two links, the one that's answered keeps its deal" {
  first = open_over(save(:neap, "o6C"), "/?tides=middling&deal=7")
  second = open_tab(spring_42)
  expect is_asking(first)
  second.click("Erase and deal")
  for tab in [first, second] {
    expect shows_start(tab, "Spring tides, deal 42", spring_42_lengths)
  }

  expect first.address() == "/" and second.address() == spring_42
}

test "a tab gives up its link when another tab deals" {
  first = open_tab("/?tides=middling&deal=7")
  _ = open_tab(spring_42)
  first.reload()
  expect shows_start(first, "Spring tides, deal 42", spring_42_lengths)
}

test "a link opens when nothing can be saved" {
  tab = open_blank_tab()
  tab.set_storage_full(true)
  tab.visit(spring_42)
  expect shows_start(tab, "Spring tides, deal 42", spring_42_lengths)
}

// The test's own site has no fixed name, so this gives what follows it.
fn after_site(address: Str) -> Text {
  (scheme, rest) = address.cut_text("://")
  expect scheme.starts_with("http")
  site_and_path = rest else panic("that isn't a whole address")
  "/{site_and_path.cut('/').1 else panic("the address has no path")}"
}

fn copy_from(tab: BrowserTab) -> Text {
  tab.click("Copy link")
  expect tab.is_visible("Link copied.") and not is_asking(tab)
  after_site(tab.copied() else panic("nothing was copied"))
}

test "Copy link gives the tides and the number, and no other part of the address" {
  tab = open_tab("/?deal=20270108&from=chat&tides=middling#top")
  expect copy_from(tab) == "/?tides=middling&deal=20270108"
  tab.click("New game")
  tab.type("Deal number", "2")
  tab.click("Deal")
  expect copy_from(tab) == "/?tides=middling&deal=2"
}

test "copying changes nothing in the game, and a friend starts from the deal" {
  tab = open_tab("/")
  shift(tab, "shell 4 on the coil", "Curlew")
  for button in ["Draw", css(".draw"), "Undo"] { tab.click(button) }
  for control in [hour_button(3), "shell 5 on Fulmar"] { tab.click(control) }
  before = stored_save(tab)
  copied = copy_from(tab)
  expect copied == "/?tides=neap&deal=1" and tab.address() == "/"
  expect tab.is_visible("Hour 1 of 24") and lengths(tab) == "11 12 11 10 12 11"
  expect tab.is_visible("4 moves left this hour") and tab.is_enabled("Redo")
  expect tab.count(css(".held")) == 1 and chosen(tab) == "+3"
  expect stored_save(tab) == before
  expect shows_start(open_tab(copied, browser: "a friend's"), "Neap tides, deal 1", dealt_lengths)
}

test "Copy link works after a win or a loss" {
  ended = save(:spring, each(recording(:spring).steps[..], "-"))
  tab = open_over(ended, "/")
  expect copy_from(tab) == "/?tides=spring&deal=1"
  expect tab.count(css("#outcome")) == 1 and stored_save(tab) == ended
}

type Refusing {}

Refusing is Copier {
  fn put(self, _text: Str) -> Copier.put { :refused }
}

test "a browser that won't copy shows the whole link" with Copier = Refusing {} {
  (width, height) = each((375, 667), (568, 320))
  tab = open_device(width, height, has_touch: false)
  tab.visit(spring_42)
  tab.click("Copy link")
  expect tab.texts(css("#link")).map(it => after_site(it)) == [spring_42]
  expect not tab.is_visible("Link copied.") and not tab.overflows_horizontally(css("#link"))
  check_in_view(tab, width, height, "#link")
  tab.click("Done")
  expect shows_start(tab, "Spring tides, deal 42", spring_42_lengths)
}

test "Copy link is by New game, and its answer is in view and covers neither" {
  (width, height) = each((1280, 720), (375, 667), (320, 568), (700, 900), (568, 320))
  tab = open_device(width, height, has_touch: false)
  tab.click("Copy link")
  expect tab.is_visible(css(".toast", showing: "Link copied."))
  check_in_view(tab, width, height, ".toast")
  expect not tab.overflows_horizontally(css("html, aside, footer *"))
  expect tab.texts(css("footer button")) == ["How to play", "New game", "Copy link"]
  expect overlapping(tab, "footer button", ".toast") == []
}
