import test_tabs { BrowserTab, css, wait }
import ./helpers { corner, lengths, open_device, spring_dead_end, tap_at, wait_for_lookout }
import ./recorded { save }

with test_tabs

const spring_loss = "{spring_dead_end} -"

fn tap_twice(tab: BrowserTab, button: Str, turn: Int, pause: Duration) {
  wait_for_lookout()
  point = corner(tab.bounding_box(button), turn, inset: 4.0)
  for _ in 0..2 {
    tap_at(tab, point)
    wait(pause)
  }
}

test "a late second tap on Go back leaves all six steps waiting" {
  set_time_limit(3m)
  (width, height) = each((390, 844), (360, 780), (412, 915))
  tab = open_device(width, height)
  tab.store(:local, "voyage", save(:spring, spring_loss))
  for turn, pause in [1s, 5s, 5s, 1s] {
    tap_twice(tab, "Go back to hour 0", turn, pause)
    expect tab.texts(css("#hour")) == ["Hour 0 of 24"] and lengths(tab) == "11 10 6 9 11 10"
    expect tab.is_visible("3 moves left this hour")
    for _ in 0..6 { tab.tap("Redo") }
    expect tab.is_visible("Trouble in hour 3")
  }
}

test "after Go back the stock draws at once, and a second tap on Take back the draw doesn't" {
  set_time_limit(2m)
  tab = open_device(390, 844)
  tab.store(:local, "voyage", save(:spring, spring_loss))
  wait_for_lookout()
  tab.tap("Go back to hour 0")
  for turn in 0..4 {
    tab.tap("Draw from the stock of 24")
    expect tab.is_visible("Trouble in hour 1") and tab.is_visible("Curlew's rope snapped.")
    tap_twice(tab, "Take back the draw", turn, 1s)
    expect tab.is_disabled("Undo")
    expect tab.texts(css("#hour")) == ["Hour 0 of 24"] and tab.is_enabled("Redo")
  }
}
