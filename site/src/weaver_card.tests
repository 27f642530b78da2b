import test_tabs { BrowserTab, css }
import ./helpers { open_by_touch, watchers_link }

with test_tabs

const slack = "Ama's slack"

fn touch(tab: BrowserTab, slider: Str, share: F64) -> F64 {
  x = share * tab.bounding_box(slider).width
  tab.finger_down(slider, x, 12.0)
  x
}

test "a swipe up from Ama's slack scrolls the settings, and leaves her slack" {
  tab = open_by_touch(390, 844, address: watchers_link)
  before = tab.bounding_box(slack).y
  tab.finger_move(slack, touch(tab, slack, 0.2), 12.0 - 90.0)
  tab.finger_up()
  expect tab.bounding_box(slack).y < before - 50.0
  expect tab.value(slack) == "18" and tab.texts(css("[aria-label=Ama] .dial span")) == ["10", "18"]
  expect tab.address() == watchers_link and tab.is_disabled("Undo")
}

test "a finger's drag along a slider sets it, and so does a tap, each as one step" {
  tab = open_by_touch(390, 844)
  _ = touch(tab, slack, 0.75)
  tab.finger_move(slack, 0.0, 12.0)
  expect tab.texts(css("[aria-label=Ama] .dial span")) == ["10", "0"]
  tab.finger_up()
  expect tab.value(slack) == "0" and tab.address().starts_with("/?cloth=ama.10.0-")
  tab.click("Undo")
  expect tab.value(slack) == "18" and tab.is_disabled("Undo")

  _ = touch(tab, slack, 0.2)
  tab.finger_up()
  expect tab.value(slack) == "3" and tab.address().starts_with("/?cloth=ama.10.3-")
  tab.click("Undo")
  expect tab.value(slack) == "18" and tab.is_disabled("Undo")
}

test "a touch that turns up the page and is then taken by the browser leaves the slider as it was" {
  tab = open_by_touch(390, 844, address: watchers_link)
  x = touch(tab, slack, 0.2)
  tab.finger_move(slack, x + 30.0, 12.0)
  expect tab.value(slack) != "18" and tab.is_enabled("Undo")
  tab.finger_move(slack, x + 30.0, -80.0)
  tab.cancel_touch()
  expect tab.value(slack) == "18" and tab.address() == watchers_link and tab.is_disabled("Undo")
}

test "two fingers that swipe from one slider leave it alone, and the keys then still set it" {
  tab = open_by_touch(390, 844, address: watchers_link)
  fingers = [(1, 15.0), (2, 75.0)]
  for (finger, x) in fingers { tab.finger_down(slack, x, 12.0, finger: finger) }
  for (finger, x) in fingers { tab.finger_move(slack, x, -40.0, finger: finger) }
  for (finger, _) in fingers { tab.finger_up(finger: finger) }
  expect tab.value(slack) == "18" and tab.is_disabled("Undo")
  tab.press_in(slack, "left")
  expect tab.address().starts_with("/?cloth=ama.10.17-")
}
