import test_tabs { BrowserTab, css }
import ./helpers { open_by_touch, watchers_link }

with test_tabs

const slack = "Ama's slack"

fn touch(tab: BrowserTab, slider: Str, share: F64) -> F64 {
  x = share * tab.bounding_box(slider).width
  tab.finger_down(slider, x, 12.0)
  x
}

test "a swipe up from Ama's slack scrolls the settings, and leaves her slack" {
  tab = open_by_touch(390, 844, address: watchers_link)
  before = tab.bounding_box(slack).y
  tab.finger_move(slack, touch(tab, slack, 0.2), 12.0 - 90.0)
  tab.finger_up()
  expect tab.bounding_box(slack).y < before - 50.0
  expect tab.value(slack) == "18" and tab.texts(css("[aria-label=Ama] .dial span")) == ["10", "18"]
  expect tab.address() == watchers_link and tab.is_disabled("Undo")
}

test "a finger's drag along a slider sets it, and so does a tap, each as one step" {
  tab = open_by_touch(390, 844)
  _ = touch(tab, slack, 0.75)
  tab.finger_move(slack, 0.0, 12.0)
  expect tab.texts(css("[aria-label=Ama] .dial span")) == ["10", "0"]
  tab.finger_up()
  expect tab.value(slack) == "0" and tab.address().starts_with("/?cloth=ama.10.0-")
  tab.click("Undo")
  expect tab.value(slack) == "18" and tab.is_disabled("Undo")

  _ = touch(tab, slack, 0.2)
  tab.finger_up()
  expect tab.value(slack) == "3" and tab.address().starts_with("/?cloth=ama.10.3-")
  tab.click("Undo")
  expect tab.value(slack) == "18" and tab.is_disabled("Undo")
}
