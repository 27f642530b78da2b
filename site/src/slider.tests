import test_tabs { BrowserTab, css, role, wait }
import ./helpers { open_at, open_by_touch, thread, watchers_link }
import ./weavers { Weaver }

with test_tabs

const slack = "Ama's slack"

fn touch(tab: BrowserTab, slider: Str, share: F64) -> F64 {
  x = share * tab.bounding_box(slider).width
  tab.finger_down(slider, x, 12.0)
  x
}

test "a whole drag of a slider is one step" {
  tab = open_at(2)
  before = tab.value("Ama's slack")
  tab.point_at("Ama's slack", 50.0, 12.0)
  tab.pointer_down()
  for x in [35.0, 20.0, 0.0] { tab.point_at("Ama's slack", x, 12.0) }
  tab.pointer_up()
  expect tab.value("Ama's slack") == "0" and tab.address().contains("ama.10.0-")
  tab.click("Undo")
  expect tab.value("Ama's slack") == before and tab.is_disabled("Undo")
}

test "a finger's drag along a slider sets it, and so does a tap, each as one step" {
  tab = open_by_touch(390, 844)
  _ = touch(tab, slack, 0.75)
  tab.finger_move(slack, 0.0, 12.0)
  expect tab.texts(css("[aria-label=Ama] .dial span")) == ["10", "0"]
  tab.finger_up()
  expect tab.value(slack) == "0" and tab.address().starts_with("/?cloth=ama.10.0-")
  tab.click("Undo")
  expect tab.value(slack) == "18" and tab.is_disabled("Undo")

  _ = touch(tab, slack, 0.2)
  tab.finger_up()
  expect tab.value(slack) == "3" and tab.address().starts_with("/?cloth=ama.10.3-")
  tab.click("Undo")
  expect tab.value(slack) == "18" and tab.is_disabled("Undo")
}

test "a tap on the slider of throws skips there, and is no change to the design" {
  halfway = thread(open_at(36))
  tab = open_by_touch(390, 844, address: watchers_link)
  tab.tap("Throws woven")
  expect tab.value("Throws woven") == "36" and thread(tab) == halfway
  expect tab.address() == watchers_link and tab.is_disabled("Undo")
}

test "a drag that's interrupted, as by a phone call, is still there after a reload" {
  tab = open_at(0)
  tab.finger_down("Ama's slack", 50.0, 12.0)
  tab.finger_move("Ama's slack", 0.0, 12.0)
  tab.cancel_touch()
  expect tab.value("Ama's slack") == "0"
  wait(1s)
  tab.reload()
  expect tab.value("Ama's slack") == "0"
}

test "however each drag ends, it goes into the address, and is a step of its own" {
  set_time_limit(120s)
  tab = open_at(0, address: watchers_link.replace("ama.10.18", "ama.10.0"))
  for (slider, at_most) in [("Ama's stroll", "ama.20.0-"), ("Ama's slack", "ama.10.24-")] {
    for (first, second) in [(true, false), (false, true), (true, true), (false, false)] {
      // The second drag puts the slider back, which a browser may take for no change.
      for (x, habit, is_cut_short) in [(150.0, at_most, first), (0.0, "ama.10.0-", second)] {
        tab.finger_down(slider, 50.0, 12.0)
        tab.finger_move(slider, x, 12.0)
        if is_cut_short { tab.cancel_touch() } else { tab.finger_up() }
        expect tab.address().contains(habit)
      }

      for habit in [at_most, "ama.10.0-"] {
        tab.click("Undo")
        expect tab.address().contains(habit)
      }
    }
  }
}

test "so does a key that puts a slider back after an interrupted drag" {
  tab = open_at(0)
  tab.finger_down("Ama's stroll", 50.0, 12.0)
  tab.finger_move("Ama's stroll", 150.0, 12.0)
  tab.cancel_touch()
  tab.press_in("Ama's stroll", "home")
  expect tab.address() == watchers_link
}

test "a swipe up from Ama's slack scrolls the settings, and leaves her slack" {
  tab = open_by_touch(390, 844, address: watchers_link)
  before = tab.bounding_box(slack).y
  tab.finger_move(slack, touch(tab, slack, 0.2), 12.0 - 90.0)
  tab.finger_up()
  expect tab.bounding_box(slack).y < before - 50.0
  expect tab.value(slack) == "18" and tab.texts(css("[aria-label=Ama] .dial span")) == ["10", "18"]
  expect tab.address() == watchers_link and tab.is_disabled("Undo")
}

test "a touch that turns up the page and is then taken by the browser leaves the slider as it was" {
  tab = open_by_touch(390, 844, address: watchers_link)
  x = touch(tab, slack, 0.2)
  tab.finger_move(slack, x + 30.0, 12.0)
  expect tab.value(slack) != "18" and tab.is_enabled("Undo")
  tab.finger_move(slack, x + 30.0, -80.0)
  tab.cancel_touch()
  expect tab.value(slack) == "18" and tab.address() == watchers_link and tab.is_disabled("Undo")
}

test "two fingers that swipe from one slider leave it alone, and the keys then still set it" {
  tab = open_by_touch(390, 844, address: watchers_link)
  fingers = [(1, 15.0), (2, 75.0)]
  for (finger, x) in fingers { tab.finger_down(slack, x, 12.0, finger: finger) }
  for (finger, x) in fingers { tab.finger_move(slack, x, -40.0, finger: finger) }
  for (finger, _) in fingers { tab.finger_up(finger: finger) }
  expect tab.value(slack) == "18" and tab.is_disabled("Undo")
  tab.press_in(slack, "left")
  expect tab.address().starts_with("/?cloth=ama.10.17-")
}

// Where a finger goes from where it lands: straight, slanting, or with a wobble to begin with.
const swipes: List<List<(F64, F64)>> = [
  [(0.0, -90.0)],
  [(0.0, 60.0)],
  [(50.0, -60.0)],
  [(-20.0, 21.0)],
  [(9.0, 0.0), (9.0, -90.0)],
]

// What's shown and saved of the design and the weaving, and whether there are steps each way.
fn state(tab: BrowserTab) -> List<Text> {
  steps = "{tab.is_enabled("Undo")} {tab.is_enabled("Redo")}"
  [tab.screen(), tab.address(), thread(tab), steps]
}

test "no swipe up or down changes anything, whichever control it starts on" {
  set_time_limit(120s)
  sliders = Weaver.all.flat_map(it => ["{it.title}'s stroll", "{it.title}'s slack"])
  (topic, controls) = each(
    ("Weavers", sliders[..4].list()),
    ("Weavers", sliders[4..8].list()),
    ("Weavers", sliders[8..].list()),
    ("Weavers", ["Throws woven", "Shoal", "Kofi throws to", "Nia lobs it high"]),
    ("Dyes", ["Harmattan", "Use 3 dyes", "Dye 2 picker", "Dye 3", "Turn the dyes"]),
  )
  tab = open_by_touch(390, 844)
  tab.press_in("Throws woven", "pageup")
  for button in ["Canoes", "Surprise me"] { tab.click(button) }
  surprise = tab.address()
  for button in ["Undo", role(:tab, topic)] { tab.click(button) }

  before = state(tab)
  for at, control in controls {
    x = tab.bounding_box(control).width * (if at % 3 == 0 { 0.8 } else { 0.2 })
    for swipe in swipes {
      tab.finger_down(control, x, 8.0)
      for (across, down) in swipe { tab.finger_move(control, x + across, 8.0 + down) }
      tab.finger_up()
      expect state(tab) == before
    }
  }

  tab.click("Redo")
  expect tab.address() == surprise
  for _ in 0..2 { tab.click("Undo") }
  expect tab.address() == watchers_link and tab.is_disabled("Undo")
}
