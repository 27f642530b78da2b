import test_tabs { BoundingBox, BrowserTab, css, open_tab, role }
import ./helpers {
  click_under, export, on_page, open_at, open_by_touch, open_under, taut, thread, watchers_link,
}
import ./weavers { Weaver }

with test_tabs

test "stroll, slack and lob each shape the first throw" {
  tab = open_tab("/")
  tab.type("Ama throws to", "Kofi")
  click_under(tab, "Repeat", "2 rounds")
  tab.type("Kofi's stroll", "10")
  tab.type("Ama's slack", "5")
  expect thread(tab).starts_with("M0.0 0.0Q360.0 120.0 720.0 40.0Q")
  tab.type("Kofi's stroll", "15")
  expect thread(tab).starts_with("M0.0 0.0Q360.0 180.0 720.0 160.0Q")
  tab.click("Ama lobs it high")
  expect thread(tab).starts_with("M0.0 0.0Q360.0 -20.0 720.0 160.0Q")
  expect tab.texts(css("[aria-label=Ama] .dial span"))[1] == "5"
  expect tab.texts(css("[aria-label=Kofi] .dial span"))[0] == "15"
}

test "a new catcher changes the others' throws, so that the ring stays whole" {
  tab = open_tab("/")
  tab.type("Ama throws to", "Sefu")
  expect tab.texts(css(".route")) == ["Ama → Sefu → Bisi → Tunde → Nia → Kofi → Ama"]
  expect tab.value("Nia throws to") == "kofi" and tab.value("Kofi throws to") == "ama"
}

test "other dyes color the same thread" {
  tab = open_tab("/")
  before = thread(tab)
  green = css(".gorge path[fill='#086559ff']")
  expect tab.count(green) == 0
  click_under(tab, "Dyes", "Hibiscus")
  expect tab.count(green) > 0 and thread(tab) == before
}

test "one weaver's slack opens a new family of shapes, all down the gorge" {
  tab = open_at(72, address: taut.replace("-2-", "-3-"))
  expect tab.texts(css(".tally span")) == ["0 eyes", "0 scales", "0 leaves"]
  expect tab.count(css(".dyed .patch")) == 0

  // Ama's throw now dips under Kofi's, once a round.
  tab.type("Ama's slack", "5")
  expect tab.texts(css(".tally span")) == ["3 eyes", "0 scales", "0 leaves"]
  expect tab.count(css(".dyed .patch")) == 12

  // It also goes under Bisi's and out again, and each of the three crossings closes a space.
  tab.type("Ama's slack", "10")
  expect tab.count(css(".dyed .patch")) == 36
}

test "the tally counts every space in the file" {
  tab = open_at(0)
  counts =
    tab.texts(css(".tally span")).map(text => text.cut(' ').0.to_int() else panic("no count"))
  expect counts.sum() == export(tab).split_text("<g transform=").list().size - 1
}

test "a swatch shows all of its palette's dyes" {
  tab = open_at(0)
  for dye in ["#222a80", "#e9a114", "#3049b8", "#f2247f", "#f6cf6e"] {
    expect tab.count(css(".pattern:first-child path[fill='{on_page(dye)}']")) > 0
  }
}

test "a pattern is marked for as long as it's unchanged" {
  tab = open_at(6)
  chosen = css(".pattern[aria-pressed=true]")
  expect tab.texts(chosen) == ["Watchers"]
  tab.click("Shoal")
  expect tab.texts(chosen) == ["Shoal"] and tab.value("Tunde's slack") == "24"
  tab.type("Tunde's slack", "23")
  expect tab.count(chosen) == 0
}

test "a surprise keeps the dyes, and can be undone" {
  tab = open_at(6)
  click_under(tab, "Dyes", "Hibiscus")
  before = thread(tab)
  tab.click("Surprise me")
  expect thread(tab) != before and tab.address().ends_with("-hibiscus")
  tab.click("Undo")
  expect thread(tab) == before
}

test "under the weavers' heading, it says what a stroll is and how slack is counted" {
  expect open_at(0).texts(css("hgroup > *"))
    == ["The weavers", "A stroll is the paces between catches. Slack is counted in hands."]
}

fn is_in_panel(tab: BrowserTab, box: BoundingBox) -> Bool {
  panel = tab.bounding_box(css("aside"))
  panel.y <= box.y and (box.y + box.height).round() <= (panel.y + panel.height).round()
}

test "at 1280 by 720, one click shows the whole of any topic, and the tally too" {
  tab = open_at(0)
  tab.resize(1280, 720)
  for (topic, control) in [
    ("Dyes", "Hibiscus"), ("Fillings", "Plain for leaves"), ("Repeat", "4 rounds"),
    ("Weavers", "Sefu's slack"),
  ] {
    tab.click(role(:tab, topic))
    (settings, tally) = (tab.bounding_box(role(:tabpanel)), tab.bounding_box(css(".tally")))
    expect tab.is_visible(control) and not settings.overlaps(tally)
    expect (tab.bounding_boxes(role(:tab)) + [settings, tally]).all(box => is_in_panel(tab, box))
  }
}

test "the dyes still fit with some unused, and a refusal beside the number and two fields" {
  tab = open_under("Dyes", 0)
  tab.resize(1280, 720)
  for button in ["Use 2 dyes", "Use 5 dyes"] { tab.click(button) }
  for field in ["Dye 6", "Ground"] {
    tab.type(field, "x")
    tab.press("enter")
  }

  boxes = tab.bounding_boxes(css(".pattern, [role=tabpanel], .tally"))
  expect tab.count(css(".refusal:not(:empty)")) == 3 and boxes.all(box => is_in_panel(tab, box))
}

test "the tally is in view while any slider moves, even where the settings have to scroll" {
  set_time_limit(120s)
  (width, height) = each((1280, 720), (1280, 560), (360, 740))
  tab = open_at(0)
  tab.resize(width, height)
  for slider in ["Sefu's slack", "Bisi's stroll", "Ama's stroll"] {
    tab.press_in(slider, "right")
    pinned = tab.bounding_boxes(css(".tally, [role=tablist]"))
    expect pinned.all(box => is_in_panel(tab, box) and not box.overlaps(tab.bounding_box(slider)))
  }
}

// Where a finger goes from where it lands: straight, slanting, or with a wobble to begin with.
const swipes: List<List<(F64, F64)>> = [
  [(0.0, -90.0)],
  [(0.0, 60.0)],
  [(50.0, -60.0)],
  [(-20.0, 21.0)],
  [(9.0, 0.0), (9.0, -90.0)],
]

// What's shown and saved of the design and the weaving, and whether there are steps each way.
fn state(tab: BrowserTab) -> List<Text> {
  steps = "{tab.is_enabled("Undo")} {tab.is_enabled("Redo")}"
  [tab.screen(), tab.address(), thread(tab), steps]
}

test "no swipe up or down changes anything, whichever control it starts on" {
  set_time_limit(120s)
  sliders = Weaver.all.flat_map(it => ["{it.title}'s stroll", "{it.title}'s slack"])
  (topic, controls) = each(
    ("Weavers", sliders[..4].list()),
    ("Weavers", sliders[4..8].list()),
    ("Weavers", sliders[8..].list()),
    ("Weavers", ["Throws woven", "Shoal", "Kofi throws to", "Nia lobs it high"]),
    ("Dyes", ["Harmattan", "Use 3 dyes", "Dye 2 picker", "Dye 3", "Turn the dyes"]),
  )
  tab = open_by_touch(390, 844)
  tab.press_in("Throws woven", "pageup")
  for button in ["Canoes", "Surprise me"] { tab.click(button) }
  surprise = tab.address()
  for button in ["Undo", role(:tab, topic)] { tab.click(button) }

  before = state(tab)
  for at, control in controls {
    x = tab.bounding_box(control).width * (if at % 3 == 0 { 0.8 } else { 0.2 })
    for swipe in swipes {
      tab.finger_down(control, x, 8.0)
      for (across, down) in swipe { tab.finger_move(control, x + across, 8.0 + down) }
      tab.finger_up()
      expect state(tab) == before
    }
  }

  tab.click("Redo")
  expect tab.address() == surprise
  for _ in 0..2 { tab.click("Undo") }
  expect tab.address() == watchers_link and tab.is_disabled("Undo")
}
