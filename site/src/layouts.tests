// Where things are in windows of different sizes. test/small_windows.py tries many more sizes.
import test_tabs { BoundingBox, BrowserTab, css, role, wait }
import ./helpers { download, open_at, open_by_touch, open_under }
import ./mixer_helpers { enter, titles }

with test_tabs

fn is_in_panel(tab: BrowserTab, box: BoundingBox) -> Bool {
  panel = tab.bounding_box(css("aside"))
  panel.y <= box.y and (box.y + box.height).round() <= (panel.y + panel.height).round()
}

test "at 1280 by 720, one click shows the whole of any topic, and the tally too" {
  tab = open_at(0)
  tab.resize(1280, 720)
  for (topic, control) in [
    ("Dyes", "Hibiscus"), ("Fillings", "Plain for leaves"), ("Repeat", "4 rounds"),
    ("Weavers", "Sefu's slack"),
  ] {
    tab.click(role(:tab, topic))
    (settings, tally) = (tab.bounding_box(role(:tabpanel)), tab.bounding_box(css(".tally")))
    expect tab.is_visible(control) and not settings.overlaps(tally)
    expect (tab.bounding_boxes(role(:tab)) + [settings, tally]).all(box => is_in_panel(tab, box))
  }
}

test "the dyes still fit with some unused, and a refusal beside the number and two fields" {
  tab = open_under("Dyes", 0)
  tab.resize(1280, 720)
  for button in ["Use 2 dyes", "Use 5 dyes"] { tab.click(button) }
  for field in ["Dye 6", "Ground"] { enter(tab, field, "x") }

  boxes = tab.bounding_boxes(css(".pattern, [role=tabpanel], .tally"))
  expect tab.count(css(".refusal:not(:empty)")) == 3 and boxes.all(box => is_in_panel(tab, box))
}

test "the tally is in view while any slider moves, even where the settings have to scroll" {
  set_time_limit(120s)
  (width, height) = each((1280, 720), (1280, 560), (360, 740))
  tab = open_at(0)
  tab.resize(width, height)
  for slider in ["Sefu's slack", "Bisi's stroll", "Ama's stroll"] {
    tab.press_in(slider, "right")
    pinned = tab.bounding_boxes(css(".tally, [role=tablist]"))
    expect pinned.all(box => is_in_panel(tab, box) and not box.overlaps(tab.bounding_box(slider)))
  }
}

test "on a phone, the page fits and a finger can pick up the thread" {
  tab = open_by_touch(360, 740)
  tab.type("Throws woven", "1")
  expect not tab.overflows_horizontally(css("html"))
    and not tab.overflows_horizontally(css("aside"))
  tab.finger_down(css(".weaving"), 360.0, 248.0)
  tab.finger_up()
  expect tab.texts(css(".caption")) == ["Throw 1, from Ama to Kofi"]
}

test "on a phone, the cloth is in view beside each color, even with a keyboard's room taken" {
  set_time_limit(120s)
  height = each(740, 420)
  tab = open_by_touch(360, 740)
  tab.type("Throws woven", "6")
  tab.click(role(:tab, "Dyes"))
  tab.resize(360, height)
  for title in titles {
    enter(tab, title, "x")
    (gorge, field) = (tab.bounding_box(css(".gorge")), tab.bounding_box(title))
    expect gorge.y >= 0.0 and gorge.height > 170.0 and field.y + field.height <= F64(height)
    expect not tab.bounding_boxes(css(".stage, [role=tablist]")).any(box => box.overlaps(field))
    expect tab.bounding_boxes(css(".dyed .patch")).count(box => box.overlaps(gorge)) > 2
  }

  expect not tab.overflows_horizontally(css("html, aside"))
}

test "in a small window, the tempo, the slider, a whole card and the download are all there" {
  set_time_limit(120s)
  (width, height, by_touch) =
    each((667, 375, true), (740, 360, true), (568, 320, true), (640, 360, false), (320, 180, false))
  tab = if by_touch { open_by_touch(width, height) } else { open_at(0) }
  tab.resize(width, height)
  (bar, tempo) = (tab.bounding_box(css(".transport")), tab.bounding_box("Tempo"))
  expect tab.value("Tempo") == "steady" and tempo.width > 80.0
  expect bar.x <= tempo.x and tempo.x + tempo.width <= bar.x + bar.width

  track = tab.bounding_box("Throws woven").width
  expect track >= 72.0
  if by_touch {
    tab.finger_down("Throws woven", 8.0, 12.0)
    tab.finger_move("Throws woven", track, 12.0)
    tab.finger_up()
  } else {
    tab.point_at("Throws woven", 8.0, 12.0)
    tab.pointer_down()
    tab.point_at("Throws woven", track - 1.0, 12.0)
    tab.pointer_up()
  }

  expect tab.value("Throws woven") == "72" and tab.is_disabled("One throw")

  // A pointer has to be able to reach both ends of the card, with no scrolling in between.
  card = css(".weaver:last-child")
  tab.hover("Sefu's slack")
  settings_top = max(tab.bounding_box(css("aside")).y, 0.0)
  tab.scroll_by("Sefu's slack", 0.0, tab.bounding_box(card).y - settings_top - 4.0)
  box = tab.bounding_box(card)
  for y in [1.0, box.height - 1.0] { tab.point_at(card, 20.0, y) }
  expect tab.bounding_box(card) == box and 0.0 <= box.y and box.y + box.height <= F64(height)

  expect download(tab).name == "one-thread-strip.svg"
}

test "where the page scrolls, the gorge keeps up with the shuttle, and the page stays where it is" {
  set_time_limit(120s)
  (width, height) = each((320, 180), (360, 420), (640, 200))
  tab = open_at(6)
  tab.resize(width, height)
  tab.type("Tempo", "Hurry")
  expect tab.bounding_box(css("header")).y == 0.0
  tab.focus("Export")
  scrolled = tab.bounding_box(css("header"))
  tab.press("p")
  wait(8s)
  tab.press("p")
  expect scrolled.y < 0.0 and tab.bounding_box(css("header")) == scrolled
  expect tab.value("Throws woven") != "6"
  expect tab.bounding_box(css("#lookout")).overlaps(tab.bounding_box(css(".gorge")))
}
