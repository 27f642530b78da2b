import test_tabs { BrowserTab, becomes_true, css, open_tab, wait }
import ./helpers { download, open_at, open_by_touch, thread }

with test_tabs

test "the whole gorge is drawn by one stroke" {
  tab = open_tab("/")
  tab.click("Skip to the end")
  expect thread(tab).bytes.count(it => it == 'M') == 1
  expect thread(tab).bytes.count(it => it == 'Q') == 72
}

test "dye is drawn under the thread that closes it off" {
  // Only Bisi leaves slack. Her peg is at 80, and Tunde's throw back, to Nia's at 160, tops the
  // eye.
  tab = open_at(
    4,
    address: "/?cloth=ama.10.0-kofi.10.0-bisi.10.5-tunde.10.0-nia.10.0-sefu.10.0-2-market",
  )
  expect tab.attribute(css(".dyed .patch"), "transform") == "translate(0 160)"
  outline = tab.attribute(css(".dyed .patch path:first-child"), "d") else ""
  expect outline.starts_with("M288.5 -16.0Q504.0 -28.0 719.5 -40.0L")
}

fn shows_shuttle(tab: BrowserTab) -> Bool {
  tab.bounding_box(css(".shuttle")).overlaps(tab.bounding_box(css(".gorge")))
}

test "the view keeps up with the shuttle, except while someone is looking elsewhere" {
  tab = open_at(60)
  tab.click("Weave")
  expect shows_shuttle(tab)
  tab.scroll_by(css(".gorge"), 0.0, -1500.0)
  wait(7s)
  expect not shows_shuttle(tab)
  tab.click("Keep up with the weavers")
  expect shows_shuttle(tab)
}

test "the view stays where Shift+Space has scrolled it" {
  set_time_limit(120s)
  tab = open_at(40)
  tab.click("Weave")
  tab.press_in(css(".weaving"), "shift+space")
  expect becomes_true(1s, () => not shows_shuttle(tab))
  wait(3s)
  expect not shows_shuttle(tab)
}

test "each key that scrolls the gorge stops it keeping up, whatever is held with it" {
  set_time_limit(120s)
  tab = open_at(0)
  for held in ["", "shift+", "ctrl+", "alt+", "meta+"] {
    for key in ["up", "down", "pageup", "pagedown", "home", "end", "space", "x"] {
      tab.click("Back to the start")
      tab.press_in(css(".weaving"), "{held}{key}")
      expect tab.is_visible("Keep up with the weavers") == (key != "x")
    }
  }
}

test "the browser's own shortcuts for going back don't take hold of the thread" {
  tab = open_at(2)
  for held in ["ctrl+", "alt+", "meta+", ""] {
    tab.press_in(css(".weaving"), "{held}left")
    expect tab.is_visible(css("#bead")) == held.is_empty()
  }
}

test "a skip goes to the shuttle at once, even just after the thread was pointed at" {
  tab = open_at(1)
  tab.point_at(css(".weaving"), 360.0, 248.0)
  expect tab.count(css(".bead")) == 1
  tab.click("Skip to the end")
  expect shows_shuttle(tab)
}

test "on a phone, the page fits and a finger can pick up the thread" {
  tab = open_by_touch(360, 740)
  tab.type("Throws woven", "1")
  expect not tab.overflows_horizontally(css("html"))
    and not tab.overflows_horizontally(css("aside"))
  tab.finger_down(css(".weaving"), 360.0, 248.0)
  tab.finger_up()
  expect tab.texts(css(".caption")) == ["Throw 1, from Ama to Kofi"]
}

test "in a small window, the tempo, the slider, a whole card and the download are all there" {
  set_time_limit(120s)
  (width, height, by_touch) =
    each((667, 375, true), (740, 360, true), (568, 320, true), (640, 360, false), (320, 180, false))
  tab = if by_touch { open_by_touch(width, height) } else { open_at(0) }
  tab.resize(width, height)
  (bar, tempo) = (tab.bounding_box(css(".transport")), tab.bounding_box("Tempo"))
  expect tab.value("Tempo") == "steady" and tempo.width > 80.0
  expect bar.x <= tempo.x and tempo.x + tempo.width <= bar.x + bar.width

  track = tab.bounding_box("Throws woven").width
  expect track >= 72.0
  if by_touch {
    tab.finger_down("Throws woven", 8.0, 12.0)
    tab.finger_move("Throws woven", track, 12.0)
    tab.finger_up()
  } else {
    tab.point_at("Throws woven", 8.0, 12.0)
    tab.pointer_down()
    tab.point_at("Throws woven", track - 1.0, 12.0)
    tab.pointer_up()
  }

  expect tab.value("Throws woven") == "72" and tab.is_disabled("One throw")

  // A pointer has to be able to reach both ends of the card, with no scrolling in between.
  card = css(".weaver:last-child")
  tab.hover("Sefu's slack")
  settings_top = max(tab.bounding_box(css("aside")).y, 0.0)
  tab.scroll_by("Sefu's slack", 0.0, tab.bounding_box(card).y - settings_top - 4.0)
  box = tab.bounding_box(card)
  for y in [1.0, box.height - 1.0] { tab.point_at(card, 20.0, y) }
  expect tab.bounding_box(card) == box and 0.0 <= box.y and box.y + box.height <= F64(height)

  expect download(tab).name == "one-thread-strip.svg"
}

test "where the page scrolls, the gorge keeps up with the shuttle, and the page stays where it is" {
  set_time_limit(120s)
  (width, height) = each((320, 180), (360, 420), (640, 200))
  tab = open_at(6)
  tab.resize(width, height)
  tab.type("Tempo", "Hurry")
  expect tab.bounding_box(css("header")).y == 0.0
  tab.focus("Export")
  scrolled = tab.bounding_box(css("header"))
  tab.press("p")
  wait(8s)
  tab.press("p")
  expect scrolled.y < 0.0 and tab.bounding_box(css("header")) == scrolled
  expect tab.value("Throws woven") != "6"
  expect tab.bounding_box(css("#lookout")).overlaps(tab.bounding_box(css(".gorge")))
}

test "nothing that's pressed at random breaks the page" {
  set_time_limit(120s)
  open_at(8).run_random_steps(60)
}
