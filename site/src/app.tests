import test_tabs { BrowserTab, becomes_true, css, open_tab, wait }
import ./helpers { click_under, download, open_at, thread }
import ./svg_reader { Area, read_picture }

with test_tabs

test "the whole gorge is drawn by one stroke" {
  tab = open_tab("/")
  tab.click("Skip to the end")
  expect thread(tab).bytes.count(it => it == 'M') == 1
  expect thread(tab).bytes.count(it => it == 'Q') == 72
}

test "dye is drawn under the thread that closes it off" {
  // Only Bisi leaves slack. Her peg is at 80, and Tunde's throw back, to Nia's at 160, tops the
  // eye.
  tab = open_at(
    4,
    address: "/?cloth=ama.10.0-kofi.10.0-bisi.10.5-tunde.10.0-nia.10.0-sefu.10.0-2-market",
  )
  expect tab.attribute(css(".dyed .patch"), "transform") == "translate(0 160)"
  outline = tab.attribute(css(".dyed .patch path:first-child"), "d") else ""
  expect outline.starts_with("M288.5 -16.0Q504.0 -28.0 719.5 -40.0L")
}

fn shows_shuttle(tab: BrowserTab) -> Bool {
  tab.bounding_box(css(".shuttle")).overlaps(tab.bounding_box(css(".gorge")))
}

test "the view keeps up with the shuttle, except while someone is looking elsewhere" {
  tab = open_at(60)
  tab.click("Weave")
  expect shows_shuttle(tab)
  tab.scroll_by(css(".gorge"), 0.0, -1500.0)
  wait(7s)
  expect not shows_shuttle(tab)
  tab.click("Keep up with the weavers")
  expect shows_shuttle(tab)
}

test "the view stays where Shift+Space has scrolled it" {
  set_time_limit(120s)
  tab = open_at(40)
  tab.click("Weave")
  tab.press_in(css(".weaving"), "shift+space")
  expect becomes_true(1s, () => not shows_shuttle(tab))
  wait(3s)
  expect not shows_shuttle(tab)
}

test "each key that scrolls the gorge stops it keeping up, whatever is held with it" {
  set_time_limit(120s)
  tab = open_at(0)
  for held in ["", "shift+", "ctrl+", "alt+", "meta+"] {
    for key in ["up", "down", "pageup", "pagedown", "home", "end", "space", "x"] {
      tab.click("Back to the start")
      tab.press_in(css(".weaving"), "{held}{key}")
      expect tab.is_visible("Keep up with the weavers") == (key != "x")
    }
  }
}

test "the browser's own shortcuts for going back don't take hold of the thread" {
  tab = open_at(2)
  for held in ["ctrl+", "alt+", "meta+", ""] {
    tab.press_in(css(".weaving"), "{held}left")
    expect tab.is_visible(css("#bead")) == held.is_empty()
  }
}

test "a skip goes to the shuttle at once, even just after the thread was pointed at" {
  tab = open_at(1)
  tab.point_at(css(".weaving"), 360.0, 248.0)
  expect tab.count(css(".bead")) == 1
  tab.click("Skip to the end")
  expect shows_shuttle(tab)
}

test "nothing that's pressed at random breaks the page" {
  set_time_limit(120s)
  open_at(8).run_random_steps(60)
}

test "README.md's example gives its link and its file" {
  set_time_limit(120s)
  tab = open_tab("/")
  for button in ["Shoal", "Skip to the end"] { tab.click(button) }
  tab.type("Ama's slack", "20")
  click_under(tab, "Dyes", "Hibiscus")
  click_under(tab, "Fillings", "Spots for leaves")
  click_under(tab, "Repeat", "3 rounds")
  file = download(tab, layout: "Mirrored")
  expect file.name == "one-thread-mirrored.svg" and file.body.size / 1000 == 220
  expect read_picture(file.text()).frame == Area { right: 1440, bottom: 720 }
  turns = "ama.14.20-kofi.15.13.lob-bisi.18.14-tunde.20.24.lob-nia.14.9-sefu.17.22.lob"
  expect tab.address() == "/?cloth={turns}-3-hibiscus-iris.spots.spots"
}
