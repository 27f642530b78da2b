// The names and tags in the canyon, as a browser lays them out.
import test_tabs { BoundingBox, BrowserTab, css, wait }
import ./design { Design }
import ./helpers { link_to, open_at, taut }

with test_tabs

const everyone: List<Text> = ["Ama", "Kofi", "Bisi", "Tunde", "Nia", "Sefu"]

fn are_apart(boxes: [BoundingBox]) -> Bool {
  boxes.all(box => boxes.count(other => other.overlaps(box)) == 1)
}

fn is_inside(box: BoundingBox, frame: BoundingBox) -> Bool {
  frame.x < box.x < frame.x + frame.width - box.width
    and frame.y < box.y < frame.y + frame.height - box.height
}

fn are_in_view(tab: BrowserTab, selector: Str) -> Bool {
  gorge = tab.bounding_box(css(".gorge"))
  tab.bounding_boxes(css(selector)).all(box => is_inside(box, gorge))
}

test "on the first screen, no two of the six names overlap" {
  tab = open_at(24)
  tab.resize(1280, 720)
  expect tab.texts(css(".weaving text")) == everyone and are_in_view(tab, ".weaving text")
  expect are_apart(tab.bounding_boxes(css(".weaving text")))
}

test "at the last throw, no tag covers another, or a name" {
  tab = open_at(72)
  tab.resize(1280, 720)
  tab.press_in(css(".weaving"), "left")
  expect tab.texts(css(".tag text")) == everyone and are_in_view(tab, ".tag rect")
  expect are_apart(tab.bounding_boxes(css(".tag rect, .weaving text:not(.tag text)")))
}

// All that paints anything in the weavers' layer, which is in the order of painting.
const shapes = ".weaving :is(path, ellipse, text, :is(rect, circle):not([fill=none], clipPath *))"

fn expect_readable(tab: BrowserTab) {
  painted = tab.bounding_boxes(css(shapes))
  drawing = tab.bounding_box(css(".weaving"))
  notices = tab.bounding_boxes(css(".stage :is(p, button):not(.transport *)"))
  for name in tab.bounding_boxes(css(".weaving text")) {
    at = painted.find(name) else panic("a name is painted too")
    expect not painted[at + 1..].any(later => later.overlaps(name))
    expect is_inside(name, drawing)

    // The gorge scrolls under the notices, so any name can come level with one.
    expect not notices.any(notice => notice.overlaps(BoundingBox { ..name, y: notice.y }))
  }
}

type Woven = Int where 6 <= it < 72

test "nothing covers a name or a tag, wherever the weavers stand" (design: Design, throws: Woven) {
  set_time_limit(120s)
  tab = open_at(throws, address: link_to(design))
  tab.click("One throw")
  for _ in 0..4 {
    expect tab.texts(css(".weaving text")) == everyone
    expect_readable(tab)
    wait(0.6s)
  }

  // Each press puts the bead on a peg, which is as near as it gets to a tag.
  for _ in 0..6 {
    tab.press_in(css(".weaving"), "shift+left")
    expect tab.texts(css(".tag text")).sorted() == everyone.sorted()
    expect are_apart(tab.bounding_boxes(css(".tag rect")))
    expect_readable(tab)
  }
}

test "nor does anything on a phone, with the shuttle leaving a tag's peg" {
  set_time_limit(120s)
  (width, height) = each((360, 740), (740, 360))
  (throws, address) = each((0, taut), (25, "/"))
  tab = open_at(throws, address: address)
  tab.resize(width, height)
  expect_readable(tab)
  tab.type("Tempo", "Linger")
  tab.press_in(css(".weaving"), "p")
  wait(0.2s)
  tab.press("p")
  tab.press("left")
  expect tab.is_visible(css(".tag text", text: "Ama"))
  expect_readable(tab)
}

test "a name is over its own weaver's head, and a lifted tag is still tied to its peg" {
  tab = open_at(72)
  name = css(".name", text: "Ama")
  expect tab.attribute(css(".figure.ama"), "transform") == "translate(-26.0 2880)"
  expect tab.attribute(name, "x") == "-26" and tab.attribute(name, "y") == "2829"

  // Nia's peg is just 16 above Bisi's.
  tab.press_in(css(".weaving"), "left")
  expect tab.texts(css(".tag[transform='translate(-75 2864)']")) == ["Bisi"]
  expect tab.texts(css(".tag[transform='translate(-122 2838)']")) == ["Nia"]
  expect tab.attribute(css(".string[stroke='#b5a2ff']"), "d") == "M0 2848L-122 2838"
}
