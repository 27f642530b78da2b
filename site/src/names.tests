// The names and tags in the canyon, as a browser lays them out.
import test_tabs { BoundingBox, css }
import ./helpers { open_at }

with test_tabs

const everyone: List<Text> = ["Ama", "Kofi", "Bisi", "Tunde", "Nia", "Sefu"]

fn are_apart(boxes: [BoundingBox]) -> Bool {
  boxes.all(box => boxes.count(other => other.overlaps(box)) == 1)
}

test "on the first screen, no two of the six names overlap" {
  tab = open_at(24)
  tab.resize(1280, 720)
  expect tab.texts(css(".weaving text")) == everyone
  expect are_apart(tab.bounding_boxes(css(".weaving text")))
}

test "at the last throw, no tag covers another, or a name" {
  tab = open_at(72)
  tab.resize(1280, 720)
  tab.press_in(css(".weaving"), "left")
  expect tab.texts(css(".tag text")) == everyone
  expect are_apart(tab.bounding_boxes(css(".tag rect, .weaving text:not(.tag text)")))
}
