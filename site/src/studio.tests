import test_tabs { BrowserTab, css }
import ./helpers { open_at }

with test_tabs

const news = "Tunde now throws to Bisi, Bisi to Kofi, and Kofi to Nia."

// A screen reader hears what's put in any of these.
fn tells_of_throws(tab: BrowserTab) -> Bool {
  tab.has_text(css("[aria-live=polite], [role=status]"), "now throws")
}

test "a new catcher brings a notice of the other new throws, and is one step to undo" {
  tab = open_at(0)
  tab.type("Ama throws to", "Tunde")
  expect tab.is_visible(news) and tells_of_throws(tab)
  tab.click(each("Undo", "Change back"))
  expect tab.texts(css(".pattern[aria-pressed=true]")) == ["Watchers"] and tab.is_disabled("Undo")
  expect not tells_of_throws(tab)
  tab.click("Redo")
  expect tab.value("Ama throws to") == "tunde" and not tells_of_throws(tab)
}

test "a second choice replaces the notice, even one that moves Ama's turn" {
  tab = open_at(0)
  tab.type("Ama throws to", "Tunde")
  tab.type("Tunde throws to", "Ama")
  expect tab.is_visible("Ama now throws to Kofi, Sefu to Bisi, and Bisi to Tunde.")
  expect not tab.is_visible(news)
}

test "a swatch, a surprise and a link bring no notice, and leave no old one" {
  tab = open_at(0)
  tab.type("Ama throws to", "Tunde")
  way = each("Shoal", "Surprise me", "link")
  if way == "link" { tab.visit(tab.address()) } else { tab.click(way) }
  expect not tells_of_throws(tab)
}
