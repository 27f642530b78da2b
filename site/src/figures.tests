import test_tabs { css }
import ./helpers { open_at }

test "after the first throw, Kofi stands at his peg with the shuttle" with test_tabs {
  tab = open_at(1)
  tab.type("Kofi's stroll", "10")
  expect tab.texts(css(".figure text")) == ["Ama", "Kofi", "Bisi", "Tunde", "Nia", "Sefu"]
  expect tab.attribute(css(".figure.kofi"), "transform") == "translate(746.0 40)"
  expect (tab.attribute(css(".shuttle"), "transform") else "").starts_with("translate(720.0 40.0)")
  expect tab.count(css(".peg")) == 2
}
