import test_tabs { css, wait }
import ./helpers { open_at, thread }

test "after the first throw, Kofi stands at his peg with the shuttle" with test_tabs {
  tab = open_at(1)
  tab.type("Kofi's stroll", "10")
  expect tab.texts(css(".name")) == ["Ama", "Kofi", "Bisi", "Tunde", "Nia", "Sefu"]
  expect tab.attribute(css(".figure.kofi"), "transform") == "translate(746.0 40)"
  expect (tab.attribute(css(".shuttle"), "transform") else "").starts_with("translate(720.0 40.0)")
  expect tab.count(css(".peg")) == 2
}

test "in the air, the thread ends at the shuttle" with test_tabs {
  tab = open_at(each(0, 1))
  tab.click("One throw")
  wait(0.7s)
  [.., x, y] = thread(tab).split(' ').list().map(word => "{word}") else panic("there's no thread")
  expect 250.0 < (x.to_float() else panic("{x} isn't a number")) < 470.0
  expect (tab.attribute(css(".shuttle"), "transform") else "").starts_with("translate({x} {y})")
}
