import test_tabs { css, open_tab }
import ./helpers { click_under, export, on_page, open_at, taut, thread }
import ./svg_reader { read_parts }

with test_tabs

test "other dyes color the same thread" {
  tab = open_tab("/")
  before = thread(tab)
  green = css(".gorge path[fill='#086559ff']")
  expect tab.count(green) == 0
  click_under(tab, "Dyes", "Hibiscus")
  expect tab.count(green) > 0 and thread(tab) == before
}

test "one weaver's slack opens a new family of shapes, all down the gorge" {
  tab = open_at(72, address: taut.replace("-2-", "-3-"))
  expect tab.texts(css(".tally span")) == ["0 eyes", "0 scales", "0 leaves"]
  expect tab.count(css(".dyed .patch")) == 0

  // Ama's throw now dips under Kofi's, once a round.
  tab.type("Ama's slack", "5")
  expect tab.texts(css(".tally span")) == ["3 eyes", "0 scales", "0 leaves"]
  expect tab.count(css(".dyed .patch")) == 12

  // It also goes under Bisi's and out again, and each of the three crossings closes a space.
  tab.type("Ama's slack", "10")
  expect tab.count(css(".dyed .patch")) == 36
}

test "the tally counts every space in the file" {
  tab = open_at(0)
  counts =
    tab.texts(css(".tally span")).map(text => text.cut(' ').0.to_int() else panic("no count"))
  expect counts.sum() == read_parts(export(tab)).spaces.size
}

test "a swatch shows all of its palette's dyes" {
  tab = open_at(0)
  for dye in ["#222a80", "#e9a114", "#3049b8", "#f2247f", "#f6cf6e"] {
    expect tab.count(css(".pattern:first-child path[fill='{on_page(dye)}']")) > 0
  }
}

test "a pattern is marked for as long as it's unchanged" {
  tab = open_at(6)
  chosen = css(".pattern[aria-pressed=true]")
  expect tab.texts(chosen) == ["Watchers"]
  tab.click("Shoal")
  expect tab.texts(chosen) == ["Shoal"] and tab.value("Tunde's slack") == "24"
  tab.type("Tunde's slack", "23")
  expect tab.count(chosen) == 0
}

test "a surprise keeps the dyes, and can be undone" {
  tab = open_at(6)
  click_under(tab, "Dyes", "Hibiscus")
  before = thread(tab)
  tab.click("Surprise me")
  expect thread(tab) != before and tab.address().ends_with("-hibiscus")
  tab.click("Undo")
  expect thread(tab) == before
}

test "under the weavers' heading, it says what a stroll is and how slack is counted" {
  expect open_at(0).texts(css("hgroup > *"))
    == ["The weavers", "A stroll is the paces between catches. Slack is counted in hands."]
}
