import test_tabs { css, open_tab }
import ./helpers { click_under, thread }

with test_tabs

test "stroll, slack and lob each shape the first throw" {
  tab = open_tab("/")
  tab.type("Ama throws to", "Kofi")
  click_under(tab, "Repeat", "2 rounds")
  tab.type("Kofi's stroll", "10")
  tab.type("Ama's slack", "5")
  expect thread(tab).starts_with("M0.0 0.0Q360.0 120.0 720.0 40.0Q")
  tab.type("Kofi's stroll", "15")
  expect thread(tab).starts_with("M0.0 0.0Q360.0 180.0 720.0 160.0Q")
  tab.click("Ama lobs it high")
  expect thread(tab).starts_with("M0.0 0.0Q360.0 -20.0 720.0 160.0Q")
  expect tab.texts(css("[aria-label=Ama] .dial span"))[1] == "5"
  expect tab.texts(css("[aria-label=Kofi] .dial span"))[0] == "15"
}

test "a new catcher changes the others' throws, so that the ring stays whole" {
  tab = open_tab("/")
  tab.type("Ama throws to", "Sefu")
  expect tab.texts(css(".route")) == ["Ama → Sefu → Bisi → Tunde → Nia → Kofi → Ama"]
  expect tab.value("Nia throws to") == "kofi" and tab.value("Kofi throws to") == "ama"
}
