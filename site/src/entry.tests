// Typing or picking a color, and what's said when it's refused.
import test_tabs { css }
import ./helpers { open_under, watchers_link }
import ./mixer_helpers { enter, fields, market, pickers, refusal_at, titles }

with test_tabs

test "each picker and each field sets its own color, as one step that's in the address" {
  set_time_limit(120s)
  tab = open_under("Dyes", 0)
  control = each("", " picker")
  for at, title in titles {
    var wanted = market.words().list()
    wanted[at] = "#102030"
    tab.type("{title}{control}", "#102030")
    tab.focus("Export")
    expect fields(tab) == wanted.join(" ") and pickers(tab) == fields(tab)
    expect tab.address() == watchers_link.replace("market", wanted.join(".").replace("#", ""))
    tab.click("Undo")
    expect fields(tab) == market and tab.is_disabled("Undo")
  }
}

test "a refused entry is explained beside its field, and changes nothing" {
  set_time_limit(120s)
  tab = open_under("Dyes", 0)
  for (field, text, why) in [
    ("Dye 6", "#222a80", "That matches its neighbors, dyes 5 and 1."),
    ("Dye 1", "#f6cf6e", "That matches its neighbor, dye 6."),
    ("Dye 2", "#abc", "Use six hex digits, such as #e9a114."),
    ("Dye 3", "teal", "Use six hex digits, such as #3049b8."),
    ("Dye 4", "7fd6c2f", "Use six hex digits, such as #f2247f."),
    ("Ground", "", "Use six hex digits, such as #100f35."),
    ("Ink", "#424242", "Too pale. Ink needs 9:1 contrast with cotton."),
  ] {
    enter(tab, field, text)
    expect refusal_at(tab, field) == why and tab.attribute(field, "aria-invalid") == "true"
    expect pickers(tab) == market and tab.is_disabled("Undo")
  }

  tab.reload()
  expect tab.texts(css(".pattern[aria-pressed=true]")) == ["Watchers"]
}

test "half an entry is refused only when it's left, and the refusal goes at the next step" {
  tab = open_under("Dyes", 0)
  tab.type("Dye 2", "#7fd")
  expect refusal_at(tab, "Dye 2") == ""
  tab.focus("Dye 3")
  expect refusal_at(tab, "Dye 2") != "" and tab.value("Dye 2") == "#7fd"
  tab.click("Hibiscus")
  expect refusal_at(tab, "Dye 2") == "" and tab.value("Dye 2") == "#f2247f"
}

test "spaces round the digits are ignored, and the entry is in the address even before Enter" {
  tab = open_under("Dyes", 0)
  tab.type("Dye 2", "")
  tab.paste("Dye 2", " 7FD6C2 ")
  expect tab.value("Dye 2") == " 7FD6C2 "
  expect tab.address().ends_with("-2-222a80.7fd6c2.3049b8.f2247f.222a80.f6cf6e.100f35.100f35")
  tab.press("enter")
  expect tab.value("Dye 2") == "#7fd6c2"
  tab.click("Undo")
  expect tab.value("Dye 2") == "#e9a114" and tab.is_disabled("Undo")
}

test "a refused pick is explained, but leaves the field nothing for Ctrl+Z to clear first" {
  tab = open_under("Dyes", 0)
  tab.click("Use 3 dyes")
  tab.type("Dye 2 picker", "#3049b8")
  tab.focus("Dye 2")
  expect refusal_at(tab, "Dye 2") == "That matches its neighbor, dye 3."
  expect fields(tab) == market and tab.attribute("Dye 2", "aria-invalid") != "true"
  tab.press("ctrl+z")
  expect refusal_at(tab, "Dye 2") == "" and tab.is_disabled("Undo")
}
