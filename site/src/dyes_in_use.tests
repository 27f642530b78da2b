// Choosing how many dyes are in use.
import test_tabs { BrowserTab, css, role }
import ./helpers { export, indigo_eye, lowest_eye, open_at, open_under, thread, watchers_link }
import ./mixer_helpers {
  enter, fields, in_use, market, number_refusal, palette_name, refusal_at, unused,
}
import ./svg_reader { read_picture }

with test_tabs

fn colors_in(file: Str) -> Text {
  picture = read_picture(file)
  paints = picture.paths.flat_map(it => [it.fill, it.stroke]).filter(it => it != "none")
  found = Set.of(paints + [picture.ground.color, picture.ground.dot_color])
  found.keys().sorted().join(" ")
}

fn dots(tab: BrowserTab) -> Text { read_picture(export(tab)).ground.dot_color }

test "three dyes recolor the canyon in its place, and no others are exported" {
  set_time_limit(120s)
  tab = open_under("Dyes", 72)
  before = thread(tab)
  expect indigo_eye(tab) == "#f2247f #222a80 #f2247f #fbf0d9 #222a80 #100f35 #fbf0d9"
  expect in_use(tab) == "6" and unused(tab).is_empty()
  tab.click("Use 3 dyes")
  expect lowest_eye(tab) == "#3049b8 #e9a114 #3049b8 #fbf0d9 #3049b8 #100f35 #100f35"
  expect indigo_eye(tab) == "#e9a114 #222a80 #e9a114 #fbf0d9 #222a80 #100f35 #fbf0d9"
  expect in_use(tab) == "3" and unused(tab) == ["Dye 4", "Dye 5", "Dye 6"]
  expect fields(tab) == market and palette_name(tab) == "Your own"
  expect tab.texts(css(".count")) == ["72 of 72"] and thread(tab) == before
  for layout in ["Strips", "Mirrored"] {
    expect colors_in(export(tab, layout: layout)) == "#100f35 #222a80 #3049b8 #e9a114 #fbf0d9"
  }
}

test "going back to six brings back the palette's name and its link, and is one step" {
  tab = open_under("Dyes", 0)
  tab.click("Use 3 dyes")
  tab.click("Use 6 dyes")
  expect palette_name(tab) == "Market day" and tab.address() == watchers_link
  tab.click("Undo")
  expect in_use(tab) == "3"
}

test "with four dyes, an accent that's too like its dye gives way" {
  set_time_limit(120s)
  tab = open_under("Dyes", 72)
  tab.click("Use 4 dyes")
  expect lowest_eye(tab) == "#100f35 #e9a114 #100f35 #fbf0d9 #100f35 #100f35 #100f35"
  expect indigo_eye(tab) == "#fbf0d9 #3049b8 #fbf0d9 #fbf0d9 #3049b8 #100f35 #fbf0d9"
  expect tab.count(css(".dyed :is([fill='#f6cf6eff'], [stroke='#f6cf6eff'])")) == 0
  expect tab.texts(css(".tally span")) == ["7 eyes", "22 scales", "13 leaves"]
}

test "two dyes turn by changing places, and the ground's dots are the first" {
  set_time_limit(120s)
  tab = open_under("Dyes", 72)
  tab.click("Use 2 dyes")
  expect lowest_eye(tab) == "#222a80 #e9a114 #222a80 #fbf0d9 #222a80 #100f35 #100f35"
  expect dots(tab) == "#222a80"
  tab.click("Turn the dyes")
  expect fields(tab) == "#e9a114 #222a80 #3049b8 #f2247f #222a80 #f6cf6e #100f35 #100f35"
  expect lowest_eye(tab) == "#e9a114 #222a80 #e9a114 #fbf0d9 #222a80 #100f35 #fbf0d9"
  expect dots(tab) == "#e9a114"
  enter(tab, "Dye 2", "#e9a114")
  expect refusal_at(tab, "Dye 2") == "That matches its neighbor, dye 1."
}

test "a dye may match an unused one, and then a number that would bring them together is refused" {
  tab = open_under("Dyes", 0)
  tab.click("Use 3 dyes")
  enter(tab, "Dye 3", "#222a80")
  expect refusal_at(tab, "Dye 3") == "That matches its neighbor, dye 1."
  enter(tab, "Dye 3", "#f2247f")
  taken = tab.address()
  expect refusal_at(tab, "Dye 3") == "" and tab.value("Dye 3 picker") == "#f2247f"
  tab.click("Use 4 dyes")
  expect number_refusal(tab) == "Can't use 4, since dyes 3 and 4 match."
  expect in_use(tab) == "3" and tab.address() == taken
  tab.click("Undo")
  expect fields(tab) == market and in_use(tab) == "3" and number_refusal(tab) == ""
}

test "a number is refused if its last dye would match the first, even just after an entry" {
  tab = open_under("Dyes", 0)
  tab.type("Dye 2", "#0b5d3b")
  tab.click("Use 5 dyes")
  expect number_refusal(tab) == "Can't use 5, since dyes 5 and 1 match."
  expect in_use(tab) == "6" and tab.value("Dye 2") == "#0b5d3b"
  tab.click("Use 6 dyes")
  expect number_refusal(tab) == ""
  tab.click("Undo")
  expect fields(tab) == market and tab.is_disabled("Undo")
}

test "a number that's refused for several pairs names the first from dye 1" {
  tab = open_under("Dyes", 0)
  tab.click("Use 2 dyes")
  enter(tab, "Dye 4", "#3049b8")
  tab.click("Use 5 dyes")
  expect number_refusal(tab) == "Can't use 5, since dyes 3 and 4 match." and in_use(tab) == "2"
}

test "an unused dye is kept in the link, and makes no difference to the file" {
  set_time_limit(120s)
  tab = open_under("Dyes", 0)
  tab.click("Use 3 dyes")
  file = export(tab)
  enter(tab, "Dye 5", "#f6cf6e")
  expect refusal_at(tab, "Dye 5") == "" and export(tab) == file
  friend = open_at(0, address: tab.address())
  friend.click(role(:tab, "Dyes"))
  expect in_use(friend) == "3" and friend.value("Dye 5") == "#f6cf6e" and export(friend) == file
}

test "a surprise keeps the number, and a named palette or a swatch uses all six" {
  tab = open_under("Dyes", 0)
  tab.click("Use 3 dyes")
  tab.click("Surprise me")
  expect in_use(tab) == "3" and fields(tab) == market
  tab.click(each("Harmattan", "Canoes"))
  expect in_use(tab) == "6" and unused(tab).is_empty() and palette_name(tab) == "Harmattan"
  tab.click("Undo")
  expect in_use(tab) == "3" and fields(tab) == market
}
