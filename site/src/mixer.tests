// What the eight colors do to the cloth.
import test_tabs { css }
import ./helpers { export, lowest_eye, on_page, open_under, thread, watchers_link }
import ./mixer_helpers { enter, fields, palette_name }
import ./svg_reader { read_picture }

with test_tabs

test "a typed dye recolors the canyon in its place, and typing the old one brings back its name" {
  set_time_limit(120s)
  tab = open_under("Dyes", 72)
  before = thread(tab)
  tab.type("Dye 2", "7FD6C2")
  expect lowest_eye(tab) == "#222a80 #7fd6c2 #222a80 #fbf0d9 #222a80 #100f35 #100f35"
  expect tab.count(css(".dyed [fill='#7fd6c2ff']:first-child + [fill='#222a80ff']")) > 0
  expect palette_name(tab) == "Your own" and tab.count(css(".dyes[aria-pressed=true]")) == 0
  expect tab.texts(css(".count")) == ["72 of 72"] and thread(tab) == before
  tab.type("Dye 2", "#e9a114")
  expect palette_name(tab) == "Market day" and tab.address() == watchers_link
}

test "where a dye is too like the one across the ring, its marks are fine work's color" {
  set_time_limit(120s)
  tab = open_under("Dyes", 72)
  accented = ["#e9a114", "#f2247f", "#fbf0d9"].map(
    accent => css(".dyed [fill='{on_page(accent)}']:first-child + [fill='#222a80ff']")
  )
  (of_dye_5, of_dye_1) = (tab.count(accented[0]), tab.count(accented[1]))
  enter(tab, "Dye 2", "#0b5d3b")
  expect lowest_eye(tab) == "#fbf0d9 #0b5d3b #fbf0d9 #fbf0d9 #0b5d3b #100f35 #fbf0d9"
  expect accented.map(it => tab.count(it)) == [0, of_dye_1, of_dye_5] and of_dye_1 * of_dye_5 > 0
}

test "a new ink edges the thread and fills the pupils, and leaves the ground alone" {
  set_time_limit(120s)
  tab = open_under("Dyes", 72)
  enter(tab, "Ink", "#414141")
  expect tab.attribute(css(".thread path:first-child"), "stroke") == on_page("#414141")
  expect lowest_eye(tab) == "#222a80 #e9a114 #222a80 #fbf0d9 #222a80 #414141 #414141"
  file = read_picture(export(tab))
  expect file.paths[file.paths.size - 2].stroke == "#414141" and file.ground.color == "#100f35"
  expect file.paths.any(it => it.fill == "#414141")
  expect file.paths.all(it => it.fill != "#100f35" and it.stroke != "#100f35")
}

test "the ground shows only in the export and its preview, and says so" {
  tab = open_under("Dyes", 6)
  enter(tab, "Ground", "#f3e7cd")
  expect tab.has_text(css("#about-7"), "Shows only in the export and its preview.")
  expect tab.count(css(".gorge [fill='#f3e7cdff']")) == 0 and palette_name(tab) == "Your own"
  tab.click("Export")
  expect tab.count(css("#cloth > rect[fill='#f3e7cdff']")) == 1
  expect tab.count(css("#ground > circle[fill='#3049b8ff']")) == 2
}

test "the dyes turn a place at a time, and six turns bring them home" {
  set_time_limit(120s)
  tab = open_under("Dyes", 72)
  tab.click("Turn the dyes")
  expect fields(tab) == "#f6cf6e #222a80 #e9a114 #3049b8 #f2247f #222a80 #100f35 #100f35"
  expect lowest_eye(tab) == "#f2247f #222a80 #f2247f #fbf0d9 #222a80 #100f35 #fbf0d9"
  for _ in 0..5 { tab.click("Turn the dyes") }

  expect palette_name(tab) == "Market day" and tab.address() == watchers_link
  tab.click("Undo")
  expect fields(tab) == "#e9a114 #3049b8 #f2247f #222a80 #f6cf6e #222a80 #100f35 #100f35"
}

test "nothing that's pressed or typed at random among the dyes breaks the page" {
  set_time_limit(120s)
  open_under("Dyes", 8).run_random_steps(40)
}
