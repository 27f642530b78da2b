import test_tabs { css, role }
import ./design { Design }
import ./helpers {
  click_under, download, export, harmattan, link_to, on_page, open_at, watchers_link,
}
import ./patterns { first_design }
import ./svg_reader { Area, read_parts, read_picture }

with test_tabs

test "the same settings give the same file, however they were reached" {
  (direct, roundabout) = (open_at(0), open_at(13))
  untouched = export(direct)
  direct.type("Nia's slack", "3")
  roundabout.type("Kofi throws to", "Ama")
  roundabout.type("Nia's slack", "3")
  roundabout.type("Kofi throws to", "Bisi")
  expect export(direct) == export(roundabout)
  expect export(direct) != untouched
}

test "the file has the marks that hang in the gorge, and those of the preview" {
  tab = open_at(48)
  spaces = read_parts(download(tab).text()).spaces
  expect spaces.size == tab.count(css(".yardage .patch")) and spaces.size > 10
  for space in spaces {
    [_, dye, ..] = space else panic("no dye")
    mark = "path[d='{dye.path}'][fill='{on_page(dye.fill)}']"
    expect tab.count(css(".dyed {mark}")) > 0 and tab.count(css(".yardage {mark}")) > 0
  }
}

test "the tile is the size that the dialog says" {
  (choice, width, name) = each(("Strips", 800, "strip"), ("Mirrored", 1440, "mirrored"))
  (rounds, height) = each((2, 480), (3, 720), (4, 960))
  tab = open_at(0)
  click_under(tab, "Repeat", "{rounds} rounds")
  file = download(tab, layout: choice)
  expect tab.has_text(css("dialog"), "one tile of {width} × {height},")
  expect file.name == "one-thread-{name}.svg"
  expect read_picture(file.text()).frame == Area { right: width, bottom: height }
  tab.press("escape")
  expect tab.count(css("dialog")) == 0
}

test "Watchers as strips is a picture of 800 by 480, and of 800 by 720 with 3 rounds" {
  tab = open_at(0)
  expect read_picture(export(tab)).frame == Area { right: 800, bottom: 480 }
  click_under(tab, "Repeat", "3 rounds")
  expect read_picture(export(tab)).frame == Area { right: 800, bottom: 720 }
}

test "a tile of several repeats is the size that the dialog says, and the page says why" {
  set_time_limit(120s)
  (dyes, rounds, repeats, height) = each((5, 2, 5, 2400), (4, 3, 2, 1440), (4, 2, 1, 480))
  why = "With {dyes} dyes, the colors take {repeats} repeats to come round"
  tab = open_at(0, address: link_to(Design { ..first_design, rounds, palette: harmattan(dyes) }))
  tab.click(role(:tab, "Repeat"))
  expect tab.has_text(role(:tabpanel), why) == (repeats > 1)
  file = download(tab)
  expect tab.has_text(css("dialog"), "one tile of 800 × {height},")
  expect tab.has_text(css("dialog"), why) == (repeats > 1)
  expect read_picture(file.text()).frame == Area { right: 800, bottom: height }
}

test "the dialog keeps its layout until a reload, forgets the joins, and neither is a change" {
  chosen = css("dialog [aria-pressed=true]")
  tab = open_at(0, address: watchers_link)
  for control in ["Export", "Mirrored", "Show the joins", "Download SVG"] { tab.click(control) }
  expect tab.is_checked("Show the joins")
  tab.click("Close")
  again = download(tab)
  expect again.name == "one-thread-mirrored.svg" and again == tab.downloads()[0]
  expect tab.texts(chosen) == ["Mirrored"] and tab.has_text(css("dialog"), "1440 × 480")
  expect not tab.is_checked("Show the joins")
  tab.click("Close")
  expect tab.address() == watchers_link and tab.is_disabled("Undo")

  tab.reload()
  tab.click("Export")
  expect tab.texts(chosen) == ["Strips"] and tab.has_text(css("dialog"), "800 × 480")
}
