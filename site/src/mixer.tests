import random
import test_tabs { BrowserTab, css, role }
import ./helpers {
  export, indigo_eye, lowest_eye, on_page, open_at, open_by_touch, open_under, thread,
  watchers_link,
}
import ./svg_reader { read_picture }

with test_tabs

const market = "#222a80 #e9a114 #3049b8 #f2247f #222a80 #f6cf6e #100f35 #100f35"

fn enter(tab: BrowserTab, field: Str, text: Str) {
  tab.type(field, text)
  tab.press("enter")
}

fn fields(tab: BrowserTab) -> Text { pots.map(pot => tab.value(title_of(pot))).join(" ") }

fn pickers(tab: BrowserTab) -> Text {
  pots.map(pot => tab.value("{title_of(pot)} picker")).join(" ")
}

fn palette_name(tab: BrowserTab) -> Text { tab.texts(css("h2 small")).join("") }

// This finds it as a screen reader does.
fn description_of(tab: BrowserTab, field: Str) -> Text {
  "#{tab.attribute(field, "aria-describedby") else panic("nothing describes it")}"
}

fn refusal_at(tab: BrowserTab, field: Str) -> Text {
  tab.texts(css("{description_of(tab, field)} [role=alert]")).join("")
}

test "a typed dye recolors the canyon in its place, and typing the old one brings back its name" {
  set_time_limit(120s)
  tab = open_under("Dyes", 72)
  before = thread(tab)
  tab.type("Dye 2", "7FD6C2")
  expect lowest_eye(tab) == "#222a80 #7fd6c2 #222a80 #fbf0d9 #222a80 #100f35 #100f35"
  expect tab.count(css(".dyed [fill='#7fd6c2ff']:first-child + [fill='#222a80ff']")) > 0
  expect palette_name(tab) == "Your own" and tab.count(css(".dyes[aria-pressed=true]")) == 0
  expect tab.texts(css(".count")) == ["72 of 72"] and thread(tab) == before
  tab.type("Dye 2", "#e9a114")
  expect palette_name(tab) == "Market day" and tab.address() == watchers_link
}

test "where a dye is too like the one across the ring, its marks are fine work's color" {
  set_time_limit(120s)
  tab = open_under("Dyes", 72)
  accented = ["#e9a114", "#f2247f", "#fbf0d9"].map(
    accent => css(".dyed [fill='{on_page(accent)}']:first-child + [fill='#222a80ff']")
  )
  (of_dye_5, of_dye_1) = (tab.count(accented[0]), tab.count(accented[1]))
  enter(tab, "Dye 2", "#0b5d3b")
  expect lowest_eye(tab) == "#fbf0d9 #0b5d3b #fbf0d9 #fbf0d9 #0b5d3b #100f35 #fbf0d9"
  expect accented.map(it => tab.count(it)) == [0, of_dye_1, of_dye_5] and of_dye_1 * of_dye_5 > 0
}

test "a refused entry is explained beside its field, and changes nothing" {
  set_time_limit(120s)
  tab = open_under("Dyes", 0)
  for (field, text, why) in [
    ("Dye 6", "#222a80", "That matches its neighbors, dyes 5 and 1."),
    ("Dye 1", "#f6cf6e", "That matches its neighbor, dye 6."),
    ("Dye 2", "#abc", "Use six hex digits, such as #e9a114."),
    ("Dye 3", "teal", "Use six hex digits, such as #3049b8."),
    ("Dye 4", "7fd6c2f", "Use six hex digits, such as #f2247f."),
    ("Ground", "", "Use six hex digits, such as #100f35."),
    ("Ink", "#424242", "Too pale. Ink needs 9:1 contrast with cotton."),
  ] {
    enter(tab, field, text)
    expect refusal_at(tab, field) == why and tab.attribute(field, "aria-invalid") == "true"
    expect pickers(tab) == market and tab.is_disabled("Undo")
  }

  tab.reload()
  expect tab.texts(css(".pattern[aria-pressed=true]")) == ["Watchers"]
}

test "half an entry is refused only when it's left, and the refusal goes at the next step" {
  tab = open_under("Dyes", 0)
  tab.type("Dye 2", "#7fd")
  expect refusal_at(tab, "Dye 2") == ""
  tab.focus("Dye 3")
  expect refusal_at(tab, "Dye 2") != "" and tab.value("Dye 2") == "#7fd"
  tab.click("Hibiscus")
  expect refusal_at(tab, "Dye 2") == "" and tab.value("Dye 2") == "#f2247f"
}

test "a refused entry leaves what could be redone" {
  tab = open_under("Dyes", 0)
  enter(tab, "Dye 2", "7FD6C2")
  tab.click("Undo")
  expect fields(tab) == market
  enter(tab, "Dye 2", "0b5d3b0")
  tab.click("Redo")
  expect tab.value("Dye 2") == "#7fd6c2"
}

test "the keys undo and redo a finished entry, without leaving its field" {
  tab = open_under("Dyes", 0)
  enter(tab, "Dye 2", "0b5d3b")
  enter(tab, "Dye 2", "7FD6C2")
  tab.press("ctrl+z")
  expect tab.value("Dye 2") == "#0b5d3b" and tab.address().contains("0b5d3b")
  tab.press("ctrl+shift+z")
  expect tab.value("Dye 2") == "#7fd6c2"
}

test "a new ink edges the thread and fills the pupils, and leaves the ground alone" {
  set_time_limit(120s)
  tab = open_under("Dyes", 72)
  enter(tab, "Ink", "#414141")
  expect tab.attribute(css(".thread path:first-child"), "stroke") == on_page("#414141")
  expect lowest_eye(tab) == "#222a80 #e9a114 #222a80 #fbf0d9 #222a80 #414141 #414141"
  file = read_picture(export(tab))
  expect file.paths[file.paths.size - 2].stroke == "#414141" and file.ground.color == "#100f35"
  expect file.paths.any(it => it.fill == "#414141")
  expect file.paths.all(it => it.fill != "#100f35" and it.stroke != "#100f35")
}

test "the ground shows only in the export and its preview, and says so" {
  tab = open_under("Dyes", 6)
  enter(tab, "Ground", "#f3e7cd")
  expect tab.has_text(css("#about-7"), "Shows only in the export and its preview.")
  expect tab.count(css(".gorge [fill='#f3e7cdff']")) == 0 and palette_name(tab) == "Your own"
  tab.click("Export")
  expect tab.count(css("#cloth > rect[fill='#f3e7cdff']")) == 1
  expect tab.count(css("#ground > circle[fill='#3049b8ff']")) == 2
}

test "the dyes turn a place at a time, and six turns bring them home" {
  set_time_limit(120s)
  tab = open_under("Dyes", 72)
  tab.click("Turn the dyes")
  expect fields(tab) == "#f6cf6e #222a80 #e9a114 #3049b8 #f2247f #222a80 #100f35 #100f35"
  expect lowest_eye(tab) == "#f2247f #222a80 #f2247f #fbf0d9 #222a80 #100f35 #fbf0d9"
  for _ in 0..5 { tab.click("Turn the dyes") }

  expect palette_name(tab) == "Market day" and tab.address() == watchers_link
  tab.click("Undo")
  expect fields(tab) == "#e9a114 #3049b8 #f2247f #222a80 #f6cf6e #222a80 #100f35 #100f35"
}

test "each picker and each field sets its own color, as one step that's in the address" {
  set_time_limit(120s)
  tab = open_under("Dyes", 0)
  control = each("", " picker")
  for at, pot in pots {
    var wanted = market.words().list()
    wanted[at] = "#102030"
    tab.type("{title_of(pot)}{control}", "#102030")
    tab.focus("Export")
    expect fields(tab) == wanted.join(" ") and pickers(tab) == fields(tab)
    expect tab.address() == watchers_link.replace("market", wanted.join(".").replace("#", ""))
    tab.click("Undo")
    expect fields(tab) == market and tab.is_disabled("Undo")
  }
}

test "a link whose neighboring dyes match is frayed" {
  tab = open_under("Dyes", 0)
  enter(tab, "Dye 2", "#0b5d3b")
  tab.visit(tab.address().replace("0b5d3b", "3049b8"))
  expect tab.is_visible("That link is frayed, so here's another cloth.")
  expect tab.texts(css(".pattern[aria-pressed=true]")) == ["Watchers"]
}

fn in_use(tab: BrowserTab) -> Text { tab.texts(css(".mixer [aria-pressed=true]")).join(" ") }

fn number_refusal(tab: BrowserTab) -> Text {
  tab.texts(css("[aria-describedby=about-in-use] > #about-in-use [role=alert]")).join("")
}

// Those that a screen reader is told are unused.
fn unused(tab: BrowserTab) -> List<Text> {
  pots.map(title_of).filter(field => tab.has_text(css(description_of(tab, field)), "Unused"))
}

fn colors_in(file: Str) -> Text {
  picture = read_picture(file)
  paints = picture.paths.flat_map(it => [it.fill, it.stroke]).filter(it => it != "none")
  found = Set.of(paints + [picture.ground.color, picture.ground.dot_color])
  found.keys().sorted().join(" ")
}

fn dots(tab: BrowserTab) -> Text { read_picture(export(tab)).ground.dot_color }

test "three dyes recolor the canyon in its place, and no others are exported" {
  set_time_limit(120s)
  tab = open_under("Dyes", 72)
  before = thread(tab)
  expect indigo_eye(tab) == "#f2247f #222a80 #f2247f #fbf0d9 #222a80 #100f35 #fbf0d9"
  expect in_use(tab) == "6" and unused(tab).is_empty()
  tab.click("Use 3 dyes")
  expect lowest_eye(tab) == "#3049b8 #e9a114 #3049b8 #fbf0d9 #3049b8 #100f35 #100f35"
  expect indigo_eye(tab) == "#e9a114 #222a80 #e9a114 #fbf0d9 #222a80 #100f35 #fbf0d9"
  expect in_use(tab) == "3" and unused(tab) == ["Dye 4", "Dye 5", "Dye 6"]
  expect fields(tab) == market and palette_name(tab) == "Your own"
  expect tab.texts(css(".count")) == ["72 of 72"] and thread(tab) == before
  for layout in ["Strips", "Mirrored"] {
    expect colors_in(export(tab, layout: layout)) == "#100f35 #222a80 #3049b8 #e9a114 #fbf0d9"
  }
}

test "going back to six brings back the palette's name and its link, and is one step" {
  tab = open_under("Dyes", 0)
  tab.click("Use 3 dyes")
  tab.click("Use 6 dyes")
  expect palette_name(tab) == "Market day" and tab.address() == watchers_link
  tab.click("Undo")
  expect in_use(tab) == "3"
}

test "with four dyes, an accent that's too like its dye gives way" {
  set_time_limit(120s)
  tab = open_under("Dyes", 72)
  tab.click("Use 4 dyes")
  expect lowest_eye(tab) == "#100f35 #e9a114 #100f35 #fbf0d9 #100f35 #100f35 #100f35"
  expect indigo_eye(tab) == "#fbf0d9 #3049b8 #fbf0d9 #fbf0d9 #3049b8 #100f35 #fbf0d9"
  expect tab.count(css(".dyed :is([fill='#f6cf6eff'], [stroke='#f6cf6eff'])")) == 0
  expect tab.texts(css(".tally span")) == ["7 eyes", "22 scales", "13 leaves"]
}

test "two dyes turn by changing places, and the ground's dots are the first" {
  set_time_limit(120s)
  tab = open_under("Dyes", 72)
  tab.click("Use 2 dyes")
  expect lowest_eye(tab) == "#222a80 #e9a114 #222a80 #fbf0d9 #222a80 #100f35 #100f35"
  expect dots(tab) == "#222a80"
  tab.click("Turn the dyes")
  expect fields(tab) == "#e9a114 #222a80 #3049b8 #f2247f #222a80 #f6cf6e #100f35 #100f35"
  expect lowest_eye(tab) == "#e9a114 #222a80 #e9a114 #fbf0d9 #222a80 #100f35 #fbf0d9"
  expect dots(tab) == "#e9a114"
  enter(tab, "Dye 2", "#e9a114")
  expect refusal_at(tab, "Dye 2") == "That matches its neighbor, dye 1."
}

test "a dye may match an unused one, and then a number that would bring them together is refused" {
  tab = open_under("Dyes", 0)
  tab.click("Use 3 dyes")
  enter(tab, "Dye 3", "#222a80")
  expect refusal_at(tab, "Dye 3") == "That matches its neighbor, dye 1."
  enter(tab, "Dye 3", "#f2247f")
  taken = tab.address()
  expect refusal_at(tab, "Dye 3") == "" and tab.value("Dye 3 picker") == "#f2247f"
  tab.click("Use 4 dyes")
  expect number_refusal(tab) == "Can't use 4, since dyes 3 and 4 match."
  expect in_use(tab) == "3" and tab.address() == taken
  tab.click("Undo")
  expect fields(tab) == market and in_use(tab) == "3" and number_refusal(tab) == ""
}

test "a number is refused if its last dye would match the first, even just after an entry" {
  tab = open_under("Dyes", 0)
  tab.type("Dye 2", "#0b5d3b")
  tab.click("Use 5 dyes")
  expect number_refusal(tab) == "Can't use 5, since dyes 5 and 1 match."
  expect in_use(tab) == "6" and tab.value("Dye 2") == "#0b5d3b"
  tab.click("Use 6 dyes")
  expect number_refusal(tab) == ""
  tab.click("Undo")
  expect fields(tab) == market and tab.is_disabled("Undo")
}

test "an unused dye is kept in the link, and makes no difference to the file" {
  set_time_limit(120s)
  tab = open_under("Dyes", 0)
  tab.click("Use 3 dyes")
  file = export(tab)
  enter(tab, "Dye 5", "#f6cf6e")
  expect refusal_at(tab, "Dye 5") == "" and export(tab) == file
  friend = open_at(0, address: tab.address())
  friend.click(role(:tab, "Dyes"))
  expect in_use(friend) == "3" and friend.value("Dye 5") == "#f6cf6e" and export(friend) == file
}

test "a surprise keeps the number, and a named palette or a swatch uses all six" {
  tab = open_under("Dyes", 0)
  tab.click("Use 3 dyes")
  tab.click("Surprise me")
  expect in_use(tab) == "3" and fields(tab) == market
  tab.click(each("Harmattan", "Canoes"))
  expect in_use(tab) == "6" and unused(tab).is_empty() and palette_name(tab) == "Harmattan"
  tab.click("Undo")
  expect in_use(tab) == "3" and fields(tab) == market
}

test "a link whose last dye in use matches its first is frayed" {
  tab = open_under("Dyes", 0)
  tab.click("Use 3 dyes")
  tab.visit(tab.address().replace("3049b8", "222a80"))
  expect tab.is_visible("That link is frayed, so here's another cloth.")
  expect tab.texts(css(".pattern[aria-pressed=true]")) == ["Watchers"]
}

test "on a phone, the cloth is in view beside each color, even with a keyboard's room taken" {
  set_time_limit(120s)
  height = each(740, 420)
  tab = open_by_touch(360, 740)
  tab.type("Throws woven", "6")
  tab.click(role(:tab, "Dyes"))
  tab.resize(360, height)
  for pot in pots {
    enter(tab, title_of(pot), "x")
    (gorge, field) = (tab.bounding_box(css(".gorge")), tab.bounding_box(title_of(pot)))
    expect gorge.y >= 0.0 and gorge.height > 170.0 and field.y + field.height <= F64(height)
    expect not tab.bounding_boxes(css(".stage, [role=tablist]")).any(box => box.overlaps(field))
    expect tab.bounding_boxes(css(".dyed .patch")).count(box => box.overlaps(gorge)) > 2
  }

  expect not tab.overflows_horizontally(css("html, aside"))
}

test "nothing that's pressed or typed at random among the dyes breaks the page" {
  set_time_limit(120s)
  open_under("Dyes", 8).run_random_steps(40)
}

test "Ctrl+Z in a field goes back through the changes in order, even before Enter" {
  held = each("ctrl", "meta")
  tab = open_under("Dyes", 0)
  enter(tab, "Dye 1", "#112233")
  tab.click("Use 3 dyes")
  tab.type("Dye 2", "#445566")
  for (keys, wanted) in [
    ("z", "#112233 #e9a114 3 Your own"),
    ("z", "#112233 #e9a114 6 Your own"),
    ("z", "#222a80 #e9a114 6 Market day"),
    ("shift+z", "#112233 #e9a114 6 Your own"),
    ("shift+z", "#112233 #e9a114 3 Your own"),
    ("shift+z", "#112233 #445566 3 Your own"),
  ] {
    tab.press("{held}+{keys}")
    expect "{tab.value("Dye 1")} {tab.value("Dye 2")} {in_use(tab)} {palette_name(tab)}" == wanted
    expect tab.is_focused("Dye 2")
  }
}

test "the first Ctrl+Z only clears a refused or incomplete entry, and the second undoes" {
  tab = open_under("Dyes", 0)
  tab.click("Use 3 dyes")
  if each(true, false) { enter(tab, "Dye 2", "#3049b8") } else { tab.type("Dye 2", "#30") }
  tab.press("ctrl+z")
  expect fields(tab) == market and refusal_at(tab, "Dye 2") == "" and in_use(tab) == "3"
  tab.press("ctrl+z")
  expect fields(tab) == market and in_use(tab) == "6" and tab.is_focused("Dye 2")
}

data Mix { first_dyes: List<Text>, in_use: Int }

// Every mix that has been made and not replaced, in order. `at` is the one that's shown.
data Timeline { mixes: List<Mix>, at: Int = 0 }

fn Timeline.now(self) -> Mix { @mixes[@at] }

fn Timeline.add(edit self, mix: Mix) {
  @at += 1
  @mixes.truncate(@at)
  @mixes.push(mix)
}

test "whatever is typed, the keys in a field go only through one's own changes, in order" {
  set_time_limit(120s)
  var rng = random.new(each(1, 2, 3))
  var timeline = Timeline { mixes: [Mix { first_dyes: ["#222a80", "#e9a114"], in_use: 6 }] }
  tab = open_under("Dyes", 0)
  for round in 10..22 {
    if rng.below(3) == 0 {
      timeline.add(Mix { ..timeline.now(), in_use: 9 - timeline.now().in_use })
      tab.click("Use {timeline.now().in_use} dyes")
    }

    vat = rng.below(2)
    (field, kind) = ("Dye {vat + 1}", rng.below(4))
    var mix = timeline.now()
    tab.type(field, match kind {
      0 => "#30"
      1 => mix.first_dyes[1 - vat]
      else => "#1122{round}"
    })

    if rng.below(2) == 0 { tab.press("enter") }
    if kind < 2 {
      tab.press("ctrl+z")
    } else {
      mix.first_dyes[vat] = "#1122{round}"
      timeline.add(mix)
    }

    for _ in 0..rng.below(5) {
      is_redo = rng.below(3) == 0
      tab.press(if is_redo { "ctrl+shift+z" } else { "ctrl+z" })
      timeline.at = (timeline.at + (if is_redo { 1 } else { -1 })).clamp(0, timeline.mixes.size - 1)
      expect_shown(tab, timeline)
      expect tab.is_focused(field)
    }

    expect_shown(tab, timeline)
  }
}

fn expect_shown(tab: BrowserTab, timeline: Timeline) {
  mix = timeline.now()
  for control in ["", " picker"] {
    expect [1, 2].map(dye => tab.value("Dye {dye}{control}")) == mix.first_dyes
  }

  expect in_use(tab) == "{mix.in_use}" and tab.count(css(".refusal:not(:empty)")) == 0
  is_market = mix == timeline.mixes[0]
  expect tab.address()
    .contains(if is_market { "market" } else { mix.first_dyes.join(".").replace("#", "") })
  expect tab.is_enabled("Undo") == (timeline.at > 0)
  expect tab.is_enabled("Redo") == (timeline.at < timeline.mixes.size - 1)
}
