// Undo and Redo, by their buttons, by the keys, and from inside a color's field.
import random
import test_tabs { BrowserTab, css }
import ./helpers { click_under, open_at, open_under, thread }
import ./mixer_helpers { enter, fields, in_use, market, palette_name, refusal_at }

with test_tabs

test "Undo and Redo go a change at a time, and skip what changed nothing" {
  tab = open_at(6)
  first = thread(tab)
  click_under(tab, "Dyes", "Market day")
  expect tab.is_disabled("Undo")
  tab.click("Ama lobs it high")
  second = thread(tab)
  tab.type("Ama's slack", "1")
  tab.click("Undo")
  expect thread(tab) == second
  tab.press("ctrl+z")
  expect thread(tab) == first and tab.is_disabled("Undo") and not tab.is_checked("Ama lobs it high")
  tab.click("Redo")
  expect thread(tab) == second
  click_under(tab, "Repeat", "4 rounds")
  expect tab.is_disabled("Redo")
}

test "a refused entry leaves what could be redone" {
  tab = open_under("Dyes", 0)
  enter(tab, "Dye 2", "7FD6C2")
  tab.click("Undo")
  expect fields(tab) == market
  enter(tab, "Dye 2", "0b5d3b0")
  tab.click("Redo")
  expect tab.value("Dye 2") == "#7fd6c2"
}

test "the keys undo and redo a finished entry, without leaving its field" {
  tab = open_under("Dyes", 0)
  enter(tab, "Dye 2", "0b5d3b")
  enter(tab, "Dye 2", "7FD6C2")
  tab.press("ctrl+z")
  expect tab.value("Dye 2") == "#0b5d3b" and tab.address().contains("0b5d3b")
  tab.press("ctrl+shift+z")
  expect tab.value("Dye 2") == "#7fd6c2"
}

test "Ctrl+Z in a field goes back through the changes in order, even before Enter" {
  held = each("ctrl", "meta")
  tab = open_under("Dyes", 0)
  enter(tab, "Dye 1", "#112233")
  tab.click("Use 3 dyes")
  tab.type("Dye 2", "#445566")
  for (keys, wanted) in [
    ("z", "#112233 #e9a114 3 Your own"),
    ("z", "#112233 #e9a114 6 Your own"),
    ("z", "#222a80 #e9a114 6 Market day"),
    ("shift+z", "#112233 #e9a114 6 Your own"),
    ("shift+z", "#112233 #e9a114 3 Your own"),
    ("shift+z", "#112233 #445566 3 Your own"),
  ] {
    tab.press("{held}+{keys}")
    expect "{tab.value("Dye 1")} {tab.value("Dye 2")} {in_use(tab)} {palette_name(tab)}" == wanted
    expect tab.is_focused("Dye 2")
  }
}

test "the first Ctrl+Z only clears a refused or incomplete entry, and the second undoes" {
  tab = open_under("Dyes", 0)
  tab.click("Use 3 dyes")
  if each(true, false) { enter(tab, "Dye 2", "#3049b8") } else { tab.type("Dye 2", "#30") }
  tab.press("ctrl+z")
  expect fields(tab) == market and refusal_at(tab, "Dye 2") == "" and in_use(tab) == "3"
  tab.press("ctrl+z")
  expect fields(tab) == market and in_use(tab) == "6" and tab.is_focused("Dye 2")
}

test "Ctrl+Shift+Z replaces a refused entry, unless there's nothing to redo" {
  why = "That matches its neighbor, dye 3."
  tab = open_under("Dyes", 0)
  enter(tab, "Dye 2", "#7fd6c2")
  tab.press("ctrl+z")
  for (shown, refusal) in [("#7fd6c2", ""), ("#3049b8", why)] {
    enter(tab, "Dye 2", "#3049b8")
    expect refusal_at(tab, "Dye 2") == why
    tab.press("ctrl+shift+z")
    expect tab.value("Dye 2") == shown and refusal_at(tab, "Dye 2") == refusal
  }
}

data Mix { first_dyes: List<Text>, in_use: Int }

// Every mix that has been made and not replaced, in order. `at` is the one that's shown.
data Timeline { mixes: List<Mix>, at: Int = 0 }

fn Timeline.now(self) -> Mix { @mixes[@at] }

fn Timeline.add(edit self, mix: Mix) {
  @at += 1
  @mixes.truncate(@at)
  @mixes.push(mix)
}

fn expect_shown(tab: BrowserTab, timeline: Timeline) {
  mix = timeline.now()
  for control in ["", " picker"] {
    expect [1, 2].map(dye => tab.value("Dye {dye}{control}")) == mix.first_dyes
  }

  expect in_use(tab) == "{mix.in_use}" and tab.count(css(".refusal:not(:empty)")) == 0
  is_market = mix == timeline.mixes[0]
  expect tab.address()
    .contains(if is_market { "market" } else { mix.first_dyes.join(".").replace("#", "") })
  expect tab.is_enabled("Undo") == (timeline.at > 0)
  expect tab.is_enabled("Redo") == (timeline.at < timeline.mixes.size - 1)
}

test "whatever is typed, the keys in a field go only through one's own changes, in order" {
  set_time_limit(120s)
  var rng = random.new(each(1, 2, 3))
  var timeline = Timeline { mixes: [Mix { first_dyes: ["#222a80", "#e9a114"], in_use: 6 }] }
  tab = open_under("Dyes", 0)
  for round in 10..22 {
    if rng.below(3) == 0 {
      timeline.add(Mix { ..timeline.now(), in_use: 9 - timeline.now().in_use })
      tab.click("Use {timeline.now().in_use} dyes")
    }

    vat = rng.below(2)
    (field, kind) = ("Dye {vat + 1}", rng.below(4))
    var mix = timeline.now()
    tab.type(field, match kind {
      0 => "#30"
      1 => mix.first_dyes[1 - vat]
      else => "#1122{round}"
    })

    if rng.below(2) == 0 { tab.press("enter") }
    if kind < 2 {
      tab.press("ctrl+z")
    } else {
      mix.first_dyes[vat] = "#1122{round}"
      timeline.add(mix)
    }

    for _ in 0..rng.below(5) {
      is_redo = rng.below(3) == 0
      tab.press(if is_redo { "ctrl+shift+z" } else { "ctrl+z" })
      timeline.at = (timeline.at + (if is_redo { 1 } else { -1 })).clamp(0, timeline.mixes.size - 1)
      expect_shown(tab, timeline)
      expect tab.is_focused(field)
    }

    expect_shown(tab, timeline)
  }
}
