import test_tabs { BrowserTab, css, wait }
import ./design { Design, Habit }
import ./dye { DyePlan }
import ./helpers { design_of, export, mark_selector, open_at, taut }
import ./print { patches }
import ./svg_reader { number }
import ./thread { throws }
import ./weaving { throws_in_gorge }

with test_tabs

const busy = "ama.13.7.lob-tunde.19.22-nia.11.15-kofi.17.0-bisi.15.19.lob-sefu.18.11-3-harmattan"

test "every closed space hangs in its place in the gorge, with all its marks in order" {
  design = design_of(busy)
  tab = open_at(10, address: "/?cloth={busy}")
  closed = patches(throws(design, 0, 10), DyePlan(design))
  expect tab.count(css(".gorge .patch")) == closed.size and closed.size > 10
  for at, patch in closed {
    marks = patch.marks(design.palette, design.fillings).map(mark_selector)
    group = ".dyed > :nth-child({at + 1})[transform='translate(0 {patch.origin()})']"
    expect tab.count(css("{group} > {marks.join(" + ")}:last-child")) == 1
  }
}

// Kofi's straight throw back has just cut Ama's deep curve, and the dye is still spreading.
fn open_blooming() -> BrowserTab {
  turns = "ama.10.24-kofi.10.0-bisi.10.0-tunde.10.0-nia.10.0-sefu.10.0"
  tab = open_at(1, address: "/?cloth={turns}-2-market")
  tab.type("Tempo", "Linger")
  tab.click("One throw")
  wait(4s)
  tab
}

test "the thread is drawn over the dye, settled or blooming, and in register with it" {
  tab = open_blooming()
  expect tab.count(css(".land > .dyed:last-child")) == 1
  expect tab.count(css(".land ~ .weaving > .blooming ~ .thread")) == 1
  expect tab.count(css(".thread > path[stroke='#100f35ff'] + path[stroke='#fbf0d9ff']")) == 1
  expect tab.attribute(css(".land"), "viewBox") == tab.attribute(css(".weaving"), "viewBox")
  expect tab.bounding_box(css(".land")) == tab.bounding_box(css(".weaving"))
}

fn drop(tab: BrowserTab, attribute: Str) -> F64 {
  number(tab.attribute(css("#bloom-0 circle"), attribute) else "missing")
}

test "dye spreads from inside its space, until it has reached both tips" {
  tab = open_blooming()
  expect tab.attribute(css(".blooming"), "clip-path") == "url(#bloom-0)"

  // The two throws cross at x = 60, and share Kofi's peg.
  tips = [Point { x: 60.0, y: 76.7 }, Point { x: 720.0, y: 40.0 }]
  center = Point { x: drop(tab, "cx"), y: drop(tab, "cy") }
  expect center.distance_to(Point { x: 390.0, y: 159.0 }) < 20.0
  expect tips.all(tip => 0.0 < drop(tab, "r") < tip.distance_to(center))
  wait(1.9s)
  expect tips.all(tip => drop(tab, "r") > tip.distance_to(center))
}

test "the drawing is long enough for the whole thread, at the most extreme settings" {
  habit = Habit { stroll: each(10, 20), slack: 24, lobs: each(false, true) }
  for throw in throws(Design { habits: [habit; 6], rounds: each(2, 3, 4) }, 0, throws_in_gorge) {
    for x in 0..=canyon_width by 20 {
      expect F64(top) < throw.curve.depth(F64(x)) < F64(top + height)
    }
  }
}

test "just the new spaces bloom, each through its own drop, as they'll be once they've settled" {
  cloth = each(busy, "{busy}-spots.veins.plain")
  design = design_of(cloth)
  before = patches(throws(design, 0, 9), DyePlan(design))
  fresh = patches(throws(design, 0, 10), DyePlan(design)).filter(patch => not before.has(patch))
  tab = open_at(9, address: "/?cloth={cloth}")
  tab.click("One throw")
  wait(1.7s)
  expect tab.count(css(".dyed .patch")) == before.size
  expect tab.count(css(".blooming")) == fresh.size and fresh.size > 1
  for at, patch in fresh {
    marks = patch.marks(design.palette, design.fillings).map(mark_selector)
    clipped = "[clip-path='url(#bloom-{at})'] > #bloom-{at}"
    group = "[transform='translate(0 {patch.origin()})']"
    expect tab.count(css("{clipped} + {group} > {marks.join(" + ")}")) == 1
  }
}

fn says_nothing_closes(tab: BrowserTab) -> Bool {
  tab.has_text(css(".stage [role=status]"), "closes nothing")
}

test "the canyon says that the thread closes nothing, until the design closes something" {
  tab = open_at(24, address: taut)
  expect says_nothing_closes(tab) and tab.has_text(css(".stage"), "more slack")
  tab.press_in(css(".weaving"), "left")
  expect tab.texts(css(".caption")) == ["Throw 24, from Sefu to Ama"] and says_nothing_closes(tab)
  expect not export(tab).contains("closes nothing")

  tab.type("Ama's slack", "12")
  expect tab.texts(css(".tally span")) == ["4 eyes", "6 scales", "0 leaves"]
  expect not says_nothing_closes(tab)
}

test "it goes by the design, and not by how far the weaving has got" {
  tab = open_at(0, address: taut)
  expect says_nothing_closes(tab)
  tab.click("Watchers")
  expect tab.count(css(".gorge .patch")) == 0 and not says_nothing_closes(tab)
}
