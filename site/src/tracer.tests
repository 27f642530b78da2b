import test_tabs { css, wait }
import ./helpers { open_at, thread }

with test_tabs

test "the keys follow the thread through all six pairs of hands" {
  tab = open_at(6)
  var captions = List<Text>()
  for _ in 0..6 {
    tab.press_in(css(".weaving"), "shift+left")
    captions.append(tab.texts(css(".caption")))
  }

  expect captions.reversed() == [
    "Throw 1, from Ama to Kofi",
    "Throw 2, from Kofi to Bisi",
    "Throw 3, from Bisi to Tunde",
    "Throw 4, from Tunde to Nia",
    "Throw 5, from Nia to Sefu",
    "Throw 6, from Sefu to Ama",
  ]
  expect tab.texts(css(".tag text")) == ["Ama", "Kofi", "Bisi", "Tunde", "Nia", "Sefu"]

  // The throw that's lit most is the first piece of the thread, in Ama's pink.
  lit = css(".lit.held path:last-child")
  expect thread(tab).starts_with(tab.attribute(lit, "d") else "nothing")
  expect tab.attribute(lit, "stroke") == "#ff5c9d"
}

test "the keys can follow the thread right up to a shuttle that's paused in the air" {
  tab = open_at(4)
  for _ in 0..3 {
    tab.click("Weave")
    wait(370ms)
    tab.click("Pause")
    tab.press_in(css(".weaving"), "right")
    expect tab.texts(css(".caption")) == ["Throw 5, from Nia to Sefu"]
  }
}

test "with no thread, there's nothing to follow" {
  tab = open_at(0)
  tab.press_in(css(".weaving"), "right")
  expect tab.texts(css(".caption")) == ["Ama has the shuttle, and is ready to throw"]
}

test "the pointer picks up the thread where it's drawn, and lets go when it leaves" {
  tab = open_at(1)
  tab.resize(each(1280, 390), 800)
  tab.type("Kofi's stroll", "10")
  tab.type("Ama's slack", "10")
  wait(1s)

  // The throw's middle is at (360, 120).
  tab.point_at(css(".weaving"), 360.0, 120.0)
  expect tab.texts(css(".caption")) == ["Throw 1, from Ama to Kofi"]
  tab.point_at(css(".weaving"), 360.0, 90.0)
  expect tab.count(css(".bead")) == 0
  tab.point_at(css(".weaving"), 360.0, 125.0)
  expect tab.count(css(".bead")) == 1
  tab.hover("Weave")
  expect tab.count(css(".bead")) == 0
}

test "on the page, the pointer keeps to its throw where another is nearer" {
  // Ama's throw and Kofi's cross at (360, 60). By x = 400 hers is at 61.7, and his at 57.8.
  turns = "ama.10.4-kofi.10.0-bisi.10.0-tunde.10.0-nia.10.0-sefu.10.0"
  (start, past_crossing, caption) =
    each((15.6, 56.0, "Throw 1, from Ama to Kofi"), (76.7, 63.0, "Throw 2, from Kofi to Bisi"))
  tab = open_at(2, address: "/?cloth={turns}-2-market")
  wait(1s)
  tab.point_at(css(".weaving"), 60.0, start)
  tab.point_at(css(".weaving"), 400.0, past_crossing)
  expect tab.texts(css(".caption")) == [caption]
}

test "the bead is on the spot that's held, and goes if that thread is unwoven" {
  tab = open_at(2)
  tab.type("Kofi's stroll", "10")
  tab.press_in(css(".weaving"), "shift+left")
  expect tab.attribute(css("#bead"), "transform") == "translate(720.0 40.0)"

  // P starts a finished cloth afresh, and leaves the focus on the canyon.
  tab.click("Skip to the end")
  tab.press_in(css(".weaving"), "left")
  expect tab.texts(css(".caption")) == ["Throw 72, from Sefu to Ama"]
  tab.press("p")
  wait(1s)
  expect tab.texts(css(".caption")) == ["Point at the thread to follow it from hand to hand"]
  expect tab.count(css("#bead")) == 0
}
