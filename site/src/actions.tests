import test_tabs { css, open_tab, role, wait }
import ./helpers { click_under, export, open_at, thread, watchers_link }

with test_tabs

test "a reload and a copied link both weave the same cloth" {
  set_time_limit(120s)
  tab = open_at(0)
  tab.type("Bisi's stroll", "19")
  tab.type("Ama throws to", "Tunde")
  click_under(tab, "Dyes", "Harmattan")
  click_under(tab, "Repeat", "3 rounds")
  tab.click("Sefu lobs it high")
  file = export(tab)
  tab.reload()
  expect export(tab) == file
  tab.click("Copy a link")
  query = (tab.copied() else "").cut('?').1 else panic("the link has no design")
  expect export(open_tab("/?{query}", browser: "friend")) == file
}

test "a damaged link says so, and shows the first cloth" {
  tab = open_at(6, address: "/?cloth=ama.10")
  expect tab.is_visible("That link is frayed, so here's another cloth.")
  expect thread(tab) == thread(open_at(6))
}

test "a whole drag of a slider is one step" {
  tab = open_at(2)
  before = tab.value("Ama's slack")
  tab.point_at("Ama's slack", 50.0, 12.0)
  tab.pointer_down()
  for x in [35.0, 20.0, 0.0] { tab.point_at("Ama's slack", x, 12.0) }
  tab.pointer_up()
  expect tab.value("Ama's slack") == "0" and tab.address().contains("ama.10.0-")
  tab.click("Undo")
  expect tab.value("Ama's slack") == before and tab.is_disabled("Undo")
}

test "a drag that's interrupted, as by a phone call, is still there after a reload" {
  tab = open_at(0)
  tab.finger_down("Ama's slack", 50.0, 12.0)
  tab.finger_move("Ama's slack", 0.0, 12.0)
  tab.cancel_touch()
  expect tab.value("Ama's slack") == "0"
  wait(1s)
  tab.reload()
  expect tab.value("Ama's slack") == "0"
}

test "however each drag ends, it goes into the address, and is a step of its own" {
  set_time_limit(120s)
  tab = open_at(0, address: watchers_link.replace("ama.10.18", "ama.10.0"))
  for (slider, at_most) in [("Ama's stroll", "ama.20.0-"), ("Ama's slack", "ama.10.24-")] {
    for (first, second) in [(true, false), (false, true), (true, true), (false, false)] {
      // The second drag puts the slider back, which a browser may take for no change.
      for (x, habit, is_cut_short) in [(150.0, at_most, first), (0.0, "ama.10.0-", second)] {
        tab.finger_down(slider, 50.0, 12.0)
        tab.finger_move(slider, x, 12.0)
        if is_cut_short { tab.cancel_touch() } else { tab.finger_up() }
        expect tab.address().contains(habit)
      }

      for habit in [at_most, "ama.10.0-"] {
        tab.click("Undo")
        expect tab.address().contains(habit)
      }
    }
  }
}

test "so does a key that puts a slider back after an interrupted drag" {
  tab = open_at(0)
  tab.finger_down("Ama's stroll", 50.0, 12.0)
  tab.finger_move("Ama's stroll", 150.0, 12.0)
  tab.cancel_touch()
  tab.press_in("Ama's stroll", "home")
  expect tab.address() == watchers_link
}

test "N plays one throw, and P plays on" {
  tab = open_at(0)
  tab.press("n")
  wait(5s)
  expect tab.texts(css(".count")) == ["1 of 72"]
  tab.press("p")
  expect tab.is_visible("Pause")
}

test "each kind of change goes into the address by itself, and so do its Undo and Redo" {
  (topic, control, typed, from, to) = each(
    ("Weavers", "Nia's stroll", "19", "nia.12.20", "nia.19.20"),
    ("Weavers", "Nia's slack", "3", "nia.12.20", "nia.12.3"),
    (
      "Weavers",
      "Bisi throws to",
      "Sefu",
      "tunde.10.16.lob-nia.12.20-sefu.16.4",
      "sefu.16.4-nia.12.20-tunde.10.16.lob",
    ),
    ("Weavers", "Nia lobs it high", "", "nia.12.20", "nia.12.20.lob"),
    ("Repeat", "3 rounds", "", "-2-", "-3-"),
    ("Dyes", "Indigo vat", "", "market", "vat"),
    ("Fillings", "Plain for scales", "", "market", "market-iris.plain.veins"),
  )
  tab = open_at(0)
  tab.click(role(:tab, topic))
  if typed.is_empty() { tab.click(control) } else { tab.type(control, typed) }
  expect tab.address() == watchers_link.replace(from, to)
  tab.click("Undo")
  expect tab.address() == watchers_link
  tab.click("Redo")
  expect tab.address() == watchers_link.replace(from, to)
}

test "a copied link has the cloth that's shown, even if nothing was changed" {
  tab = open_at(0, address: each("/", "/?cloth=frayed"))
  tab.click("Copy a link")
  expect (tab.copied() else "").ends_with(watchers_link)
}
