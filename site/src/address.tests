// The design in the address: how it gets there, and what a reload, a copy or a bad link gives.
import test_tabs { css, open_tab, role }
import ./helpers { click_under, export, open_at, open_under, thread, watchers_link }
import ./mixer_helpers { enter }

with test_tabs

test "each kind of change goes into the address by itself, and so do its Undo and Redo" {
  (topic, control, typed, from, to) = each(
    ("Weavers", "Nia's stroll", "19", "nia.12.20", "nia.19.20"),
    ("Weavers", "Nia's slack", "3", "nia.12.20", "nia.12.3"),
    (
      "Weavers",
      "Bisi throws to",
      "Sefu",
      "tunde.10.16.lob-nia.12.20-sefu.16.4",
      "sefu.16.4-nia.12.20-tunde.10.16.lob",
    ),
    ("Weavers", "Nia lobs it high", "", "nia.12.20", "nia.12.20.lob"),
    ("Repeat", "3 rounds", "", "-2-", "-3-"),
    ("Dyes", "Indigo vat", "", "market", "vat"),
    ("Fillings", "Plain for scales", "", "market", "market-iris.plain.veins"),
  )
  tab = open_at(0)
  tab.click(role(:tab, topic))
  if typed.is_empty() { tab.click(control) } else { tab.type(control, typed) }
  expect tab.address() == watchers_link.replace(from, to)
  tab.click("Undo")
  expect tab.address() == watchers_link
  tab.click("Redo")
  expect tab.address() == watchers_link.replace(from, to)
}

test "a reload and a copied link both weave the same cloth" {
  set_time_limit(120s)
  tab = open_at(0)
  tab.type("Bisi's stroll", "19")
  tab.type("Ama throws to", "Tunde")
  click_under(tab, "Dyes", "Harmattan")
  click_under(tab, "Repeat", "3 rounds")
  tab.click("Sefu lobs it high")
  file = export(tab)
  tab.reload()
  expect export(tab) == file
  tab.click("Copy a link")
  query = (tab.copied() else "").cut('?').1 else panic("the link has no design")
  expect export(open_tab("/?{query}", browser: "friend")) == file
}

test "a copied link has the cloth that's shown, even if nothing was changed" {
  tab = open_at(0, address: each("/", "/?cloth=frayed"))
  tab.click("Copy a link")
  expect (tab.copied() else "").ends_with(watchers_link)
}

test "a damaged link says so, and shows the first cloth" {
  tab = open_at(6, address: "/?cloth=ama.10")
  expect tab.is_visible("That link is frayed, so here's another cloth.")
  expect thread(tab) == thread(open_at(6))
}

test "a link whose neighboring dyes match is frayed" {
  tab = open_under("Dyes", 0)
  enter(tab, "Dye 2", "#0b5d3b")
  tab.visit(tab.address().replace("0b5d3b", "3049b8"))
  expect tab.is_visible("That link is frayed, so here's another cloth.")
  expect tab.texts(css(".pattern[aria-pressed=true]")) == ["Watchers"]
}

test "a link whose last dye in use matches its first is frayed" {
  tab = open_under("Dyes", 0)
  tab.click("Use 3 dyes")
  tab.visit(tab.address().replace("3049b8", "222a80"))
  expect tab.is_visible("That link is frayed, so here's another cloth.")
  expect tab.texts(css(".pattern[aria-pressed=true]")) == ["Watchers"]
}

test "a link has one spelling, and any other is frayed" {
  (ending, is_frayed) = each(
    ("222a80.7fd6c2.3049b8.f2247f.222a80.f6cf6e.100f35.100f35", false),
    ("222a80.7FD6C2.3049b8.f2247f.222a80.f6cf6e.100f35.100f35", true),
    ("222a80.e9a114.3049b8.f2247f.222a80.f6cf6e.100f35.100f35", true),
    ("market-iris.spots.veins", true),
  )
  tab = open_at(0, address: watchers_link.replace("market", ending))
  expect tab.is_visible("That link is frayed, so here's another cloth.") == is_frayed
  expect tab.texts(css(".pattern[aria-pressed=true]")).has("Watchers") == is_frayed
  tab.click(role(:tab, "Dyes"))
  expect tab.value("Dye 2") == (if is_frayed { "#e9a114" } else { "#7fd6c2" })
}
