import test_tabs { BrowserTab, css, open_blank_tab, open_tab, wait }
import ./helpers { open_at, thread }

with test_tabs

fn count(tab: BrowserTab) -> Text { tab.value("Throws woven") }

test "the page opens weaving, and Pause holds the shuttle in the air" {
  tab = open_tab("/")
  wait(2.5s)
  tab.click("Pause")
  held = thread(tab)
  wait(5s)
  expect tab.texts(css(".count")) == ["25 of 72"] and thread(tab) == held
}

test "someone who asks for less motion gets the finished cloth" {
  tab = open_blank_tab()
  tab.set_reduced_motion(true)
  tab.visit("/")
  expect count(tab) == "72" and tab.is_visible("Weave")
}

test "each tempo has its own pace" {
  (tempo, woven) = each(("Linger", "1"), ("Steady", "3"), ("Hurry", "15"))
  tab = open_at(0)
  tab.type("Tempo", tempo)
  tab.click("Weave")
  wait(6.3s)
  expect count(tab) == woven
}

test "every press of One throw adds one, however quickly they come" {
  tab = open_at(5)
  for _ in 0..3 { tab.click("One throw") }
  wait(10s)
  expect count(tab) == "8" and tab.is_visible("Weave")
}

test "the weaving stops at the end, and Weave then starts afresh" {
  tab = open_at(71)
  tab.click("Weave")
  wait(5s)
  expect count(tab) == "72" and tab.is_disabled("One throw")
  tab.click("Weave")
  expect count(tab) == "0" and tab.count(css(".gorge .patch")) == 0
}

test "watching and skipping weave the same cloth" {
  (watched, skipped) = (open_at(0), open_at(6))
  for _ in 0..6 {
    watched.click("One throw")
    wait(3s)
  }

  expect thread(watched) == thread(skipped)
  expect watched.count(css(".gorge .patch path")) == skipped.count(css(".gorge .patch path"))
}

test "dye blooms only once the shuttle has closed a space" {
  // Kofi's straight throw back cuts Ama's deep curve near the west rim.
  tab = open_at(1)
  tab.type("Ama's slack", "24")
  tab.type("Kofi's slack", "0")
  tab.type("Bisi's stroll", "10")
  tab.click("One throw")
  wait(1s)
  expect tab.count(css(".gorge .patch")) == 0
  wait(0.5s)
  expect tab.count(css(".blooming .patch")) == 1 and tab.count(css(".dyed .patch")) == 0
  wait(1s)
  expect tab.count(css(".blooming .patch")) == 0 and tab.count(css(".dyed .patch")) == 1
}

test "N plays one throw, and P plays on" {
  tab = open_at(0)
  tab.press("n")
  wait(5s)
  expect tab.texts(css(".count")) == ["1 of 72"]
  tab.press("p")
  expect tab.is_visible("Pause")
}
