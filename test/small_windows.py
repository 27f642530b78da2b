#!/usr/bin/env python3
"""Tries every control in windows of many sizes, which is too many steps for a page test."""
import unittest
from itertools import product

from support.browser import BrowserTest, wait_for

REM = 16

# The sizes at which site/src/app.css changes the layout, in rem. Change the two files together.
WIDTH_LIMITS = {"phone": 27, "stacked": 34.5, "squeezed": 41.5, "stacked if upright": 52,
                "tight bar": 60}
HEIGHT_LIMITS = {"lowest": 17, "short title": 24, "low": 30}


def both_sides(limits):
    return [int(size * REM) + past for size in limits.values() for past in (0, 1)]


WIDTHS = sorted([320, 360, 480, 568, 600, 740, 1280, *both_sides(WIDTH_LIMITS)])
HEIGHTS = sorted([180, 240, 320, 420, 540, 640, 844, *both_sides(HEIGHT_LIMITS)])

# Between these the page stops scrolling, and the settings start to. Chromium can stall for good if
# it's taken through them faster than it draws, so the size before each is drawn first.
FRAGILE_HEIGHTS = both_sides({"lowest": HEIGHT_LIMITS["lowest"]})

TAUT = "?cloth=ama.10.0-kofi.10.0-bisi.10.0-tunde.10.0-nia.10.0-sefu.10.0-2-market"

# Lists what's wrong with the controls in some part of the page.
FAULTS = """part => {
  const faults = []
  const all = selector => [...document.querySelectorAll(`:is(${part}) :is(${selector})`)]
    .filter(it => it.checkVisibility())
  const name = it => it.ariaLabel ?? (it.id || it.textContent)
  const shows = (it, inset) => {
    const { x, y, width, height } = it.getBoundingClientRect()
    const across = [x + inset, x + width - inset].map(at => [at, y + height / 2])
    const down = [y + inset, y + height - inset].map(at => [x + width / 2, at])
    return [...across, ...down].every(at => it.contains(document.elementFromPoint(...at)))
  }
  const canShow = (it, inset) => ["center", "end", "start"].some(block => {
    it.scrollIntoView({ block })
    return shows(it, inset)
  })

  for (const it of all("button, input, select"))
    if (!canShow(it, 2)) faults.push(`${name(it)} can't be reached`)
  for (const it of all(".weaver"))
    if (!canShow(it, 1)) faults.push(`${name(it)}'s card is never all in view`)
  for (const it of all("input[type=range]"))
    if (it.offsetWidth < 72) faults.push(`${name(it)} is ${it.offsetWidth} wide`)
  for (const it of all("[aria-label=Tempo]"))
    if (it.offsetWidth < 80) faults.push("the tempo can't be read")
  for (const it of all(".gorge"))
    if (it.offsetHeight < 72) faults.push("the canyon is a slit")
  for (const it of [document.documentElement, ...all(".transport, aside, .weaver, footer, .row")])
    if (it.scrollWidth > it.clientWidth) faults.push(`${it.className || it.tagName} spills sideways`)
  return faults
}"""


class Windows(BrowserTest):
    def expect_no_faults(self, part):
        faults = []
        for width, height in product(WIDTHS, HEIGHTS):
            if height in FRAGILE_HEIGHTS:
                self.call("() => {}", after_frames=2)
            self.resize(width, height)
            faults += [f"{width} × {height}: {it}" for it in self.call(FAULTS, part)]
        self.assertFalse(faults[:12], f"{len(faults)} in all")

    def try_every_control(self):
        self.open_site(TAUT)
        self.click("Back to the start")
        self.call("() => document.querySelector('.gorge').dispatchEvent(new WheelEvent('wheel', { bubbles: true }))")
        wait_for("the button to keep up", lambda: self.call("() => document.querySelector('.notices button') != null"))
        self.expect_no_faults("main")
        for topic in "Dyes", "Fillings", "Repeat":
            self.click(topic)
            self.expect_no_faults("[role=tabpanel]")
        self.click("Export")
        wait_for("the dialog", lambda: self.call("() => document.querySelector('dialog')?.open"))
        self.expect_no_faults("dialog")

    def test_with_a_mouse(self):
        self.try_every_control()

    def test_by_touch(self):
        self.add_touch_screen()
        self.try_every_control()

    def expect_caption(self, text, is_seen):
        caption = """() => {
          const it = document.querySelector(".caption")
          return [it.textContent, it.checkVisibility({ opacityProperty: true })]
        }"""
        self.assertEqual(self.call(caption, after_frames=2), [text, is_seen])
        spoken = self.send("Accessibility.getFullAXTree")["nodes"]
        self.assertIn(text, [it.get("name", {}).get("value") for it in spoken if not it["ignored"]])

    def test_the_lowest_windows_hide_the_hint_but_not_from_a_screen_reader(self):
        for height, shows_hint in (272, False), (273, True):
            self.open_site(width=640, height=height)
            self.click("Skip to the end")
            self.expect_caption("Point at the thread to follow it from hand to hand", shows_hint)
            self.focus(".weaving")
            self.press("ArrowLeft")
            self.expect_caption("Throw 72, from Sefu to Ama", is_seen=True)


unittest.main()
