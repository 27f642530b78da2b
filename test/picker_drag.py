#!/usr/bin/env python3
"""Moves about in Chromium's own color picker, which a page test can only set in one go."""
import unittest

from support.browser import BrowserTest, wait_for

KEY_CODES = {"Enter": 13, " ": 32, "ArrowUp": 38, "ArrowDown": 40}


class Picker(BrowserTest):
    def setUp(self):
        super().setUp()
        self.open_site()
        self.send("Emulation.setFocusEmulationEnabled", enabled=True)
        for label in "Pause", "Dyes":
            self.click(label)
        self.first_colors = self.colors()

    def press(self, key, modifiers=0):
        for kind in "keyDown", "keyUp":
            self.send("Input.dispatchKeyEvent", type=kind, key=key, modifiers=modifiers,
                      windowsVirtualKeyCode=KEY_CODES[key])

    def colors(self):
        """All those that the canyon's cloth is filled with."""
        return set(self.call("""async () => {
          for (let frame = 0; frame < 2; frame++) await new Promise(requestAnimationFrame)
          return [...document.querySelectorAll(".dyed path")].map(it => it.getAttribute("fill"))
        }"""))

    def can_undo(self):
        self.colors()
        return self.call("""() => !document.querySelector("[aria-label=Undo]")
          .matches(":disabled, [aria-disabled=true]")""")

    def refusal(self):
        return self.call("() => document.querySelector('.refusal:not(:empty)')?.textContent")

    def is_open(self):
        return self.call("() => document.querySelector('input:open') != null")

    def open_picker(self, label):
        self.call("label => document.querySelector(`[aria-label='${label}']`).focus()", label)
        self.press(" ")
        wait_for("the picker to open", self.is_open)

    def close_picker(self):
        self.press("Enter")
        wait_for("the picker to close", lambda: not self.is_open())

    def move(self, key):
        """Takes a long step, and waits for the canyon to follow. A picker is deaf as it opens."""
        before = self.colors()
        wait_for("the canyon to follow", lambda: self.press(key, modifiers=2) or self.colors() != before)

    def test_the_canyon_follows_each_move_and_all_are_one_step(self):
        self.open_picker("Dye 2 picker")
        for _ in range(3):
            self.move("ArrowDown")
        self.close_picker()
        picked = self.call("() => document.querySelector('#hex-1').value")
        self.assertIn(f"{picked}ff", self.colors() - self.first_colors)
        wait_for("the link", lambda: picked[1:] in self.call("() => location.search"))
        self.click("Undo")
        self.assertEqual(self.colors(), self.first_colors)
        self.assertFalse(self.can_undo())

    def test_one_that_ends_on_too_pale_an_ink_changes_nothing(self):
        self.open_picker("Ink picker")
        self.move("ArrowUp")
        wait_for("a refusal", lambda: self.press("ArrowUp", modifiers=2) or self.refusal())
        self.close_picker()
        self.assertEqual(self.colors(), self.first_colors)
        self.assertIn("Too pale", self.refusal())
        self.assertFalse(self.can_undo())


unittest.main()
