#!/usr/bin/env python3
"""Moves about in Chromium's own color picker, which a page test can only set in one go."""
import unittest

from support.browser import CTRL, BrowserTest, labeled, wait_for


class Picker(BrowserTest):
    def setUp(self):
        super().setUp()
        self.open_site()
        for label in "Pause", "Dyes":
            self.click(label)
        self.first_colors = self.colors()

    def colors(self):
        """All those that the canyon's cloth is filled with."""
        return set(self.call("""() => {
          return [...document.querySelectorAll(".dyed path")].map(it => it.getAttribute("fill"))
        }""", after_frames=2))

    def refusal(self):
        return self.call("() => document.querySelector('.refusal:not(:empty)')?.textContent")

    def is_open(self):
        return self.call("() => document.querySelector('input:open') != null")

    def open_picker(self, label):
        self.focus(labeled(label))
        self.press(" ")
        wait_for("the picker to open", self.is_open)

    def close_picker(self):
        self.press("Enter")
        wait_for("the picker to close", lambda: not self.is_open())

    def move(self, key):
        """Takes a long step, and waits for the canyon to follow. A picker is deaf as it opens."""
        before = self.colors()
        wait_for("the canyon to follow", lambda: self.press(key, modifiers=CTRL) or self.colors() != before)

    def test_the_canyon_follows_each_move_and_all_are_one_step(self):
        self.open_picker("Dye 2 picker")
        for _ in range(3):
            self.move("ArrowDown")
        self.close_picker()
        picked = self.call("() => document.querySelector('#hex-1').value")
        self.assertIn(f"{picked}ff", self.colors() - self.first_colors)
        wait_for("the link", lambda: picked[1:] in self.call("() => location.search"))
        self.click("Undo")
        self.assertEqual(self.colors(), self.first_colors)
        self.assertFalse(self.can_undo())

    def test_one_that_ends_on_too_pale_an_ink_changes_nothing(self):
        self.open_picker("Ink picker")
        self.move("ArrowUp")
        wait_for("a refusal", lambda: self.press("ArrowUp", modifiers=CTRL) or self.refusal())
        self.close_picker()
        self.assertEqual(self.colors(), self.first_colors)
        self.assertIn("Too pale", self.refusal())
        self.assertFalse(self.can_undo())


unittest.main()
