#!/usr/bin/env python3
"""Undoes from a color's field in the ways that a page test can't."""
import unittest

from support.browser import CTRL, BrowserTest


class Undo(BrowserTest):
    def setUp(self):
        super().setUp()
        self.open_site()
        for label in "Back to the start", "Dyes":
            self.click(label)
        self.type("#hex-0", "#112233")
        self.press("Enter")
        self.click("Use 3 dyes")
        self.type("#hex-1", "#445566")

    def shown(self):
        return self.call("""() => {
          const parts = document.querySelectorAll("#hex-0, #hex-1, .mixer [aria-pressed=true]")
          return [...parts].map(it => it.value || it.textContent).join(" ")
        }""", after_frames=2)

    def type(self, field, text):
        self.call("field => document.querySelector(field).select()", field, after_frames=2)
        self.send("Input.insertText", text=text)

    def expect_steps_back(self, **key):
        """The key is given in DevTools' own words, since it's none that `press` knows."""
        for wanted in "3 #112233 #e9a114", "6 #112233 #e9a114", "6 #222a80 #e9a114":
            self.send("Input.dispatchKeyEvent", type="keyDown", **key)
            self.assertEqual(self.shown(), wanted)

    def test_by_the_browsers_own_menu(self):
        self.expect_steps_back(commands=["undo"])

    def test_on_a_russian_keyboard(self):
        self.expect_steps_back(key="я", code="KeyZ", windowsVirtualKeyCode=90, modifiers=CTRL)


unittest.main()
