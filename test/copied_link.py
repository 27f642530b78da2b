#!/usr/bin/env python3
"""Copies links while the address lags or the clipboard refuses, as neither does in a page test."""
import time
import unittest

from support.browser import WATCHERS, BrowserTest, labeled, wait_for


class Link(BrowserTest):
    def setUp(self):
        super().setUp()
        self.open_site()
        self.send("Browser.grantPermissions",
                  permissions=["clipboardReadWrite", "clipboardSanitizedWrite"])
        self.click("Back to the start")

    def hold(self, slider, key, presses):
        self.focus(labeled(slider))
        self.press(key, times=presses)

    def copy(self):
        self.call("() => navigator.clipboard.writeText('')")
        self.click("Copy a link")
        return wait_for("the link", lambda: self.call("() => navigator.clipboard.readText()"))

    def shown(self):
        """The weavers' settings, and the swatch that's marked."""
        return wait_for("the settings", lambda: self.call("""() => {
          return [...document.querySelectorAll(".weaver :is(input, select), .pattern")]
            .map(it => [it.value, it.checked, it.ariaPressed])
        }""", after_frames=2))

    def expect_to_weave(self, link, shown):
        self.visit("about:blank")
        self.visit(link)
        self.assertTrue(self.shown() == shown, f"{link} is another cloth")

    def test_a_surprise_just_after_a_burst_of_changes(self):
        for held in ("Ama's slack", "ArrowLeft", 18), ("Nia's slack", "ArrowLeft", 20), \
                ("Sefu's slack", "ArrowRight", 20):
            self.hold(*held)
            time.sleep(1)
        time.sleep(2)
        self.click("Surprise me")
        time.sleep(0.3)
        link = self.copy()
        self.assertNotIn("?cloth=ama.10.0-kofi.14.12.lob", link)
        self.expect_to_weave(link, self.shown())

    def test_each_kind_of_change_however_far_the_address_lags(self):
        self.call("() => { history.replaceState = () => {} }")
        copies = []
        for change in "Shoal", "slider", "Surprise me", "Undo", "Redo":
            if change == "slider":
                self.hold("Nia's stroll", "ArrowLeft", 1)
            else:
                self.click(change)
            copies.append((self.copy(), self.shown()))
        self.assertEqual(self.call("() => location.search"), "")
        for link, shown in copies:
            self.expect_to_weave(link, shown)

    def test_a_second_copy_before_the_browser_has_answered_the_first(self):
        self.call("""() => {
          const write = navigator.clipboard.writeText.bind(navigator.clipboard)
          navigator.clipboard.writeText = text => write(text).then(() => new Promise(() => {}))
        }""")
        for label in "Copy a link", "Shoal", "Copy a link":
            self.click(label)
            shown = self.shown()
        self.expect_to_weave(self.call("() => navigator.clipboard.readText()"), shown)

    def test_a_refused_copy_leaves_the_link_in_the_address(self):
        self.send("Browser.grantPermissions", permissions=[])  # That denies them all.
        self.assertEqual(self.call("() => location.search"), "")
        self.click("Copy a link")
        notice = "This browser wouldn't copy it. The link is in the address bar."
        wait_for("the notice", lambda: notice in self.call("() => document.body.innerText"))
        self.assertEqual(self.call("() => location.search"), WATCHERS)
        self.assertFalse(self.can_undo())


unittest.main()
