#!/usr/bin/env python3
"""Flicks the settings so that they glide on, which a page test's finger can't do."""
import time
import unittest

from support.browser import BrowserTest, wait_for


class Glide(BrowserTest):
    def setUp(self):
        super().setUp()
        self.add_touch_screen()
        self.open_site(width=390, height=844)
        self.click("Back to the start")

        # With so tall a slider, the glide is a long one, and a finger can't miss.
        self.call("""() => {
          document.querySelector(`[aria-label="Ama's slack"]`).style.height = "20000px"
          document.querySelector("aside").scrollTop = 200
        }""")

    def touch(self, kind, *heights, **more):
        self.send("Input.dispatchTouchEvent", type=kind,
                  touchPoints=[{"x": 77, "y": y} for y in heights], **more)

    def tap(self):
        self.touch("touchStart", 700)
        self.touch("touchEnd")

    def after_some_frames(self):
        return self.call("() => [document.querySelector('aside').scrollTop, location.search]",
                         after_frames=5)

    def test_a_tap_that_stops_them_sets_no_slider_and_the_next_tap_does(self):
        self.after_some_frames()
        start = time.time()
        self.touch("touchStart", 740, timestamp=start)
        for step in range(1, 6):
            self.touch("touchMove", 740 - 40 * step, timestamp=start + step * 0.008)
        self.touch("touchEnd", timestamp=start + 0.044)
        wait_for("the glide", lambda: self.call("() => document.querySelector('aside').scrollTop > 450"))

        self.tap()
        wait_for("a rest", lambda: self.after_some_frames() == self.after_some_frames())
        self.assertEqual(self.after_some_frames()[1], "")
        self.tap()
        self.assertIn("ama.10.3-", self.after_some_frames()[1])


unittest.main()
