#!/usr/bin/env python3
"""Looks at the end of Watchers on the screen, so whatever hides the cloth fails here."""
import unittest
from statistics import mean

from support.browser import BrowserTest, difference, wait_for

COTTON, INK, OCHRE, INDIGO = "#fbf0d9", "#100f35", "#e9a114", "#222a80"

# Each throw's depths at the west and east rims, its sag, and its thrower's color.
LAST_ROUND = {
    67: (2640, 2680, 180, "#ff5c9d"),
    68: (2864, 2680, -120, "#ffc53d"),
    69: (2864, 2760, 80, "#4fdcc8"),
    70: (2848, 2760, -160, "#ff8a4c"),
    71: (2848, 2840, 200, "#b5a2ff"),
    72: (2880, 2840, 40, "#b4e25a"),
}


def along(throw, columns, below=0):
    west, east, sag, _ = LAST_ROUND[throw]
    return [(x, west + (east - west + 4 * sag * (1 - x / 720)) * x / 720 + below) for x in columns]


def area(left, top, right, bottom):
    return [(x, y) for x in range(left, right) for y in range(top, bottom)]


class Canyon(BrowserTest):
    def setUp(self):
        super().setUp()
        self.open_site(pixel_ratio=2)  # Then the thread's core and edges each fill whole pixels.
        self.click("Skip to the end")
        wait_for("the view to reach the end", self.look)

    def placing(self):
        """The drawing's scale, and where its origin is on the screen, a few frames from now."""
        return self.call("""() => {
          const { a, e, f } = document.querySelector(".weaving").getScreenCTM()
          return [a, e, f].map(it => it * devicePixelRatio)
        }""", after_frames=5)

    def look(self):
        """Takes a screenshot, and says whether the gorge was at rest, with its end in view."""
        self.scale, self.left, self.top = before = self.placing()
        self.screen = self.screenshot()
        return self.placing() == before and self.top + 3044 * self.scale < self.screen.height

    def share(self, color, points):
        """How many of these points of the drawing show a color, from 0 to 1."""
        shown = (self.screen.color_at(self.left + x * self.scale, self.top + y * self.scale)
                 for x, y in points)
        return mean(difference(it, bytes.fromhex(color[1:])) <= 12 for it in shown)

    def test_the_thread_is_a_pale_line_with_a_dark_edge_on_each_side(self):
        middle = range(300, 420)
        for below, color in (-1.7, INK), (0, COTTON), (1.7, INK):
            self.assertGreater(self.share(color, along(72, middle, below)), 0.9, color)

    def test_the_lowest_eye_is_ochre_between_its_ripples_and_has_a_pale_iris(self):
        for ripples in area(200, 2930, 290, 2990), area(460, 2930, 540, 2980):
            self.assertGreater(self.share(OCHRE, ripples), 0.5)
            self.assertGreater(self.share(INDIGO, ripples), 0.2)
        self.assertGreater(self.share(COTTON, area(330, 2927, 420, 3017)), 0.35)

    def test_the_other_dyes_show_too(self):
        cloth = area(100, 2450, 620, 2900)
        for dye in "#3049b8", "#f2247f", "#f6cf6e":
            self.assertGreater(self.share(dye, cloth), 0.005, dye)

    def test_a_round_lights_up_in_its_throwers_colors(self):
        self.focus(".weaving")
        self.press("ArrowLeft")
        caption = "() => document.querySelector('.caption').textContent"
        wait_for("throw 72", lambda: self.call(caption) == "Throw 72, from Sefu to Ama")
        wait_for("the view to rest", self.look)

        # A throw is covered where a later one crosses it, or runs beside it.
        for throw, (*_, color) in LAST_ROUND.items():
            self.assertGreater(self.share(color, along(throw, range(720))), 0.5, f"throw {throw}")

    def test_the_keyboard_focus_is_a_ring_round_the_view_and_nothing_within_it(self):
        unfocused = self.screen
        self.press("x")
        self.focus(".weaving", scrolls=False)
        wait_for("the view to rest", self.look)
        width, height = self.call("""() => {
          const { width, height } = document.querySelector(".gorge").getBoundingClientRect()
          return [width, height].map(it => Math.round(it * devicePixelRatio))
        }""")

        for inset, color in (4, "#14132f"), (9, COTTON), (14, "#14132f"):
            across = [[(x, y) for x in range(width)] for y in (inset, height - inset)]
            down = [[(x, y) for y in range(height)] for x in (inset, width - inset)]
            for side in across + down:
                before, after = (mean(bytes(screen.color_at(*at)).hex() == color[1:] for at in side)
                                 for screen in (unfocused, self.screen))
                self.assertLess(before, 0.2)
                self.assertGreater(after, 0.8)  # Its corners are round, and the thread crosses it.

        for x in range(30, width - 30):
            at = x, height // 3
            self.assertLessEqual(difference(unfocused.color_at(*at), self.screen.color_at(*at)), 12)

    def test_the_ring_covers_no_tag_in_a_narrow_window(self):
        self.resize(360, 740, pixel_ratio=2)
        self.focus(".weaving")
        self.press("ArrowLeft")
        wait_for("the tags", lambda: self.call("() => document.querySelector('.tag') != null"))
        wait_for("the view to rest", self.look)

        # The ring runs down through Nia's tag.
        self.assertGreater(self.share(COTTON, area(-144, 2865, -126, 2875)), 0.3)
        self.assertEqual(self.share(COTTON, area(-144, 2833, -126, 2843)), 0)


unittest.main()
