#!/usr/bin/env python3
"""Downloads the file from the page, and scales it, or fills another drawing with its pattern."""
import unittest

from support.browser import ANTIALIASING, BrowserTest, difference, off_by

GROUND, DOT = (0x10, 0x0f, 0x35), (0x30, 0x49, 0xb8)


class Reuse(BrowserTest):
    def test_the_ground_has_two_dots_in_each_square(self):
        tiled = self.as_background(self.export([], "Strips"), 840, 520)
        for left in 0, 780, 800:
            for top in range(0, 520, 20):
                spots = (5, 5), (15, 15), (15, 5), (5, 15), (8, 5), (0, 0), (19, 19)
                self.assertEqual([tiled.color_at(left + x, top + y) for x, y in spots],
                                 [DOT] * 2 + [GROUND] * 5)

    def test_nothing_shows_through_a_scaled_background(self):
        file = self.export([], "Strips")
        for size in "533px", "211px", "auto 333px", "533px 400px":
            dark, pale = (self.as_background(file, 600, 420, size, it) for it in ("black", "white"))
            self.assertLessEqual(difference(dark.rgba, pale.rgba), 1, size)

    def test_a_scaled_background_has_no_line_at_its_joins(self):
        tiled = self.as_background(self.export([], "Strips"), 1100, 700, "533px")
        for join in 533, 1066:
            for x in join - 1, join:
                self.assertEqual({tiled.color_at(x, y) for y in range(700)}, {GROUND})

        def step(y):
            return sum(difference(tiled.color_at(x, y - 1), tiled.color_at(x, y)) for x in range(533))

        for join in 320, 640:
            nearby = [step(y) for y in range(join - 10, join + 10) if abs(y - join) > 1]
            for y in join - 1, join, join + 1:
                self.assertLess(step(y), 1.2 * max(nearby), f"a line at {y}")

    def test_the_longest_tile_fills_a_rectangle_in_another_drawing(self):
        """It's halved, since Chromium softens a pattern of over 2048² pixels."""
        file = self.export(["Carnival", "Dyes", "Harmattan", "Use 5 dyes"], "Mirrored")
        tiled = self.as_background(file, 800, 2480, "720px")
        defs = file.read_text().partition("<defs>")[2].partition("</defs>")[0]
        filled = self.show(f"""<svg width="800" height="2480" viewBox="0 0 1600 4960">
          <defs>{defs}</defs><rect width="1600" height="4960" fill="url(#cloth)"/></svg>""", 800, 2480)
        for y in *range(0, 2380, 50), *range(2380, 2480):
            self.assertLess(off_by(tiled, filled, [(x, y) for x in range(800)]), ANTIALIASING, y)


unittest.main()
