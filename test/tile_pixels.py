#!/usr/bin/env python3
"""Downloads the file from the page, and looks at what a browser makes of it."""
import unittest
from itertools import product
from xml.etree import ElementTree

from support.browser import ANTIALIASING, WATCHERS, BrowserTest, off_by

# How many pixels are compared on each side of a join.
MARGIN = 20

COLORWAY = WATCHERS.replace(
    "market", "222a80.0b5d3b.3049b8.f2247f.222a80.f6cf6e.100f35.f3e7cd-veins.plain.iris")

HARMATTAN = "27245f.e9a114.a3341b.f6d995.5e1d2d.ee7622.25101c.25101c"
CARNIVAL = "?cloth=ama.10.21-kofi.14.10.lob-bisi.18.4.lob-tunde.17.17-nia.20.17-sefu.11.23.lob"


def uncut(svg, width, height):
    """What the tile holds, drawn on past its edges, where the frame cuts it off."""
    root = ElementTree.fromstring(svg)
    size = {"width": str(width + MARGIN), "height": str(height + MARGIN)}
    root.attrib.update(size, viewBox="0 0 {width} {height}".format(**size))
    tile = root.find(".//*[@id='tile']")
    flat, dotted, *strips = tile
    flat.attrib.update(size, x="0", y="0")
    tile[:] = [flat]
    group = "{http://www.w3.org/2000/svg}g"
    for left, top in product((0, width), (0, height)):
        ElementTree.SubElement(tile, group, transform=f"translate({left} {top})").append(dotted)
    for left in 0, width:
        ElementTree.SubElement(tile, group, transform=f"translate({left})").extend(strips)
    return ElementTree.tostring(root)


class Tile(BrowserTest):
    def without_joins(self, file, width, height):
        reference = self.folder / "uncut.svg"
        reference.write_bytes(uncut(file.read_bytes(), width, height))
        return self.as_background(reference, width + MARGIN, height + MARGIN)

    def expect_tile(self, file, width, height):
        tiled = self.as_background(file, width + 480, height + 240)
        size = "() => [document.images[0].naturalWidth, document.images[0].naturalHeight]"
        self.assertEqual(self.call(size), [width, height])
        for x in range(0, tiled.width, 5):
            for y in range(0, tiled.height, 5):
                self.assertEqual(tiled.color_at(x, y), tiled.color_at(x % width, y % height))

        whole = self.without_joins(file, width, height)
        for step in range(-MARGIN, MARGIN):
            row = [(x, height + step) for x in range(width)]
            column = [(width + step, y) for y in range(height)]
            for line in row, column:
                self.assertLess(off_by(tiled, whole, line), ANTIALIASING, f"a seam from {line[0]}")

    def test_watchers_as_strips(self):
        self.expect_tile(self.export(["Watchers"], "Strips"), 800, 480)

    def test_watchers_with_three_rounds(self):
        self.expect_tile(self.export(["Repeat", "3 rounds"], "Strips"), 800, 720)

    def test_carnival_mirrored(self):
        self.expect_tile(self.export(["Carnival"], "Mirrored"), 1440, 960)

    def test_a_colorway_on_a_pale_ground_as_strips(self):
        self.expect_colorway("Strips", 800)

    def test_a_colorway_on_a_pale_ground_mirrored(self):
        self.expect_colorway("Mirrored", 1440)

    def test_four_dyes_with_three_rounds(self):
        self.expect_tile(self.export([], "Strips", f"{CARNIVAL}-3-4.{HARMATTAN}"), 800, 1440)

    def test_the_longest_tile_as_strips(self):
        self.expect_tile(self.export([], "Strips", f"{CARNIVAL}-4-5.{HARMATTAN}"), 800, 4800)

    def test_the_longest_tile_mirrored(self):
        """Chromium softens a repeated picture of over 2048² pixels, so the rest sets the standard."""
        file = self.export([], "Mirrored", f"{CARNIVAL}-4-5.{HARMATTAN}")
        tiled = self.as_background(file, 1440 + MARGIN, 4800 + MARGIN)
        whole = self.without_joins(file, 1440, 4800)

        def worst(rows):
            return max(off_by(tiled, whole, [(x, y) for x in range(1440)]) for y in rows)

        self.assertLess(worst(range(4800 - MARGIN, 4800 + MARGIN)), worst(range(100, 4700, 50)))

    def expect_colorway(self, layout, width):
        file = self.export([], layout, COLORWAY)
        self.assertIn('fill="#f3e7cd"', file.read_text())
        self.expect_tile(file, width, 480)


unittest.main()
