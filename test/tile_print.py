#!/usr/bin/env python3
"""Downloads the file from the page, opens it, and prints it to a PDF."""
import base64
import re
import unittest
import zlib

from support.browser import BrowserTest


def drawing_in(pdf):
    """The PDF's commands, which Chromium compresses."""
    streams = re.findall(rb"(?s)/FlateDecode\n/Length \d+>> stream\n(.*?)\nendstream", pdf)
    return b"".join(zlib.decompress(it) for it in streams)


class Print(BrowserTest):
    def expect_vectors(self, file, width, height):
        self.visit(file.as_uri())
        size = "() => ['width', 'height'].map(it => document.documentElement[it].baseVal.value)"
        self.assertEqual(self.call(size), [width, height])
        pdf = base64.b64decode(self.send("Page.printToPDF")["data"])
        self.assertEqual(len(re.findall(rb"/Subtype\s*/Image", pdf)), 0, "it has bitmaps")

        # A blank sheet has none either. The ground has two dots in each 20 × 20, of four curves each.
        self.assertGreater(drawing_in(pdf).count(b" c\n"), width * height // 400 * 8)

    def test_watchers_as_strips(self):
        self.expect_vectors(self.export([], "Strips"), 800, 480)

    def test_the_longest_tile_mirrored(self):
        file = self.export(["Carnival", "Dyes", "Harmattan", "Use 5 dyes"], "Mirrored")
        self.expect_vectors(file, 1440, 4800)


unittest.main()
