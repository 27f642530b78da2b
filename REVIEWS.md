# Reviews

## 2027-01-08, of b23fde0

Two bugs, both in the controls. None was found in the cloth or the file. All was tried on the
released page in Chromium 156, with real key, mouse and touch events.

### Bugs

**1. In a color's field, Ctrl+Z undoes changes out of order, or stops undoing.**

- Input: open Watchers, under Dyes. Type `#112233` for dye 1, and press Enter. Use 3 dyes. Type
  `#445566` for dye 2, which shows at once, and don't press Enter. Press Ctrl+Z three times.
- Right: dye 2 goes back, then six dyes are in use, and then dye 1 goes back, which is Market day.
  README.md says that Ctrl+Z undoes a change, and the ticket that a change of number is one step to
  undo. That's just what happens if Enter is pressed after dye 2.
- Seen: the first press takes back dye 2. The second skips the change of number, takes back dye 1,
  and moves the focus to dye 1's field. That leaves #222a80 with 3 dyes in use, a design that was
  never made. More presses do nothing, and Redo is disabled. The Undo button then puts #112233 *back*.
- Also: from Watchers, use 3 dyes, type `#3049b8` for dye 2, and press Enter. It's refused, which
  should leave no step. Ctrl+Z clears the entry, but five more presses never undo the 3 dyes.

**2. Just after a burst of changes, "Copy a link" copies an earlier cloth, and says it's this one.**

- Input: open Watchers. Hold ← on Ama's slack and then on Nia's, and → on Sefu's, each to its end,
  with a second between them. That's 58 changes. Three seconds later press "Surprise me", and about
  0.3 s after that, "Copy a link".
- Right: the link is the surprise's. README.md says that a link holds the whole design.
- Seen: the page says "Copied. That link weaves this same cloth." The clipboard has the cloth from
  before the surprise, `?cloth=ama.10.0-kofi.14.12.lob-bisi.16.8-tunde.10.16.lob-nia.12.0-sefu.16.24-2-market`.
  A reload 0.2 s after the surprise, in place of the copy, loses it.
- It takes a quick hand. It needs about 50 changes in the last few seconds, or Ctrl+Z held for 3 s,
  and then the copy within half a second of the last change. The address is right after that.

### For the owner to decide

1. **Should the file stay sharp in print?** Its paths are vectors, but Chromium prints its pattern as
   a bitmap. Watchers as strips becomes 601 × 361 pixels in a PDF, and Carnival with 5 dyes, mirrored,
   562 × 1869 on a sheet of 16 × 52 inches. On a screen of 300 dpi the second is plainly blurred.
   Carnival's same paths, outside the pattern, stay vectors and are sharp. README.md warns only that
   the largest tiles are "a little soft". No printer's own software was tried.
2. **Should spots show on a pale dye?** They're always cotton. Use 2 dyes, set dye 1 to #fbf0d9, and
   give every family Spots. On dye 1, the large spots show only their centers, and the small ones
   vanish, so parts of those spaces look plain.
3. **Is the ragged end still acceptable with 2 dyes?** Neighbors are allowed to match there, and now
   do so more often. At the top of Watchers, no pair matches with 6 dyes, one does with 3, and three
   do with 2. One of those shares 568 of the canyon's 720 units. The export has no ragged end.
4. **Should a color be saved while its picker is open?** Move about in dye 2's picker, leave it open,
   and reload. The color that the canyon was showing is gone. One that's typed survives, even
   without Enter.
5. **Are the names large enough on a phone?** At 360 × 640 their type is 6 pixels.

### What was tried, and held

- 120 random designs, with 2 to 6 dyes, random colors, both layouts and many extreme or tied settings.
  Each file was tiled, and some 17,000 points in all, half of them near a join, matched a separate
  model of which gaps are closed and which dye each takes. Every tile had the right length. In 120
  more files, no filling strayed past the thread, each accent was right, and no unused dye appeared.
- 500 random steps under Dyes, by mouse and by touch: good, refused and unfinished entries, numbers,
  turns, palettes, and the Undo and Redo buttons. The pickers, canyon and address matched a model.
- Empty, badly escaped, huge and out-of-range links, and links with other parameters.
- Escape in a picker, and one that ends on too pale an ink.
- Following 18 throws of Carnival with the pointer. Changing the number of dyes while it weaves, which
  ends in the same cloth as a reload.
- The largest tile's preview at every zoom, a tile at a fractional scale, and a phone both ways up.
- `stet test --js`, to try the rules as JavaScript. Nothing failed, but three tests couldn't generate
  a design there, and page tests don't run.
