# Reviews

Each tells of the commit that it names. What's still so is in README.md, mostly under Limits.

## 2027-01-08, of b23fde0

Two bugs, both in the controls. None was found in the cloth or the file. All was tried on the
released page in Chromium 156, with real key, mouse and touch events.

### Bugs

**1. In a color's field, Ctrl+Z undoes changes out of order, or stops undoing.**

- Input: open Watchers, under Dyes. Type `#112233` for dye 1, and press Enter. Use 3 dyes. Type
  `#445566` for dye 2, which shows at once, and don't press Enter. Press Ctrl+Z three times.
- Right: dye 2 goes back, then six dyes are in use, and then dye 1 goes back, which is Market day.
  README.md says that Ctrl+Z undoes a change, and the ticket that a change of number is one step to
  undo. That's just what happens if Enter is pressed after dye 2.
- Seen: the first press takes back dye 2. The second skips the change of number, takes back dye 1,
  and moves the focus to dye 1's field. That leaves #222a80 with 3 dyes in use, a design that was
  never made. More presses do nothing, and Redo is disabled. The Undo button then puts #112233 *back*.
- Also: from Watchers, use 3 dyes, type `#3049b8` for dye 2, and press Enter. It's refused, which
  should leave no step. Ctrl+Z clears the entry, but five more presses never undo the 3 dyes.

**2. Just after a burst of changes, "Copy a link" copies an earlier cloth, and says it's this one.**

- Input: open Watchers. Hold ← on Ama's slack and then on Nia's, and → on Sefu's, each to its end,
  with a second between them. That's 58 changes. Three seconds later press "Surprise me", and about
  0.3 s after that, "Copy a link".
- Right: the link is the surprise's. README.md says that a link holds the whole design.
- Seen: the page says "Copied. That link weaves this same cloth." The clipboard has the cloth from
  before the surprise, `?cloth=ama.10.0-kofi.14.12.lob-bisi.16.8-tunde.10.16.lob-nia.12.0-sefu.16.24-2-market`.
  A reload 0.2 s after the surprise, in place of the copy, loses it.
- It takes a quick hand. It needs about 50 changes in the last few seconds, or Ctrl+Z held for 3 s,
  and then the copy within half a second of the last change. The address is right after that.

### For the owner to decide

1. **Should the file stay sharp in print?** Its paths are vectors, but Chromium prints its pattern as
   a bitmap. Watchers as strips becomes 601 × 361 pixels in a PDF, and Carnival with 5 dyes, mirrored,
   562 × 1869 on a sheet of 16 × 52 inches. On a screen of 300 dpi the second is plainly blurred.
   Carnival's same paths, outside the pattern, stay vectors and are sharp. README.md warns only that
   the largest tiles are "a little soft". No printer's own software was tried.
2. **Should spots show on a pale dye?** They're always cotton. Use 2 dyes, set dye 1 to #fbf0d9, and
   give every family Spots. On dye 1, the large spots show only their centers, and the small ones
   vanish, so parts of those spaces look plain.
3. **Is the ragged end still acceptable with 2 dyes?** Neighbors are allowed to match there, and now
   do so more often. At the top of Watchers, no pair matches with 6 dyes, one does with 3, and three
   do with 2. One of those shares 568 of the canyon's 720 units. The export has no ragged end.
4. **Should a color be saved while its picker is open?** Move about in dye 2's picker, leave it open,
   and reload. The color that the canyon was showing is gone. One that's typed survives, even
   without Enter.
5. **Are the names large enough on a phone?** At 360 × 640 their type is 6 pixels.

### What was tried, and held

- 120 random designs, with 2 to 6 dyes, random colors, both layouts and many extreme or tied settings.
  Each file was tiled, and some 17,000 points in all, half of them near a join, matched a separate
  model of which gaps are closed and which dye each takes. Every tile had the right length. In 120
  more files, no filling strayed past the thread, each accent was right, and no unused dye appeared.
- 500 random steps under Dyes, by mouse and by touch: good, refused and unfinished entries, numbers,
  turns, palettes, and the Undo and Redo buttons. The pickers, canyon and address matched a model.
- Empty, badly escaped, huge and out-of-range links, and links with other parameters.
- Escape in a picker, and one that ends on too pale an ink.
- Following 18 throws of Carnival with the pointer. Changing the number of dyes while it weaves, which
  ends in the same cloth as a reload.
- The largest tile's preview at every zoom, a tile at a fractional scale, and a phone both ways up.
- `stet test --js`, to try the rules as JavaScript. Nothing failed, but three tests couldn't generate
  a design there, and page tests don't run.

## 2027-01-08, of 3373191

A second review of the same code, so the two bugs above are still open. It looked at what the first
left: the weavers' controls, touch, small windows and zoom. It found three more bugs there, and none
in the cloth. All was tried on the released page in Chromium 156, which also stood in for the phones.

### Bugs

**1. On a phone, scrolling the settings changes the design.**

- Input: open Watchers at 390 × 844, with touch. Put a finger on Ama's slack, a fifth of the way
  along its track, and swipe straight up by 90 pixels, to reach the weavers below.
- Right: the settings scroll, and the cloth stays as it was. Only two weavers are in view, so this
  swipe is the way to the other four.
- Seen: they scroll, and Ama's slack also goes from 18 to 3. The cloth is rewoven, and the address
  now starts `?cloth=ama.10.3-`. Of 60 upward swipes from random places in the settings, at three
  sizes of phone, 10 changed the design.
- Undo takes it back, if it's noticed before a reload. A bare slider does the same in Chromium.

**2. On a small phone held sideways, some controls have no room, and can't be used.**

- Input: open the page at 667 × 375, with touch. Pause, and drag along the bar under the canyon to go
  to another throw.
- Right: the slider moves the weaving, and the tempo can be read, as they can at 390 × 844.
- Seen: there's no slider, since it's 0 pixels wide, and the weaving stays at 24. The tempo is an
  empty box with an arrow, which sticks out of the bar. The slider is missing at every width tried
  from 600 to 740. With a mouse it's missing at 640 × 360, which is 1280 × 720 zoomed to 200%.
- Also: at 568 × 320, the settings show only through a slit of 10 pixels above the tally. At
  320 × 180, which is 1280 × 720 zoomed to 400%, they have no height at all, and the page doesn't scroll.

**3. While it weaves, someone who has pinched to enlarge the settings is dragged away from them.**

- Input: open the page at 1280 × 720, and leave it weaving. With the pointer over the settings, pinch
  a trackpad to twice the size. Wait for the next throw.
- Right: the settings stay in view, as they do when it's paused. Keeping up with the shuttle should
  move only the gorge.
- Seen: within three seconds the whole view slides left to the canyon, and none of the settings is
  on the screen. At 390 × 844, pinching the settings with two fingers does the same, upward. Pan back
  down there, and a later throw drags the view up again. Pausing stops it, and so does scrolling the gorge.

### For the owner to decide

1. **Should N and P work just after choosing from a list?** The list keeps the focus, and takes the
   keys. Choose Linger and press P, and it doesn't pause. Choose Kofi's catcher and press N for one
   throw, and Kofi throws to Nia instead, which changes three other throws too.
2. **Should two exports be able to share a web page?** Paste the SVG of Watchers and then that of
   Shoal into one HTML file. Both show Watchers, since every file calls its pattern `cloth`.
3. **Should the arrow keys reach the same route as a direct choice?** On Ama's closed list in Watchers,
   ↓ ↓ passes through Tunde to Sefu, and trades turns twice. That gives Ama, Sefu, Bisi, Kofi, Nia, Tunde,
   where a single trade would give Ama, Sefu, Bisi, Tunde, Nia, Kofi. The notice tells only of the second trade.
4. **Should a finger be able to start along a steep throw?** Where the thread is steeper than 45°, the
   gorge scrolls and the thread is dropped. It happened in two of six random designs.
5. **Is a hairline enough to count as a closed space?** Open
   `?cloth=ama.10.3-kofi.10.0-bisi.10.0-tunde.10.0-nia.10.0-sefu.10.0-2-market`. The tally says 2 eyes,
   and the advice to add slack has gone, but all that shows is a line of slipped ochre beside the thread.
6. **May the notice of new throws cover "Download SVG"?** At 360 × 640, choose a catcher and export at
   once. It lies over the button until it's closed or times out.
7. **Should the palettes show in a high-contrast theme?** With forced colors, those that aren't
   chosen are empty boxes, with no names.

### What was tried, and held

- 420 random steps over catchers, strolls, slack, lobs, rounds, fillings, the weaving's buttons, Undo and
  Redo, from six random designs. The address, the cards and the notices matched a separate model. After
  each run, the canyon and the tally were the same as a fresh load's.
- Following a whole round with the mouse in six random designs, and with a finger in the four where it
  didn't start steeply. Going back 40 throws by the keys, with the mouse resting on the canyon.
- Ctrl+Z and Ctrl+Shift+Z from a list, a slider, a checkbox, a picker and the canyon. A double click on
  "Change back". Leaving the page and coming back.
- Tabbing both ways at three sizes, where no focused control was hidden.
- All of Carnival at Hurry, where the shuttle was in view about 99% of the time.
- A tile of 1440 × 4800, with spots in every family. Its preview opens in about a second, or seven with
  the processor slowed four times, and its file is 1.4 MB.
