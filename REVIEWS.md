# Reviews

## 2027-01-08, at fdf2a51

Two bugs were found, both in the page's controls. None was found in the geometry or the saved files.

### Bugs, worst first

**1. Untouched specimens get into Earlier sheets after an Undo, and push real drawings out.**

- **Input.** On a first visit, click Blank sheet, draw two crystals, and click Surprise me. The
  drawing is now in Earlier sheets. Then do this ten times, as someone might who's comparing
  specimens: Surprise me, Undo, Surprise me. Reload, and open Earlier sheets.
- **The right answer.** It lists the drawing, and nothing else. README.md says that "a specimen isn't
  kept there unless you changed its crystals", and none was changed.
- **What it did.** Each round added one specimen. After the tenth, the menu had ten specimens of 17
  crystals, and the drawing was gone for good, with no warning.
- The shortest case is Surprise me, Undo, Surprise me on a first visit, which lists the first
  specimen. One that's come back by Redo is kept too, and so is one from Blank sheet and Undo.

**2. A resting hand works the controls beside the sheet while the pen is down.**

- **Input.** On a first visit, put a pen down on the sheet and start a stroke. Touch a control, and
  then finish the stroke. This was Chromium's emulated pen and touch at 1280 by 900, and not a real
  tablet. A mouse does the same.
- **The right answer.** The stroke hardens, and nothing else changes. README.md says that "while a pen
  or a mouse is down, touches are ignored, so you can rest your hand", and the light is just where a
  right hand would rest.
- **What it did.** A palm that stayed on the light's ball moved the light from 305° and 38° to 90°
  and 60°, and Undo doesn't bring that back. A brief touch on Overshoot set it to 9, and one on
  Pyrite changed the mineral in the pen. One on Turn dropped the stroke, and one on Blank sheet
  dropped it and cleared the sheet. A touch on the sheet itself was ignored, as it should be.

### For the owner to decide

- **Overshoot leaves stray marks from edges that are wholly hidden.** At 12, the first specimen has
  17 that are joined to no visible part of their edge, and the longest is 11.8 units. README.md said
  that this happens to a corner that's "only just hidden", but it can be deep. Seen from the front,
  with a pitch of 0, take a pyrite (length 500, thickness 100, root 0, 0, −500, lean 90°) and a quartz
  (length 1000, thickness 12, root −50, 0, −1060, lean 86°, twist 10°), both at a bearing of 0. The
  quartz's tip is 62 units inside the pyrite. At 0 it has no ink, and at 12 it leaves four dashes in
  the middle of the pyrite's face. Should a hidden corner have any overshoot?
- **Undo after Blank sheet doesn't bring back the side that you drew from.** Turn a drawing by 90°,
  click Blank sheet and Undo, and it's seen from the front. Replace it again, and Earlier sheets
  forgets the 90° too.
- **Opening a file overwrites the light, the shading and the overshoot for good.** Undo brings back
  only the crystals, and Earlier sheets keeps only those and the view.

### What was tried, and held

- In the built page, 30 random sheets of 1 to 80 crystals, with sizes, places, views, lights, papers,
  pens and overshoots at their limits. Every print's ink was centered, and reached the margins
  without crossing them. Each print opened in an emptied browser, and gave the same print and tinted
  plate, byte for byte.
- Files that were empty, cut short, doubled, wrapped in another SVG, or given CRLF or a byte order
  mark, which were all refused with a reason. The same file opened twice.
- Odd numbers in the print's fields, a decimal comma in German, and ten quick changes of paper with
  80 of the largest garnets, whose print came within a second of the last change.
- Two tabs, with one frozen or brought back by Back, and storage that's full, which gives a warning.
- A stroke that ends off the sheet, strokes at the paper's edge, and keys after a slider or a dialog.
- In tests that weren't committed, 72,000 random strokes, and 600 sheets of up to 30 strokes between
  the points of a grid, so that many tie. None panicked. Nine on the grid met no crystal, and each
  lay over one for under the thousandth of a unit that README.md allows.

## 2027-01-08, at 94c4ec1

This second review looked where the first didn't: at strokes made at a hand's real speed, at the
saved lines, and at other displays. It found one bug. The two above haven't been fixed yet.

### Bug

**3. On a busy sheet, a quick stroke that follows another hardens too short or too thin.**

- **Input.** At 1280 by 900, add 55 quartz strokes to the first specimen, and slow the processor four
  times in Chromium's DevTools, to stand for a slower device. Draw any stroke, and 0.15 s later draw
  one of these, as 30 mouse moves that are 8 ms apart. Places are in the window's pixels.
  - An outline: once round an oval that's 60 high, from (450, 150) out to (750, 150) and back.
  - A wobble: from (450, 150) to (750, 150), in two full waves that go 40 to either side.
- **The right answer.** The same crystal as after a pause, apart from its chance lean and twist.
  SPEC.md has the illustrator make "a quick stroke for each crystal", whose length sets the size and
  whose wobble sets the thickness. After a pause of 2 s, the outline gave a crystal 353 units long on
  paper, and the wobble gave a thickness of 37%.
- **What it did.** In six tries, the outline gave lengths of 266, 64, 233, 266, 93 and 233, and the
  wobble gave thicknesses of 17, 37, 34, 28, 30 and 37%. There was no warning. The browser had all 30
  places each time, as its coalesced events showed.
- With only 40 on the sheet, the wobble gave 24 to 32%, and the outline as little as 296. With 78 and
  no slowing it's slight: as little as 32%, and 338. The mouse was emulated, and no real slow device
  was tried.

### For the owner to decide

- **A stroke can harden into a crystal that doesn't show at all.** README.md says only that a tip can
  stay buried. On a first visit at 1280 by 900, drag from (475, 387) to (552, 391). The caption goes
  to 18 crystals, but the new one has no ink, and nothing says why. It did that every time, though
  only 2 of 1,420 random strokes on that specimen did. Should the page say so, or select it?
- **In a dark high-contrast theme, the line art is all but invisible.** With Chromium's emulated
  forced colors, the paper turns black and the ink stays rgb(36, 29, 43). That loses the card's
  picture, and the whole drawing if Tint is off. Ordinary dark mode is fine.
- **Earlier sheets can't be told apart.** Three different drawings of one quartz are all listed as
  "Quartz, 1 crystal", with no picture or time.
- **On a phone 320 pixels wide, the page scrolls sideways,** and Reset the view is partly off the
  screen. It fits at 344.

### What was tried, and held

- The line art that the built page saved for 665 sheets of 2 to 80 crystals, against a ray caster
  that was written apart from the program and took only each habit's planes from it. They were loose
  tangles, twins, parallel growth, crystals on a grid and ones in a far corner. In about 226,000
  samples, no edge or seam was missing or showed where it's hidden, and no hatching left its face,
  once the swelling that README.md describes was allowed for.
- About 2,900 random presses, moves, touches, scrolls and keys, which often broke into one another's
  drags. None panicked, and the drawing and the view were the same after each of 117 reloads.
- A slider that's dragged back to its start, or broken off by a key, and then another tab clearing
  the sheet. The light dropped outside its ball. Undo on a Russian keyboard, and after Remove.
- A print with no connection, which is refused with the reason, and works once that's back.
- An arrow key held for 2 s. The page kept up with 80 ordinary crystals, and ran 4 s behind with 80
  of the largest garnets, spread out. Spinning for 100 s didn't grow the page's heap.
