# Reviews

## 2027-01-08, at fdf2a51

Two bugs were found, both in the page's controls. None was found in the geometry or the saved files.

### Bugs, worst first

**1. Untouched specimens get into Earlier sheets after an Undo, and push real drawings out.**

- **Input.** On a first visit, click Blank sheet, draw two crystals, and click Surprise me. The
  drawing is now in Earlier sheets. Then do this ten times, as someone might who's comparing
  specimens: Surprise me, Undo, Surprise me. Reload, and open Earlier sheets.
- **The right answer.** It lists the drawing, and nothing else. README.md says that "a specimen isn't
  kept there unless you changed its crystals", and none was changed.
- **What it did.** Each round added one specimen. After the tenth, the menu had ten specimens of 17
  crystals, and the drawing was gone for good, with no warning.
- The shortest case is Surprise me, Undo, Surprise me on a first visit, which lists the first
  specimen. One that's come back by Redo is kept too, and so is one from Blank sheet and Undo.

**2. A resting hand works the controls beside the sheet while the pen is down.**

- **Input.** On a first visit, put a pen down on the sheet and start a stroke. Touch a control, and
  then finish the stroke. This was Chromium's emulated pen and touch at 1280 by 900, and not a real
  tablet. A mouse does the same.
- **The right answer.** The stroke hardens, and nothing else changes. README.md says that "while a pen
  or a mouse is down, touches are ignored, so you can rest your hand", and the light is just where a
  right hand would rest.
- **What it did.** A palm that stayed on the light's ball moved the light from 305° and 38° to 90°
  and 60°, and Undo doesn't bring that back. A brief touch on Overshoot set it to 9, and one on
  Pyrite changed the mineral in the pen. One on Turn dropped the stroke, and one on Blank sheet
  dropped it and cleared the sheet. A touch on the sheet itself was ignored, as it should be.

### For the owner to decide

- **Overshoot leaves stray marks from edges that are wholly hidden.** At 12, the first specimen has
  17 that are joined to no visible part of their edge, and the longest is 11.8 units. README.md said
  that this happens to a corner that's "only just hidden", but it can be deep. Seen from the front,
  with a pitch of 0, take a pyrite (length 500, thickness 100, root 0, 0, −500, lean 90°) and a quartz
  (length 1000, thickness 12, root −50, 0, −1060, lean 86°, twist 10°), both at a bearing of 0. The
  quartz's tip is 62 units inside the pyrite. At 0 it has no ink, and at 12 it leaves four dashes in
  the middle of the pyrite's face. Should a hidden corner have any overshoot?
- **Undo after Blank sheet doesn't bring back the side that you drew from.** Turn a drawing by 90°,
  click Blank sheet and Undo, and it's seen from the front. Replace it again, and Earlier sheets
  forgets the 90° too.
- **Opening a file overwrites the light, the shading and the overshoot for good.** Undo brings back
  only the crystals, and Earlier sheets keeps only those and the view.

### What was tried, and held

- In the built page, 30 random sheets of 1 to 80 crystals, with sizes, places, views, lights, papers,
  pens and overshoots at their limits. Every print's ink was centered, and reached the margins
  without crossing them. Each print opened in an emptied browser, and gave the same print and tinted
  plate, byte for byte.
- Files that were empty, cut short, doubled, wrapped in another SVG, or given CRLF or a byte order
  mark, which were all refused with a reason. The same file opened twice.
- Odd numbers in the print's fields, a decimal comma in German, and ten quick changes of paper with
  80 of the largest garnets, whose print came within a second of the last change.
- Two tabs, with one frozen or brought back by Back, and storage that's full, which gives a warning.
- A stroke that ends off the sheet, strokes at the paper's edge, and keys after a slider or a dialog.
- In tests that weren't committed, 72,000 random strokes, and 600 sheets of up to 30 strokes between
  the points of a grid, so that many tie. None panicked. Nine on the grid met no crystal, and each
  lay over one for under the thousandth of a unit that README.md allows.
