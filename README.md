# The Crystal Cluster Pen

Each rough stroke hardens into a faceted crystal. Where crystals grow through one another, the page
draws the seam between them, leaves out what's hidden, and hatches each face by the light. Turn the
cluster, and save it as SVG line art that a plotter could draw.

It's a page of HTML and SVG, written in Stet, whose pages are experimental. It has only been tried
in Chromium. `stet run` serves it, and `stet release` builds it.

## Using it

- **Draw.** Choose one of nine minerals, or rock, and drag from a crystal's root to its tip. The
  direction sets the axis, the length the size, and the sideways wobble the thickness. The new
  crystal grows into the first crystal or rock that it lies over. Escape drops a stroke, as does any
  other shortcut.
- **Rest your hand.** While a pen or a mouse is down, no touch works the sheet or any control, and
  that touch stays ignored until it's lifted. A hand that lands before the pen can't be told from a
  finger, so what it has done by then stands, and it does nothing more. A stroke that it had begun
  is dropped. If it had begun to scroll, the page and its side panels are held still only while the
  pen is down, and a narrow window's row of minerals isn't.
- **Turn** with that tool, with Shift or the right button held, or with the arrow keys, and go on
  drawing from the new side. Scroll or pinch to zoom, and drag with the middle button to slide.
- **Click a crystal** to resize, thicken, twist or remove it, and **Move** drags it through its
  neighbors. Its card gives its angles, and counts its corners, edges and faces.
- **Drag the light** round its ball, and choose feathered, ruled or stippled shading, or none.
- **Overshoot** lets the edges run [a little past their corners](#overshoot), as if ruled by hand.
- **Save** the line art, with a group for each kind of line, or the same drawing with its tints.
  **For print** lays it out afresh for a paper and a pen, at [true size](#printing).
- **Open** brings back [a file that was saved here](#opening), ready to edit.
- **Surprise me** grows a whole specimen. The keyboard button lists the shortcuts.
- **Earlier sheets**, the folder button, brings back any of the last ten drawings that were replaced,
  from the side that you last saw. A specimen isn't kept there unless you changed its crystals.
  Undo and Redo bring each sheet back as what it was then: an untouched specimen, or your work.

Some choices that the brief left open:

- A crystal leans toward you, and has a twist, partly by chance. On paper its axis is your stroke.
- Every place that the browser saw the pen, mouse or finger pass counts toward a stroke, however busy
  the page is. Some browsers don't tell a page all of those, such as Safari before 18.2, and others
  do so only over HTTPS or on localhost. There, a quick stroke on a busy sheet can come out short or
  thin, or be taken for a click.
- Each mineral has its own range of thickness, so pyrite stays blocky however straight the stroke.
- A crystal is 16 to 1,200 units long, where the sheet is 800 across. A longer one stops short.
- A crystal's root stays within 4,000 units of the middle. A stroke that starts beyond that is
  refused, and a move stops there.
- A sheet holds 80 crystals and rocks. In our profile, which had no GPU, the first specimen turned
  at about 35 frames a second, and 80 packed tightly together at about 8.
- The browser keeps the drawing, and its tabs share it.
- Undo covers the last 200 changes to the crystals, but not the view, the light or the overshoot. It
  starts afresh after a reload or a change in another tab.
- In a high-contrast theme, the sheet and the card's picture keep their usual ink on light paper. The
  caption and the buttons take the theme's colors.
- Drawing a crystal, moving one and sliding the paper need a pointer. The keyboard does the rest.

### Overshoot

The slider goes from 0 to 12 in whole units. It's 0 at first, and the browser remembers it.

- Each edge on the front of a crystal or rock, whether a crease or part of the outline, carries
  straight on past both of its corners by that much, as one line with the edge's width and group.
- The length is measured on paper, in the sheet's units, however the edge leans. It grows with the
  zoom, and on a print it's scaled with the drawing.
- At each end it's at most a quarter of the edge's own length on paper, corner to corner, even if
  some of the edge is hidden.
- The longer line is hidden like any other, wherever it lies inside or behind another crystal. So an
  edge still stops dead where it goes out of sight, and the overshoot of a hidden corner can peep out
  as a stray dash. If the edge points nearly at you, that corner can be deep inside a neighbor.
- Seams, shading and tints get none. Nor do the pictures in the palette and on the card, or the blue
  preview of a stroke.
- It shows on the sheet, in all three saves and in the print's preview. A print shrinks to keep it
  within the margins. The other two saves keep their size, since their border has room for it.
- It's only ink. It changes no crystal, nor what a click selects, nor where a new crystal grows.
- At 0, the sheet and each saved file are just as they were before there was a slider.

### Printing

| Setting | Range | At first |
|-|-|-|
| Paper | A5, A4, A3 or US Letter, upright or sideways, or 30 to 420 mm each way | A4, upright |
| Margin | 0 to 50 mm, and it has to leave 20 mm each way | 15 mm |
| Pen | 0.1 to 1 mm | 0.25 mm |
| Tints | On or off | Off |

- Anything else is refused with the reason. The browser remembers the last good settings, once you
  press Enter, leave the field or close the dialog.
- The preview shows the paper as it will be saved, with its number of strokes and dots and its length
  of ink. Tints count toward neither. A spinning cluster stops for it.
- A print is an SVG the size of the paper, in millimeters, with the same groups as the line art. It
  has the sheet's side, light, shading and overshoot, but not its zoom or slide. It's centered, and
  as large as its ink can be within the margins.
- Hatching is one pen wide, creases and seams 1.4, and the outline and dots 2.
- The gaps between lines and between dots go by the pen alone, and not by the size of the paper or
  the crystal. The lines of one set on a face are at least three pens apart, middle to middle.
- Within a group, edges and seams that meet end to end are one stroke. Edges that overshoot cross
  instead, so each is its own. Strokes and dots are ordered and reversed so that the lifted pen
  travels little, which adds, drops and repeats no line.
- Places are rounded to a ten-thousandth of a millimeter, and ends meet if they round to the same
  one. A dot is a dash that's a thousandth long.
- A print of more than 200,000 strokes and dots is refused. Any print is shown or refused within ten
  seconds, on a computer like ours. There, 80 of the largest garnets in a heap took about three, and
  the worst that we could contrive, 80 that all but coincide, took six. No phone has been timed, and
  a slower device takes longer and doesn't give up.

### Opening

- Each saved file has a record of its crystals, view, light, shading and overshoot, and a print's
  has its settings too. Opening brings those back, and saving it the same way then gives the same
  file. One from before there was an overshoot opens with it at 0. The sheet's Tint switch and the
  mineral in the pen stay as they were.
- The drawing that it replaces goes to Earlier sheets, as with Blank sheet, and one Undo brings its
  crystals back. An opened drawing counts as your work when it's replaced in turn. Opening is a
  step to undo even if the crystals are the same.
- Any other file is refused with the reason, and nothing changes. That includes a save that's too
  old to have a record, a damaged one, and one that's beyond the sheet's limits or the overshoot's.
  Nothing in a file is ever run or fetched.
- A checksum covers the whole file, so one that another program has changed or saved again is
  refused too. Touch up a copy, and keep the original.

## The rules

Each rule says what's proved of it, what's checked as the page runs, and what's only tested. The
proofs allow for rounding. They need sizes and places to be within limits, and turning not to warp a
crystal, and both are checked as the page runs. It's tested that the shortest and longest crystals
pass, in any corner of the paper and from any side. No proof covers the last step, from a line that
has been worked out to the ink on the screen or in a file.

**Every crystal is closed, and its corners − edges + faces = 2.** This is checked each time a crystal
is built: every edge joins two different faces, there's no hole or stray corner, and the count comes
to two. It's proved that no crystal can skip that check
([surface.stet](site/src/geometry/surface.stet)). It's tested that every mineral passes it, at every
thickness and variation that the page allows.

**A line is hidden wherever it lies inside or behind another crystal.** These are proved, to a
ten-thousandth of a unit ([shadow.stet](site/src/geometry/shadow.stet)):

- An edge, with its overshoot, loses every point that's inside or behind another crystal. If it's on
  its crystal's front, it keeps every point that's in view
  ([edges.stet](site/src/drawing/edges.stet)).
- A seam that has been found loses what a third crystal hides, and keeps what's in view.
- No crystal is overlooked in finding those that hide an edge or a face, or that keep the light from
  it ([scene.stet](site/src/drawing/scene.stet)).
- The part of a face that's marked as hidden, for its hatching, is just what other crystals hide
  ([hatching.stet](site/src/drawing/hatching.stet)).

These are only tested:

- That each crystal is drawn in its place, with its front showing and its own back hidden.
- That whatever isn't hidden counts as "in view" in those proofs. There, it means that the point is
  in front of a crystal's near side, or beside its outline.
- That every seam is found, and that seams and hatching lie on their faces.
- That hatching and tints are left off the hidden parts of a face.

Most of those tests shoot rays, from the viewer and from the lamp, and compare. They try loose
tangles, parallel growth, faces seen edge on, the largest crystal beside the smallest, and the far
corners of the paper ([awkward.tests](site/src/drawing/awkward.tests)), with five crystals at a
time. Edges and seams are also tried on a full sheet of 80.

So that two faces in one plane don't both show, each crystal is drawn a little swollen, which is
tested to be by under a tenth of a unit. Lines are then rounded to a hundredth. The blue preview of a
stroke isn't a crystal yet, and shows through everything.

**An edge runs past each corner by the overshoot, or by a quarter of itself if that's less.** It's
proved that at 0 an edge is unchanged, and that the formula for how much to add is right
([overshoot.stet](site/src/drawing/overshoot.stet)). That an edge really grows by that much on paper
is only tested. So is that overshoot is only ink, and that at 0 the first specimen's three files are
as they were before there was a slider.

**Changing a crystal's size never changes the angles between its faces.** It's proved that at any
two sizes a crystal has the same faces, with exactly the same angle between each pair
([crystal.stet](site/src/minerals/crystal.stet)). Its corners lie on those faces, to a thousandth of
a unit. That's checked when it's built, and proved to last as it's sized, turned and moved
([solid.stet](site/src/geometry/solid.stet)). It's only tested that the corners which are drawn give
those angles at any thickness, and that 19 of the angles are within two minutes of arc of the usual
handbook figures. Those figures and the unit cells were written from memory.

**A new crystal grows into the first crystal or rock that its axis lies over on paper.** Follow the
axis from root to tip, and where several overlap at the first such place, take the one in front. The
two share some of their insides, however slim either is, wherever the stroke ends, and at any turn,
zoom, lean or twist. On paper the axis is still your stroke, and the other crystals don't move.

- It may meet or miss those that come later. One that stops short at 1,200 units needn't meet what
  it doesn't reach. If its axis lies over nothing, it's rooted level with the cluster's middle.
- Lying over a crystal for under a thousandth of a unit doesn't count, and two that begin within
  that of each other count as overlapping.
- A tip that ends over a crystal shows where it can. For that the new crystal leans further, up to
  45° but never so far that it gets shorter on paper, and then comes forward, for as long as it stays
  about a unit deep in the first one along the stroke. If that isn't enough, the tip stays buried.
- If no part of a new crystal shows from the side that you drew it from, it stays where it grew. It's
  selected, so that you can resize or remove it, and a message says that the others hide it.
  Overshoot doesn't count as showing.
- A crystal that starts on bare paper is set so that its seam faces you, though a third may cover
  that. Showing its tip comes first, and can leave the seam round the back.

This is tested, and not proved: on random clusters and strokes, tests find the first body by their
own means, look for a point that's inside both, and shoot rays at either side of their seam
([hardening.tests](site/src/sketching/hardening.tests)).

**On a print, no ink crosses the margin, and no two lines of one set on a face are closer than three
pens.** For the finished print this is only tested, by measuring the saved file, as is that its ink
is centered and fills the paper ([print.tests](site/src/printing/print.tests)). These parts are
proved:

- A paper, a margin and a pen are accepted just when they're within the ranges in the table above
  ([paper.stet](site/src/printing/paper.stet)).
- The box round the drawing is placed inside the margins, with room for the width of the outline and
  of any crease that overshoots it ([layout.stet](site/src/printing/layout.stet)). That every line is
  in that box, and no wider than it should be, is only tested.
- The gap that's chosen for shading is over three pens, for the pen that the sheet is drawn with.
  Scaling it to a print's pen, and ruling the lines at that gap, are only tested.

**On a print too, at any scale, a line is hidden wherever it lies inside or behind another crystal.**
A print's lines are hidden by the same code as the sheet's, before they're scaled. Joining them into
strokes never bridges a gap: that's checked at every join, and it's proved that no join skips the
check ([strokes.stet](site/src/printing/strokes.stet)). It's only tested that joining and ordering
drop and repeat nothing, and that the file has just the sheet's edges and seams.

**Opening a saved file, and saving it the same way, gives the same file.** This is tested, and not
proved, for all three kinds of file and for a full sheet. The sheet's limits and the checksum are
checked on every file that's opened ([record.stet](site/src/state/record.stet)).

Everything else is only tested: reading a stroke, the shading and cast shadows, the camera, the
saved file, the earlier sheets and the controls. The earlier sheets are compared with a plain account
after each of many random steps, and whether a new crystal is wholly hidden is compared with rays.

What a page test can't do is tried on the built page by scripts, which need Python 3.10 and
`stet test --scripts`. Their pen, touch, slow processor and themes are Chromium's emulations, and no
real tablet has been tried.

| Script | What it tries |
|-|-|
| [busy_strokes.py](test/busy_strokes.py) | A stroke gives the same crystal however busy the page is |
| [resting_hand.py](test/resting_hand.py) | A hand that rests during a stroke, or lands before it |
| [every_control.py](test/every_control.py) | No control answers a touch beside a pen or a mouse |
| [high_contrast.py](test/high_contrast.py) | Ink has a contrast of 7 to 1 in those themes, and words 4.5 |
| [mouse_buttons.py](test/mouse_buttons.py) | The right and middle buttons |
| [largest_prints.py](test/largest_prints.py) | The time that the hardest prints take |

## The code

| In site/src | |
|-|-|
| geometry | Closed convex solids, and what they hide of a line |
| minerals | Faces from unit cells, symmetry and Miller indices, and the crystals that have them |
| sketching | From a stroke to a crystal, and the camera |
| drawing | Edges, seams, hatching and tints, which run as Wasm, and the SVG file |
| printing | The paper and the pen, fitting, joining and ordering. A print is made as Wasm, in a worker |
| state, views | The page. No other folder has vars or views |

It uses Stet's look, icons, menus, dialog, toasts, tooltips, shortcuts, file button, data table,
gestures and undo. The print's preview is in extra/zoomable. The sheet isn't, since that's for a
picture that has edges and takes a drag for panning, where the sheet has no edges and a drag draws.
