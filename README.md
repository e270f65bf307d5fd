# The Crystal Cluster Pen

This page is for an illustrator who wants to draw mineral specimens. You make a rough stroke for each
crystal, and it hardens into a faceted solid with its mineral's own angles. Where crystals grow
through one another, the page draws the seam between them, and it hatches each face by the light.
You can turn the cluster, and save it as SVG line art that a plotter could draw.

It's a page of HTML and SVG, written in Stet, whose pages are experimental. It has only been tried
in Chromium.

## Your first drawing

Run this command in the project's folder, and open http://127.0.0.1:8080.

```sh
stet run
```

1. The page opens on a specimen of quartz. Click **Blank sheet** to clear it away.
2. Drag straight up through the middle of the sheet, for about a third of its height. The stroke
   hardens into a quartz crystal, and the caption under it says "Quartz, 1 crystal".
3. Make a second stroke like it, from the lower left to the upper right, across the first.
4. Click **Beryl**, and drag from left to right across them both. The caption now says
   "Quartz with beryl, 3 crystals".
5. Press the left arrow key to see the cluster from a little further round.
6. Click **Save**, and then **Line art (SVG)**. The browser downloads `crystal-cluster.svg`, whose
   title is the caption. **Open** brings it back to edit.

To put the page on a site of your own, build it with `stet release`.

## What is proved, and what is only tested

A rule that's *proved* holds for every input. One that's *checked* is tested by the page itself each
time, as it runs. One that's *only tested* has held for the examples and random inputs that were
tried. `stet prove` runs the proofs, and `stet test` runs the tests.

The proofs allow for rounding. They need sizes and places to be within limits, and turning not to
warp a crystal, and both are checked. It's tested that the shortest and longest crystals pass, in any
corner of the paper and from any side. No proof covers the last step, from a line that has been
worked out to the ink on the screen or in a file.

### Every crystal is closed, and its corners − edges + faces = 2

This is checked each time a crystal is built: every edge joins two different faces, there's no hole
or stray corner, and the count comes to two. It's proved that no crystal can skip that check
([surface.stet](site/src/geometry/surface.stet)). It's tested that every mineral passes it, at every
thickness and variation that the page allows.

### Changing a crystal's size never changes the angles between its faces

It's proved that at any two sizes a crystal has the same faces, with exactly the same angle between
each pair ([crystal.stet](site/src/minerals/crystal.stet)). Its corners lie on those faces, to a
thousandth of a unit. That's checked when it's built, and proved to last as it's sized, turned and
moved ([solid.stet](site/src/geometry/solid.stet)). It's only tested that the corners which are drawn
give those angles at any thickness, and that 19 of the angles are within two minutes of arc of the
usual handbook figures. Those figures and the unit cells were written from memory.

### A line is hidden wherever it lies inside or behind another crystal

This holds on the sheet, in a saved file and on a print at any scale. It holds for an edge's
[overshoot](#overshoot) too, so an edge stops dead where it goes out of sight, and the overshoot of a
hidden corner can peep out as a stray dash. If the edge points nearly at you, that corner can be deep
inside a neighbor. The blue preview of a stroke isn't a crystal yet, and shows through everything.

These parts are proved, to a ten-thousandth of a unit ([shadow.stet](site/src/geometry/shadow.stet)):

- An edge, with its overshoot, loses every point that's inside or behind another crystal. If it's on
  its crystal's front, it keeps every point that's in view
  ([edges.stet](site/src/drawing/edges.stet)).
- A seam that has been found loses what a third crystal hides, and keeps what's in view.
- No crystal is overlooked in finding those that hide an edge or a face, or that keep the light from
  it ([scene.stet](site/src/drawing/scene.stet)).
- The part of a face that's marked as hidden, for its hatching, is just what other crystals hide
  ([hatching.stet](site/src/drawing/hatching.stet)).

A print's lines go through the same code before they're scaled. Joining them into strokes never
bridges a gap. That's checked at every join, and it's proved that no join skips the check
([strokes.stet](site/src/printing/strokes.stet)).

These parts are only tested:

- Each crystal is drawn in its place, with its front showing and its own back hidden.
- Whatever isn't hidden counts as "in view" in those proofs. There, it means that the point is in
  front of a crystal's near side, or beside its outline.
- Every seam is found, and seams and hatching lie on their faces.
- Hatching and tints are left off the hidden parts of a face.
- A print's file has just the sheet's edges and seams.
- Each crystal is drawn a little swollen, so that two faces in one plane don't both show, and that's
  by under a tenth of a unit. The sheet's lines are then rounded to a hundredth.

Most of those tests shoot rays, from the viewer and from the lamp, and compare. They try loose
tangles, parallel growth, faces seen edge on, the largest crystal beside the smallest, and the far
corners of the paper ([awkward.tests](site/src/drawing/awkward.tests)), with five crystals at a
time. Edges and seams are also tried on a full sheet.

### Overshoot and printing are proved in part

For [overshoot](#overshoot), it's proved that at 0 an edge is unchanged, and that the formula for how
much to add is right ([overshoot.stet](site/src/drawing/overshoot.stet)). It's only tested that an
edge really grows by that much on paper.

A finished [print](#printing) is only tested, by measuring the saved file
([print.tests](site/src/printing/print.tests)). These steps toward it are proved:

- A paper, a margin and a pen are accepted just when they're within their ranges
  ([paper.stet](site/src/printing/paper.stet)).
- The box round the drawing is placed inside the margins, with room for the width of the outline and
  of any crease that overshoots it ([layout.stet](site/src/printing/layout.stet)). It's only tested
  that every line is in that box, and no wider than it should be.
- The gap that's chosen for shading is over three pens, for the pen that the sheet is drawn with.
  Scaling it to a print's pen, and ruling the lines at that gap, are only tested.

### Everything else is only tested

That includes reading a stroke, the shading and cast shadows, the camera, the saved files and the
controls.

- [Where a new crystal grows](#where-a-new-crystal-grows) is tested on random clusters and strokes.
  The tests find the first crystal by their own means, look for a point that's inside both, and shoot
  rays at either side of their seam ([hardening.tests](site/src/sketching/hardening.tests)). Whether
  a new crystal is wholly hidden is compared with rays too.
- [Opening](#saving-and-opening) is tested for all three kinds of file, and for a full sheet. The
  sheet's limits and the checksum are checked on every file that's opened
  ([record.stet](site/src/state/record.stet)).
- [The earlier sheets](#undo-and-earlier-sheets) are compared with a plain account after each of many
  random steps.

Scripts try on the built page what a page test can't. They need Python 3.10, and
`stet test --scripts` runs them. Their stylus, touch, slow processor and themes are Chromium's
emulations, and no real tablet has been tried.

| Script | What it does |
|-|-|
| [busy_strokes.py](test/busy_strokes.py) | It draws the same strokes on an idle page and a busy one. |
| [resting_hand.py](test/resting_hand.py) | It rests a hand during a stroke, or lands one before it. |
| [every_control.py](test/every_control.py) | It touches each control beside a stylus or a mouse. |
| [high_contrast.py](test/high_contrast.py) | It checks that high-contrast themes give ink a contrast of 7 to 1, and words 4.5. |
| [mouse_buttons.py](test/mouse_buttons.py) | It drags with the right and middle buttons. |
| [largest_prints.py](test/largest_prints.py) | It times the hardest prints. |

## The other rules

Lengths are in the sheet's units, of which it's 800 across.

### Drawing

- Choose one of nine minerals, or rock, and drag from a crystal's root to its tip. On paper, the
  crystal's axis is your stroke. The stroke's length sets the size, and its sideways wobble sets the
  thickness. The crystal leans toward you, and has a twist, partly by chance.
- Escape drops a stroke, as does any other shortcut.
- Each mineral has its own range of thickness, so pyrite stays blocky however straight the stroke.
- A crystal is 16 to 1,200 units long. A longer one stops short.
- A crystal's root stays within 4,000 units of the middle. A stroke that starts beyond that is
  refused, and a move stops there.
- A sheet holds 80 crystals and rocks. In our profile, which had no GPU, the first specimen turned
  at about 35 frames a second, and 80 packed tightly together at about 8.
- Every place that the browser saw the stylus, mouse or finger pass counts toward a stroke, however
  busy the page is. Some browsers don't tell a page all of those, such as Safari before 18.2, and
  others do so only over HTTPS or on localhost. There, a quick stroke on a busy sheet can come out
  short or thin, or be taken for a click.
- **Surprise me** replaces the drawing with a whole specimen.

### Where a new crystal grows

A new crystal grows into the first crystal or rock that its axis lies over on paper. Follow the axis
from root to tip, and where several overlap at the first such place, take the one in front. The two
share some of their insides, however slim either is, wherever the stroke ends, and at any turn, zoom,
lean or twist. The other crystals don't move.

- It may meet or miss those that come later. One that stops short needn't meet what it doesn't reach.
  If its axis lies over nothing, it's rooted level with the cluster's middle.
- Lying over a crystal for under a thousandth of a unit doesn't count, and two that begin within
  that of each other count as overlapping.
- A tip that ends over a crystal shows where it can. For that the new crystal leans further, up to
  45° but never so far that it gets shorter on paper, and then comes forward, for as long as it stays
  about a unit deep in the first one along the stroke. If that isn't enough, the tip stays buried.
- A crystal that starts on bare paper is set so that its seam faces you, though a third may cover
  that. Showing its tip comes first, and can leave the seam round the back.
- If no part of a new crystal shows from the side that you drew it from, it stays where it grew. It's
  selected, so that you can resize or remove it, and a message says that the others hide it.
  Overshoot doesn't count as showing, but a speck that's too small to see does.

### The controls

- You turn the cluster by dragging with the **Turn** tool, or with Shift or the right button held, or
  by the arrow keys. You can go on drawing from the new side.
- Scroll or pinch to zoom, and drag with the middle button to slide the paper.
- Click a crystal to resize, thicken, twist or remove it. Its card gives its angles, and counts its
  corners, edges and faces. The **Move** tool drags it through its neighbors.
- Drag the light round its ball, and choose feathered, ruled or stippled shading, or none.
- Drawing a crystal, moving one and sliding the paper need a pointer. The keyboard does the rest, and
  the keyboard button lists the shortcuts.
- In a high-contrast theme, the sheet and the card's picture keep their usual ink on light paper. The
  caption and the buttons take the theme's colors.

### Resting your hand

- While a stylus or a mouse is down, no touch works the sheet or any control, and that touch stays
  ignored until it's lifted.
- A hand that lands first can't be told from a finger, so what it has done by then stands, and it
  does nothing more. A stroke that it had begun is dropped.
- If it had begun to scroll, the page and its side panels are held still only while the stylus or the
  mouse is down, and a narrow window's row of minerals isn't.

### Undo and earlier sheets

- The browser keeps the drawing, and its tabs share it.
- Undo covers the last 200 changes to the crystals, but not the view, the light or the overshoot. It
  starts afresh after a reload or a change in another tab.
- When the drawing is replaced, one Undo brings its crystals back. Opening a file is a step to undo
  even if the crystals are the same.
- Your work goes to **Earlier sheets**, the folder button, when it's replaced by a blank sheet, a
  surprise, a file or an earlier sheet. That brings back any of the last ten, from the side that you
  last saw.
- A drawing that you opened counts as your work. A specimen doesn't, unless you changed its crystals.
  Undo and Redo bring each sheet back as what it was then, whether an untouched specimen or work.

### Overshoot

The **Overshoot** slider lets the edges run a little past their corners, as if ruled by hand. It goes
from 0 to 12 in whole units. It's 0 at first, and the browser remembers it.

- Each edge on the front of a crystal or rock, whether a crease or part of the outline, carries
  straight on past both of its corners by that much, as one line with the edge's width and group.
- The length is measured on paper, however the edge leans. It grows with the zoom, and on a print
  it's scaled with the drawing.
- At each end it's at most a quarter of the edge's own length on paper, corner to corner, even if
  some of the edge is hidden.
- Seams, shading and tints get none. Nor do the pictures in the palette and on the card, or the blue
  preview of a stroke.
- It shows on the sheet, in all three saves and in the print's preview. A print shrinks to keep it
  within the margins. In the other two saves it fits in the border, and doesn't enlarge the picture.
- It's only ink. It changes no crystal, nor what a click selects, nor where a new crystal grows.

### Saving and opening

- **Save** offers the line art, which has a group for each kind of line, the same drawing with its
  tints, and a [print](#printing).
- Each file has a record of its crystals, view, light, shading and overshoot, and a print's has its
  settings too. **Open** brings those back, and saving it the same way then gives the same file. It
  doesn't change the sheet's Tint switch or the chosen mineral.
- A file from before there was an overshoot still opens, with that at 0.
- Any other file is refused with the reason, and nothing changes. That includes a save that's too
  old to have a record, a damaged one, and one that's beyond the sheet's limits or the overshoot's.
  Nothing in a file is ever run or fetched.
- A checksum covers the whole file, so one that another program has changed or saved again is
  refused too. Touch up a copy, and keep the original.

### Printing

**For print** lays the drawing out afresh, at true size, for a paper and a plotter's pen.

| Setting | Range | At first |
|-|-|-|
| Paper | A5, A4, A3 or US Letter, upright or sideways, or 30 to 420 mm each way | A4, upright |
| Margin | 0 to 50 mm, and it has to leave 20 mm each way | 15 mm |
| Pen | 0.1 to 1 mm | 0.25 mm |
| Tints | On or off | Off |

- Anything else is refused with the reason. The browser remembers the last good settings, once you
  press Enter, leave the field or close the dialog.
- The preview shows the paper as it will be saved, with its number of strokes and dots and its length
  of ink. Tints count toward neither. A spinning cluster stops for it.
- A print is an SVG the size of the paper, in millimeters, with the same groups as the line art. It
  has the sheet's side, light and shading, but not its zoom or slide. It's centered, and as large as
  it can be with no ink crossing the margin.
- Hatching is one pen wide, creases and seams are 1.4, and the outline and dots are 2.
- The gaps between lines and between dots go by the pen alone, and not by the size of the paper or
  the crystal. The lines of one set on a face are at least three pens apart, middle to middle.
- Within a group, edges and seams that meet end to end are one stroke. Edges that overshoot cross
  instead, so each is its own. Strokes and dots are ordered and reversed so that the lifted pen
  travels little. Joining and ordering add, drop and repeat no line.
- Places are rounded to a ten-thousandth of a millimeter, and ends meet if they round to the same
  one. A dot is a dash that's a thousandth long.
- A print of more than 200,000 strokes and dots is refused. Any print is shown or refused within ten
  seconds, on a computer like ours. There, 80 of the largest garnets in a heap took about three, and
  the worst that we could contrive, 80 that all but coincide, took six. No phone has been timed, and
  a slower device takes longer and doesn't give up.

## The code

| In site/src | What it does |
|-|-|
| geometry | It has closed convex solids, and finds what they hide of a line. |
| minerals | It makes crystals' faces from unit cells, symmetry and Miller indices. |
| sketching | It hardens a stroke into a crystal, and has the camera. |
| drawing | It makes edges, seams, hatching and tints from a `Recipe`, as Wasm, and writes the SVG file. |
| printing | It fits a drawing to a paper and a pen, and joins and orders its lines, as Wasm in a worker. |
| pointer | It follows presses on the sheet, draws the stroke, and ignores a resting hand. |
| state | It keeps the cluster, the view and the choices, and carries out commands. |
| views | It shows all of that. |

Only the last three folders have vars or views. In the code, a *pointer* is a mouse, a stylus or a
finger, the *pencil* is the blue stroke that follows it, and a *pen* is what lays down ink.

The page uses Stet's look, icons, menus, dialog, toasts, tooltips, shortcuts, file button, data table,
gestures and undo. The print's preview is in extra/zoomable. The sheet isn't, since that's for a
picture that has edges and takes a drag for panning, where the sheet has no edges and a drag draws.
