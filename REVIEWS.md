# Reviews

## 2027-01-08, at e2a585f

Places are in pixels on the 640-pixel sheet. Each case starts blank, and lines are Medium unless it
says otherwise. All were seen on the released page, in Chromium, with injected mouse and key events.

### Bugs, worst first

**1. "Replace your doodle?" promises an Undo that may not be there, and the doodle is lost.**

- Input: draw two lines, choose Rocket from Examples, and press "Replace it". Put a dot at (30, 30),
  select it, and hold the right arrow for 100 repeats, which is a few seconds. Undo as far as it goes.
- Right answer: the two lines come back, since the question said "Undo can bring it back, until you
  leave this page". Or else the question mustn't promise that. README.md gives Undo's limits, but the
  doodler agrees on the question's word.
- What it did: Undo stops at the rocket with its dot, and the two lines are gone for good. With two
  tabs open, New sheet in one and a single dot in the other lose the doodle too.

**2. One small blob of dots uses up the ink for the whole sheet.**

- Input: choose Bold, and dab 60 dots, 2 pixels apart, in six rows of ten from (300, 300) to
  (318, 310). Choose Medium, and draw a line from (100, 40) to (500, 40).
- Right answer: the line is taken. The sheet is bare but for a blob of 31 by 23 pixels, the size of a
  pupil. README.md's limit goes by knots, and warns of hard scribbling. But it has room for 27 cats,
  and no owner would call this sheet full.
- What it did: it takes 57 dots, and refuses the rest with "There's too much ink here to add that
  line". It then refuses the line, 260 pixels away, and each of 13 more like it. Dabs at random inside
  a circle's outline were refused after 63 within 12 pixels of a point, and after 112 within 25.

**3. A Bold line that stops 7 pixels short isn't always carried on.**

- Input: draw a line from (400, 200) to (400, 400). Choose Bold, and draw along y = 300 from
  x = 304.5 to 382.5 in steps of 5.2, and then one last step to 383.5. That leaves 7 pixels of paper.
- Right answer: it ends at (400, 300). README.md says that a line that stops up to 8 pixels short of
  the nearest ink, and points at it, is carried on to meet it.
- What it did: it ends at (383.5, 300), unjoined. With steps of 4.5, 6 or 12 it's carried on, so it
  depends on the hand's speed. Steps of 6 whole screen pixels and then 1, on a sheet shown 716 wide,
  miss too.

### For the owner to decide

These follow README.md or a ticket, or could fairly be wanted, but each can spoil a drawing with no
message.

- **Should a width that's given back later leave a mark?** Draw lines from (100, 300) to (500, 300)
  and from (100, 314) to (500, 314). Select both, and press Bold and Escape. Select them again and
  press Medium: a 14-pixel bar now joins their left ends. Bold, Copy and Medium does that to the copy.
  The cat, made Bold and in a later selection Fine, gets a line down its nose. Two Bold dots that are
  14 apart, made Fine, become one dash. This is README.md's first open question.
- **Should a color that a finer line lets out be lost?** Draw a cup through (280, 280), (280, 360),
  (360, 360) and (360, 280), and a lid from (260, 273) to (380, 273). Fill it, select the lid, and
  press Fine: the color goes. Press Escape, select the lid and press Medium: the cup stays bare. This
  is the second open question.
- **Should a nudge recolor a shape?** Draw a Lime square from (100, 100) to (400, 400), with a White
  circle of radius 125 in its middle. Select the square and press an arrow once: all the Lime turns
  White. A square that a line divides into Tomato and a larger Blue turns all Blue.
- **Should an eraser's sweep that misses wipe a color?** Fill a square from (100, 100) to (500, 500),
  and sweep Erase from (200, 200) to (400, 300). The color is wiped. The hint and README.md say that a
  tap does that.
- **Is dragging fast enough in a dense picture?** Hatch a colored square, 520 wide, with 95 Fine lines
  each way, erase its outline, and select a dot beside it. Selecting took 7 seconds, each step of a
  drag nearly 5, and letting go 10. With 70 lines each way, each took 1 to 2.

### What else was tried, with no bug

- The proved rules, measured from what the canvas painted, in every frame of 60 random doodles at
  Wild, after a width or a flip. Touching strokes parted by at most 0.07 pixels at their closest, no
  knot got more than 7.6 from its drawn line, and unconnected lines kept over a third of their paper.
  In 30 of them, a round trip of widths, moves and flips stored exactly the same doodle.
- 135 random colored doodles, made all Fine and all Bold. Every line got the width, and no color
  changed away from the ink. Then up to ten random widths, resizes, turns, flips, copies and nudges
  each: there was no panic, and Undo led back exactly.
- The cat at half size made Fine, a line long enough to be split, and a phone's layout.
- Keys with a dialog or a menu open, and after pressing a button that's then disabled.
- Another tab's change during a line and during a drag, and a stored doodle that was cut short.
- Saving a strip and a GIF, of which only the preview and the files' headers were looked at.

A finger, a pen and other browsers weren't tried.
