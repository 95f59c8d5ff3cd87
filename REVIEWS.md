# Reviews

## 2027-01-08, at e2a585f

Places are in pixels on the 640-pixel sheet. Each case starts blank, and lines are Medium unless it
says otherwise. All were seen on the released page, in Chromium, with injected mouse and key events.

### Bugs, worst first

**1. "Replace your doodle?" promises an Undo that may not be there, and the doodle is lost.**

- Input: draw two lines, choose Rocket from Examples, and press "Replace it". Put a dot at (30, 30),
  select it, and hold the right arrow for 100 repeats, which is a few seconds. Undo as far as it goes.
- Right answer: the two lines come back, since the question said "Undo can bring it back, until you
  leave this page". Or else the question mustn't promise that. README.md gives Undo's limits, but the
  doodler agrees on the question's word.
- What it did: Undo stops at the rocket with its dot, and the two lines are gone for good. With two
  tabs open, New sheet in one and a single dot in the other lose the doodle too.

**2. One small blob of dots uses up the ink for the whole sheet.**

- Input: choose Bold, and dab 60 dots, 2 pixels apart, in six rows of ten from (300, 300) to
  (318, 310). Choose Medium, and draw a line from (100, 40) to (500, 40).
- Right answer: the line is taken. The sheet is bare but for a blob of 31 by 23 pixels, the size of a
  pupil. README.md's limit goes by knots, and warns of hard scribbling. But it has room for 27 cats,
  and no owner would call this sheet full.
- What it did: it takes 57 dots, and refuses the rest with "There's too much ink here to add that
  line". It then refuses the line, 260 pixels away, and each of 13 more like it. Dabs at random inside
  a circle's outline were refused after 63 within 12 pixels of a point, and after 112 within 25.

**3. A Bold line that stops 7 pixels short isn't always carried on.**

- Input: draw a line from (400, 200) to (400, 400). Choose Bold, and draw along y = 300 from
  x = 304.5 to 382.5 in steps of 5.2, and then one last step to 383.5. That leaves 7 pixels of paper.
- Right answer: it ends at (400, 300). README.md says that a line that stops up to 8 pixels short of
  the nearest ink, and points at it, is carried on to meet it.
- What it did: it ends at (383.5, 300), unjoined. With steps of 4.5, 6 or 12 it's carried on, so it
  depends on the hand's speed. Steps of 6 whole screen pixels and then 1, on a sheet shown 716 wide,
  miss too.

### For the owner to decide

These follow README.md or a ticket, or could fairly be wanted, but each can spoil a drawing with no
message.

- **Should a width that's given back later leave a mark?** Draw lines from (100, 300) to (500, 300)
  and from (100, 314) to (500, 314). Select both, and press Bold and Escape. Select them again and
  press Medium: a 14-pixel bar now joins their left ends. Bold, Copy and Medium does that to the copy.
  The cat, made Bold and in a later selection Fine, gets a line down its nose. Two Bold dots that are
  14 apart, made Fine, become one dash. This is README.md's first open question.
- **Should a color that a finer line lets out be lost?** Draw a cup through (280, 280), (280, 360),
  (360, 360) and (360, 280), and a lid from (260, 273) to (380, 273). Fill it, select the lid, and
  press Fine: the color goes. Press Escape, select the lid and press Medium: the cup stays bare. This
  is the second open question.
- **Should a nudge recolor a shape?** Draw a Lime square from (100, 100) to (400, 400), with a White
  circle of radius 125 in its middle. Select the square and press an arrow once: all the Lime turns
  White. A square that a line divides into Tomato and a larger Blue turns all Blue.
- **Should an eraser's sweep that misses wipe a color?** Fill a square from (100, 100) to (500, 500),
  and sweep Erase from (200, 200) to (400, 300). The color is wiped. The hint and README.md say that a
  tap does that.
- **Is dragging fast enough in a dense picture?** Hatch a colored square, 520 wide, with 95 Fine lines
  each way, erase its outline, and select a dot beside it. Selecting took 7 seconds, each step of a
  drag nearly 5, and letting go 10. With 70 lines each way, each took 1 to 2.

### What else was tried, with no bug

- The proved rules, measured from what the canvas painted, in every frame of 60 random doodles at
  Wild, after a width or a flip. Touching strokes parted by at most 0.07 pixels at their closest, no
  knot got more than 7.6 from its drawn line, and unconnected lines kept over a third of their paper.
  In 30 of them, a round trip of widths, moves and flips stored exactly the same doodle.
- 135 random colored doodles, made all Fine and all Bold. Every line got the width, and no color
  changed away from the ink. Then up to ten random widths, resizes, turns, flips, copies and nudges
  each: there was no panic, and Undo led back exactly.
- The cat at half size made Fine, a line long enough to be split, and a phone's layout.
- Keys with a dialog or a menu open, and after pressing a button that's then disabled.
- Another tab's change during a line and during a drag, and a stored doodle that was cut short.
- Saving a strip and a GIF, of which only the preview and the files' headers were looked at.

A finger, a pen and other browsers weren't tried.

## 2027-01-09, at 72ec27a

This looks where the review above didn't, and its bugs weren't tried again. Places and widths are as
there. All were seen on the released page, in Chromium. For bugs 1 and 2, mouse events were sent by
the clock, 125 a second, without waiting for the page, as a hand would send them.

Those two use a *shaded sheet*. With Bold, zigzag between x = 170 and 470 from y = 200 down to 600,
in four strokes of 12 round trips each. A change then takes about 0.8 seconds. For a *cross-shaded
sheet*, go over that patch with three more such strokes, up and down. A change then takes about 2
seconds. Both are within the limit on ink.

### Bugs, worst first

**1. What the hand does while the page is busy becomes a straight jump. So a circle is stored as a
dot, and the eraser takes a line that it never touched.**

- Input: on the shaded sheet, draw a circle of radius 40 around (220, 80), in 0.8 seconds. Wait 0.3
  seconds, and draw another around (400, 80).
- Right answer: two circles. README.md says that a change may be slow and the loop may stutter, but
  not that a line may lose its shape. The browser did give the page all 100 places on the second
  circle, as coalesced events.
- What it did: the second is a thin wedge, which misses the hand's path by 45 to 65 pixels. On the
  cross-shaded sheet, after a wait of 0.5 seconds, it's one dot at (440, 80). There's no message.
  Each happened 3 times of 3. On the shaded sheet with a wait of 3 seconds, both circles are right.
- The eraser: on the shaded sheet, add a dot at (100, 80), and a line from (320, 20) to (320, 100).
  Erase the dot. Wait 0.3 seconds, and in 0.4 sweep a half circle from (240, 60) through (320, 140)
  to (400, 60), which stays 40 pixels from the line. The line is erased, 3 times of 3. With a wait of
  3 seconds, it stays.
- It also happens within one line on a blank sheet, when the line is long enough to be split. A
  13-second zigzag missed the hand's path by 10 pixels.

**2. A line that's drawn in one window is lost, if the other window is used before it's stored.**

- Input: open the cross-shaded sheet in two windows. In the first, draw from (50, 50) to (250, 50).
  One second after letting go, put a dot at (50, 100) in the second.
- Right answer: the doodle has both, since README.md says that the tabs share it. Or else the doodler
  is told, and can get the line back.
- What it did: the line is stored, and then the second window stores the doodle without it. Neither
  window has a message, and Undo brings it back in neither. That happened 3 times of 3, and 2 of 3 on
  the shaded sheet with a wait of 0.4 seconds. With a wait of 9 seconds, both are kept.

**3. A long line isn't carried on if it ends just after it's split.** This is minor and rare.

- Input: draw a line from (500, 560) to (500, 630). Then, in one line with steps of 5 pixels, go from
  (360, 360) to x = 490, and back and forth between x = 490 and 50 on rows that are 40 apart, going
  straight down between them. End at (490, 600), which leaves 4 pixels of paper.
- Right answer: it ends at (500, 600). It points at the first line, and isn't a short detail.
- What it did: it ends at (490, 600), unjoined. Begun at (420, 360) or at (310, 360), the same line
  is carried on. Begun at (375, 360), it isn't, and leaves an extra dot on its end.

### For the owner to decide

- **Should a pen win over a hand that's resting on the sheet?** Touch (550, 550), draw a line with a
  pen, and lift the hand. The pen's line is dropped, and the touch leaves a dot. A pinch with two
  fingers draws a line too. README.md says only that a second finger is ignored.
- **Should the same message pile up on a phone?** At 390 by 664, tap open paper three times with
  Fill. Three copies of "The color would leak out there" cover all the tool buttons.

### What else was tried, with no bug

- The cat's GIF and strip, in all three backings and sizes, decoded by the browser and compared in
  every frame. The GIF had 24 frames of the right length, looped, and lost no solid pixel.
- 480 taps of Fill on 80 random curly doodles, against a flood of pixels. Each closed area was taken,
  and each open one refused.
- The gap that README.md names in "the colors stay inside". In 60 pairs of joined Fine squares, one 6
  to 12 pixels inside the other, with every two pens at Wild, at most 0.8 pixels showed outside.
- A long Doze line that's joined to a solid patch, in each pen at Wild, moved as much as it did alone.
- Going Back to the page, and waking a frozen tab, after another tab had drawn. Nothing was lost.
- Full storage, which gives a notice and keeps the line on the sheet.
- Clicking the sheet to dismiss the menu or a dialog, which leaves no mark, and keys after X-ray.
- A line with an emulated finger, and one with an emulated pen.

A real touch screen or pen, and other browsers, weren't tried.
