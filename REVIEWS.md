# Reviews

The bugs in both reviews have since been fixed, except that a new bowl still catches the old one's
puddle, which the owner likes. Of the points for the owner, scrolling no longer destroys a piece, and
a piece that's dropped on a petal is meant to go to the nearest sister. The rest are open.

## 2027-01-08, after Undo

Places are (x, y) in the picture, which is 1200 wide. Everything was seen in the built page, in
Chromium on a real clock, in a window of 1280 by 800 unless it says otherwise.

### Bugs, worst first

**1. In a pause, Undo leaves a helper out of her place.**

- Input: Start over, in a shower. Hand Bea a poppy bowl, and wait about eight seconds, until Ada has
  come from 988 to 928 to help. Pause, and Undo.
- Right answer: Within two seconds Ada is back at 988. Undo restores "the same order and places",
  "also in a pause". README.md sends a helper to her partner's side, but Bea now has nothing to be
  helped with.
- What it did: Bea's hands were empty, but twelve seconds later Ada was still at 928, facing back and
  holding a stalk that wasn't there. She only returned after "March on". Likewise, undoing a bowl
  that had replaced Fern's gutter left Edie at 336, and not at 440.

**2. With large puddles, Undo takes more than two seconds, and the picture jerks.**

- Input: Start over, in a downpour. Give each sister a deep cup, cut from a whole poppy through these
  points from its heart: (-70, -120), (-70, 30), (-40, 68), (40, 68), (70, 30), (70, -120),
  (125, -120), (125, 125), (-125, 125), (-125, -120) and back. Let them fill for two minutes. Drag
  Fern to the very front, wait a minute, and press Ctrl+Z.
- Right answer: Every petal is back in "two seconds at most, also in a pause".
- What it did: It took 3.5 seconds, and 3.2 in a pause, each in 13 frames of up to 0.7 seconds. That
  depends on the computer. This one, with four cores and no GPU, drew 55 frames a second just before
  the first drag, and took 1.2 to 1.5 seconds with six ready-made bowls.

**3. A piece that's dropped on the tail of a sister's skirt goes to the sister behind her.**

- Input: In the opening scene, pause, cut a daisy bowl, and drag it to (595, 396). That's on Clover's
  skirt, and on no part of Dot.
- Right answer: Clover takes it. README.md only gives a piece to the nearest sister if it isn't
  dropped on an ant.
- What it did: Dot took it, in place of her gutter. Undo mends that. The strip is only 7 wide there,
  but is wider when sisters stand closer: while Fern helps Edie, a drop on Edie's skirt at (348, 396)
  went to Fern.

### For the owner to decide

README.md allows each of these, or doesn't say, but they could hurt a player.

- **Two Undos can destroy a piece that was drawn by hand.** Hand Dot a star and then a bowl, and undo
  twice. The first Undo fills your hand with the bowl, so the second loses the star for good. Holding
  Ctrl+Z down repeats it, and took back seven changes in under a second, with no redo.
- **A slider that's put back leaves nothing to undo.** Hand Dot a bowl, move Tilt to 1 and back to 0,
  and undo. That takes away the bowl.
- **A piece that's dropped on a petal may go to someone else.** In the opening scene, one dropped on
  Dot's gutter at (630, 262) went to Clover, who stands nearer.
- **One bad portrait loses the whole album.** With one number spoiled in a saved album of two
  portraits, the page showed neither, and the next wish was saved over both.
- **In a pause, the glow doesn't follow the petals.** After the Undo in bug 1, the path still glowed
  under open sky. So it's no guide to someone who builds Pip's roof in a pause.
- **Memory grows while puddles are being moved.** With six full bowls, four minutes of raising and
  lowering one without a break took the page to about 650 MB, and from 52 frames a second to 33.

### What else was tried, and held

- 111 Undos among random changes of every kind, paused and not, with histories up to 40 deep. Each
  gave back the order, pieces and sliders, and the paused ones were checked for places too.
- Drags past every sister by mouse and by finger, Escape in a drag or a dialog, and Ctrl+Z with Caps
  Lock, on a Russian keyboard and after the focused control had gone.
- Wishes in two tabs at once, a reload, "Start over", replays, the ends of rounds 1 and 3, and a new
  album begun during another tab's drag.
- Touch screens of 320 by 640, 390 by 800, 844 by 390 and 740 by 1000, and a scribble of 900 moves.
- In the rules alone, real pieces with puddles were moved, tilted and sent back in eight random
  scenes. No drip came up through a petal.

## 2027-01-08, a second look, away from Undo

This looked where the review above didn't, and its bugs weren't tried again. Places, the browser and
the window are as above. Phones and zoom were emulated.

### Bugs, worst first

**1. In a small window that's wider than it's tall, the picture shrinks to a sliver.**

- Input: Open the page on a touch screen of 412 by 400, as in half of a phone's split screen. Or use
  a window of 427 by 267, which is 1280 by 800 at 300% zoom.
- Right answer: The ants can be seen and played with, as they can in a narrower window of 390 by 800.
  README.md says that on a phone "the picture stays in sight".
- What it did: The picture was 36 pixels wide, too narrow to show one ant, beside flowers of full
  size. It was 14 wide at 390 by 380, and 4 at 320 by 200, which is 400% zoom. At 568 by 320, a small
  phone on its side, it was 192 wide, and "Swipe the sky to see the others →" ran off its edge before
  any swipe. The ticket wants those words "whole or gone".

**2. A new bowl takes over the old one's puddle.**

- Input: Start over, in a shower. Hand Dot a poppy bowl, leave her sliders alone, and wait 40 seconds.
  Then hand her a cornflower bowl.
- Right answer: The red water falls, and the new bowl begins empty. README.md says "A new piece never
  takes over the old one's puddle, which falls."
- What it did: The new bowl came up under the puddle and caught it. Of 303 red drips, it held 297 a
  second later, now purple, and still did ten seconds after that. It also kept nearly all of them at
  Heights of 20, 140 and 250.
- Likewise, README.md says that a piece which Undo brings back "is hoisted without its puddle". With
  291 drips in Dot's bowl, pause, press "Put it down", undo, and march on: the bowl is full again.
- This does little harm, and the owner may prefer it to what README.md says.

### For the owner to decide

README.md allows each of these, or doesn't say, but they could hurt a player.

- **On a phone, scrolling can destroy a piece that was drawn by hand.** At 390 by 800 the flowers fill
  the screen under the caption, and the panel is below them. With a poppy disc in hand, a swipe up
  over the cornflower didn't scroll. It cut the cornflower, and the disc was gone for good.
- **So can Escape, when it's meant to cancel something else.** Draw a star, and press Escape while
  dragging it, or in the middle of a second stroke. The star is gone, and Undo can't bring it back.
- **On a phone, a replay may play out of sight.** Choose Clover in the opening scene, slide the
  picture back to Fern, and pick one of Clover's stains. The caption tells of a drip that ends beyond
  the picture's edge. The picture slides along for a slider, but not for this.
- **Coloring in a flower gets slower and slower.** In one unbroken scribble, a move took 27 ms at
  first, about 100 ms by the 1,000th and 190 ms by the 2,400th. It still cut a piece.
- **A drag that arrives as a single move does nothing.** Ada stayed at 988 when the mouse went from
  998 to 1030 in one move, and went to 1020 when it took two. That could lose a quick flick.
- **With a piece in hand, a click on a sister's petal doesn't hand it over,** though a click on her
  body does.
- **With forced colors, the panel's stains all lose their color,** so only the ant shows which is
  which.

### What else was tried, and held

- A whole game through the page's controls, on a clock that ran six times as fast: all 18 wishes, a
  reload before each of Pip's three trips, the seals, the finale, and leaving the page and coming back.
- Touches that lose what they're on. A petal, a knob, a piece, a healing bite and "draw a bite" each
  went away under the finger, and the album or "Start over" came in mid-gesture. None left a
  stroke or a drag stuck, and nor did two fingers on two ants, or a long press on a flower.
- Cutting, handing over and stepping by keyboard, the right button during a stroke, and Ctrl+Shift+Z.
  Escape in the album, in a question or on a tooltip keeps the piece that's in hand.
- A browser that forbids storage altogether, dark mode, and a bite's staying with reduced motion.
- A lake of 2,800 drips between six ready-made pieces, in a downpour. It drew over 45 frames a second,
  also as two of its petals were raised and one was sent back.
- In the rules alone, 20 random roofs of ready-made pieces, each watched for a minute after a minute's
  rain. No drip landed more than a cell inside the glow, no leak was forecast where nothing fell, and
  Pip never fled.
