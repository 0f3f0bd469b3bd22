# Reviews

## 2027-01-08, after Undo

Places are (x, y) in the picture, which is 1200 wide. Everything was seen in the built page, in
Chromium on a real clock, in a window of 1280 by 800 unless it says otherwise.

### Bugs, worst first

**1. In a pause, Undo leaves a helper out of her place.**

- Input: Start over, in a shower. Hand Bea a poppy bowl, and wait about eight seconds, until Ada has
  come from 988 to 928 to help. Pause, and Undo.
- Right answer: Within two seconds Ada is back at 988. Undo restores "the same order and places",
  "also in a pause". README.md sends a helper to her partner's side, but Bea now has nothing to be
  helped with.
- What it did: Bea's hands were empty, but twelve seconds later Ada was still at 928, facing back and
  holding a stalk that wasn't there. She only returned after "March on". Likewise, undoing a bowl
  that had replaced Fern's gutter left Edie at 336, and not at 440.

**2. With large puddles, Undo takes more than two seconds, and the picture jerks.**

- Input: Start over, in a downpour. Give each sister a deep cup, cut from a whole poppy through these
  points from its heart: (-70, -120), (-70, 30), (-40, 68), (40, 68), (70, 30), (70, -120),
  (125, -120), (125, 125), (-125, 125), (-125, -120) and back. Let them fill for two minutes. Drag
  Fern to the very front, wait a minute, and press Ctrl+Z.
- Right answer: Every petal is back in "two seconds at most, also in a pause".
- What it did: It took 3.5 seconds, and 3.2 in a pause, each in 13 frames of up to 0.7 seconds. That
  depends on the computer. This one, with four cores and no GPU, drew 55 frames a second just before
  the first drag, and took 1.2 to 1.5 seconds with six ready-made bowls.

**3. A piece that's dropped on the tail of a sister's skirt goes to the sister behind her.**

- Input: In the opening scene, pause, cut a daisy bowl, and drag it to (595, 396). That's on Clover's
  skirt, and on no part of Dot.
- Right answer: Clover takes it. README.md only gives a piece to the nearest sister if it isn't
  dropped on an ant.
- What it did: Dot took it, in place of her gutter. Undo mends that. The strip is only 7 wide there,
  but is wider when sisters stand closer: while Fern helps Edie, a drop on Edie's skirt at (348, 396)
  went to Fern.

### For the owner to decide

README.md allows each of these, or doesn't say, but they could hurt a player.

- **Two Undos can destroy a piece that was drawn by hand.** Hand Dot a star and then a bowl, and undo
  twice. The first Undo fills your hand with the bowl, so the second loses the star for good. Holding
  Ctrl+Z down repeats it, and took back seven changes in under a second, with no redo.
- **A slider that's put back leaves nothing to undo.** Hand Dot a bowl, move Tilt to 1 and back to 0,
  and undo. That takes away the bowl.
- **A piece that's dropped on a petal may go to someone else.** In the opening scene, one dropped on
  Dot's gutter at (630, 262) went to Clover, who stands nearer.
- **One bad portrait loses the whole album.** With one number spoiled in a saved album of two
  portraits, the page showed neither, and the next wish was saved over both.
- **In a pause, the glow doesn't follow the petals.** After the Undo in bug 1, the path still glowed
  under open sky. So it's no guide to someone who builds Pip's roof in a pause.
- **Memory grows while puddles are being moved.** With six full bowls, four minutes of raising and
  lowering one without a break took the page to about 650 MB, and from 52 frames a second to 33.

### What else was tried, and held

- 111 Undos among random changes of every kind, paused and not, with histories up to 40 deep. Each
  gave back the order, pieces and sliders, and the paused ones were checked for places too.
- Drags past every sister by mouse and by finger, Escape in a drag or a dialog, and Ctrl+Z with Caps
  Lock, on a Russian keyboard and after the focused control had gone.
- Wishes in two tabs at once, a reload, "Start over", replays, the ends of rounds 1 and 3, and a new
  album begun during another tab's drag.
- Touch screens of 320 by 640, 390 by 800, 844 by 390 and 740 by 1000, and a scribble of 900 moves.
- In the rules alone, real pieces with puddles were moved, tilted and sent back in eight random
  scenes. No drip came up through a petal.
