# A Roof of Petals

This is a gentle game for a browser. You cut petals for six ant sisters to carry through the rain.
Water takes the color of each petal that it crosses, and dyes whoever it lands on. Dress each sister
as she wishes, and then make a dry way to the front for Pip, the smallest ant. Nobody can lose.

To open it, run `stet run --watch` in this folder, and go to http://127.0.0.1:8080. You need Stet,
and Node 22.15 or later. Stet's pages are experimental, and this one has only been tried in Chromium.

## How to play

1. **Cut a piece.** Draw a loop on a flower, or a line across it or one of its petals. The shading
   shows what you'd get by letting go. The buttons under each flower cut a ready-made roof, gutter or
   bowl. Flowers grow again.
2. **Hand it over.** Drag it to a sister, or pick her. To return it to its flower instead, press
   Escape, or "Put it back" in the picture's corner.
3. **Aim it.** Drag a sister or her petal, and tilt the petal by its knob. The panel does the same
   from a keyboard. To undo a change, press the button beside Pause, Ctrl+Z or Cmd+Z.
4. **Grant wishes.** Each sister wishes for a garment in one color. Poppies run red, cornflowers blue
   and buttercups yellow. They mix as paints do, and a daisy makes any color pale. Pick a stain in
   the panel to replay the drip that made it.
5. **Shelter Pip.** The path glows where it's dry, and a blue band marks the leak that stops her.
   Roof all of it, and she trots to the front.

### An example

On your first visit, try this:

1. Press "Start over", the round arrow beside Pause, and then "Rinse everyone".
2. Press the middle button under the poppy, which cuts a gutter, and then click Dot's name.
3. Set Tilt to 20 and Lean to 24. Red water pours on Clover, and within ten seconds the caption says
   "Clover’s wish for red stockings is granted!"
4. Undo three times. Dot's hands are empty, but Clover still has her stains and her granted wish.

## What's proved, in brief

The simulation's main rules are proved. Water runs downhill, every stain comes from a drip that you
could follow, and nobody is washed away. A wish is granted just when it's worn, and Undo restores the
arrangement that it recorded.

The drawing, the controls, the layout and saving are only tested, as is the page's use of the
simulation. So is the geometry that the proofs trust, such as whether two lines cross. No proof rules
out a crash or a hang, or says how long anything takes.

## Limits

- Only Undo brings back a piece that was put down or replaced. One that's in your hand is lost if you
  cut a second.
- Only the album is saved, so a reload loses the petals, puddles and stains, and leaves nothing to
  undo.
- The album is kept in this browser alone. One that's killed may lose its last minute of saves.
- Only a pointer can cut a shape of your own. A keyboard has the ready-made pieces.
- Rain meets a wobbling, bowing or dancing ant as if she stood upright, so a drip can dye what it
  seems to miss.
- Two Undos in a row can lose the older of two pieces, and holding Ctrl+Z repeats.
- Escape during a drag or a stroke also puts back the piece in hand.
- A click on a petal hands nothing over, and a drag of a single move does nothing.
- One spoiled portrait makes the whole saved album unreadable.
- The glow stands still in a pause.
- A very long stroke slows the page. So does moving a full bowl for minutes, which also takes much
  memory.
- On a phone a replay may end out of sight.
- With forced colors, the panel's stains have no color.
- Touch has only been tried in emulation, and a pen not at all.

## The rules in full

A *tick* is a sixtieth of a second. Lengths are in the picture's units, and it's 1200 wide. A
sister's *place* is the spot that you've given her, though she may be on her way there or away
helping. Where a proved rule says *found*, it trusts a measurement that's only tested.

### Cutting

**Proved,** on a grid of dots that are 2 apart:

- Something comes away if, and only if, 50 joined dots are found to be inside the stroke, on the
  flower and in no earlier bite. It's a piece of the flower that you drew on.
- The part that's picked is in one piece, leaves no neighboring dot behind, and is the largest. Its
  outline is traced along all of its edge, and nowhere else.
- What's marked as outside the stroke is just what can be reached from a corner of the grid, by
  steps that aren't found to cross a line.

**Only tested:**

- A stroke cuts one flower. That's the first whose heart it goes three quarters of the way round, or
  else the first that it touches.
- It takes all of the flower that it surrounds, however often and whichever way it goes round. Going
  on never makes the piece smaller. A tap, a scratch or a crumb gives nothing.
- A loop is closed where the stroke meets its own line, or passes within 15 of its start. (A flower
  is 216 across.) Going on within 15 of the line adds only the strip between the two. A loop that's
  left open is closed by a straight line.
- A stroke meets its own line by coming within 2 of it. Once it has made a loop, an end that meets
  the line and stays beside it, as a curl does, counts from where they met.
- An end that strays more than 15 outside is loose. Loose ends are joined as an open loop's are,
  unless the stroke has just one loop, and that's longer than they are. Straying costs time only for
  its length.
- A stroke from bare paper to bare paper takes what it cuts off. Its ends are carried straight out
  from the heart, and joined by the shorter way round. So are ends in the outer tenth of the flower,
  if they're at least 40 apart. A nearly straight snip may run on into the next petal.
- Only its ends count, even where it doubles back. So a line that crosses a flower and comes back
  onto it may take nothing.
- Bare paper has no flower on it, and no more than a hair straight outward of it. So gaps between
  petals and bites from the edge count, but a hole in the middle doesn't.

A piece's final shape is tested to within 2, at spots that are at most 6 apart. A slow model judges
strokes that can only be read one way. Any other scribble has to take what its loops surround, and to
stay among its corners unless it may cut something off.

### Handing over

This is **only tested.** A dropped piece goes to the ant whose body is drawn on top there. From
anywhere else in the picture, even a petal, it goes to the nearest sister. Pip takes nothing, so a
piece that's dropped on her stays in your hand, as does one that's just beside her and on no sister.

### Running water

Water moves on a grid whose cells are one drip wide, which is 4. So it follows a cut to within a cell.

**Proved:**

- In each tick the ants move their petals, and then every drip stays put, or goes one cell down or
  level. It falls if it can, though more slowly on a sister, and only runs level toward a drop.
- No drip appears except at the top of the sky, or vanishes except at the ground. No cell holds two
  drips, or a drip and a petal.
- A drip can't run on from a petal without its dye, and only takes dye from the first petal straight
  below it. Poppy makes clear water red, and cornflower then makes it purple.

**Only tested:** It does rain, and water runs off slopes, fills hollows and spills at the lower lip.
The other colors mix rightly. Petals stay on the grid, which matches them as they move. Where they
overlap, the one nearer the back of the column is on top, both there and in the picture.

### What a moving petal does to water

**Proved:**

- Petals only move water when one has moved or changed, and no drip is lost or doubled. Each is
  pushed and then crowded, or soaks down, and its route shows it.
- A *push* never takes a drip into a petal, or along a way that's found to cross one. If nothing is
  in the way, a drip that's on a petal goes with it, and any other stays put.
- Unless it's in a puddle, a drip is pushed up no further than a petal that holds or meets it is
  found to rise there. A drip on a turning petal may always rise by one cell.
- *Crowding* moves a drip a cell at a time, only out of another drip's cell, and never into a petal.
  It only goes up if there's no room below or to either side.
- A drip only *soaks* if no place was found for it, or another drip has that place. It goes straight
  down, takes no dye, and doesn't end over any petal that it's found to have crossed. One whose cell
  shows a new piece always soaks.

**Only tested:**

- Water keeps its place on a petal, and never comes up through the outline that's drawn. A drip
  that's met from the side or from above is pushed aside or down, and stays on that side.
- Crowded drips take the shortest way through their puddle, so it may rise or spill round an edge.
- A place is found unless the puddle is shut in and full, or there's no gap within nine cells, as
  between two petals that meet or in a narrow notch that turns. A drip that soaks comes out in the
  first free cell under the petals that were in its way.
- No drip goes more than ten cells in a tick, except by crowding or soaking.
- When a piece goes, its puddle is left in the air. A new bowl, or one that Undo brings back, may
  catch it as it falls, or as it hangs in a pause.

### Stains and replays

**Proved:**

- In each tick, every ant meets every drip that's below the grid. It enters a garment if it's on it
  now and wasn't a tick ago, whether it fell there or she walked into it.
- A colored drip dyes one patch of the garment that it enters, and leaves the rest alone. It never
  fades a stain of its own color, and no stain is deeper than three drips make it.
- A clear drip takes one unit from each stain on the garment that it enters, and does nothing else.
- No stain appears or deepens unless its drip is in the rain and on that garment.
- Each stain holds its drip's route. That starts as clear rain at the top of the sky, and is unbroken
  and downhill except where petals moved the drip.
- A drip has the dyes of just the flowers that it names. Its route gains them in that order, loses
  none, and ends in the color of the stain.
- The list of a garment's patches has every stain that she wears there, each in its own place, and
  no others.

**Only tested:** The garments are where they're drawn, below the grid. A gutter dyes whoever is under
it, and rinsing is slow. The panel has a button for each stripe and spot, under its garment. It
replays the latest drip that deepened that stain, as it really came, and names its flowers. A stain
that has rinsed out has no replay.

### The sisters and their helpers

The sisters are partners in pairs, counting from the back.

**Proved:**

- There are always six different sisters, each with a place of her own. Each stands within the
  column's limits, and Pip within 80 of them, so all are in the picture.
- In a tick a sister moves by at most 12, and Pip by 4. A sister makes for her place unless her
  partner has called for help, and the rain never moves her.
- Weighing counts the still drips that each petal holds up. Under too heavy a load a sister wobbles,
  unless her partner is holding her up. Once she has called for help, her partner counts as helping
  until her load is light or her piece goes.
- A sister who holds nothing doesn't wobble, and a tick later nobody is helping her.
- In a pause, nobody helps with a piece that's found to be new since the last weighing.

**Only tested:** They're drawn where they stand, the weights are kept up to date as it rains, and
every new piece is found to be new. A sister does call, and her partner gets there, even if all six
need help. If the piece goes in a pause, the helper is home within two seconds. Once the rain goes
on, a heavy puddle calls her again.

### Pip

**Proved:**

- Apart from keeping up with the back, she only steps forward onto ground that's marked dry. That's
  just where no rain is forecast to get through, and no drip has landed lately.
- She only waits at the back or a step from the wet, and only flees when she's in the wet.
- She only greets a sister, or adds her to those greeted, while they're face to face and a feeler's
  length apart. She counts none twice.
- She only leads from ahead of the first sister, with all six greeted.

**Only tested:** The forecast is right, and she visits each sister in turn. A good roof gets her to
the front, and the leak that's marked is the one that stops her.

### Wishes and rounds

| Round | Fern | Edie | Dot | Clover | Bea | Ada |
|-|-|-|-|-|-|-|
| 1 | red skirt | blue cap | yellow vest | red stockings | blue feelers | yellow cap |
| 2 | purple stockings | green feelers | pink skirt | orange cap | sky vest | cream skirt |
| 3 | mint cap | lilac skirt | brown stockings | peach vest | brown cap | fawn feelers |

**Proved:**

- A tick reports what each sister wore after every drip that splashed her. Her wish is granted if,
  and only if, one of those outfits, or the one that she has on, has every patch of that garment in
  exactly that color. It may be faint or spoiled at once, but pink isn't red.
- Only her own wish in the current round counts, and nothing that she wore before that round began.
- Once all six are granted, Pip is sent back with nobody greeted. The round ends if, and only if,
  she's leading after that. A trip doesn't carry over to a round that another tab has begun.
- Granting wishes and ending rounds change nothing in the scene but where Pip is going and whom she
  has greeted. So petals, puddles and stains stay, and a new wish that's already worn is granted at
  once.

**Only tested:**

- The wishes are those of the table, the page looks after every tick, and every wish can be granted
  with the ready-made pieces.
- A wish shows in a bubble over her back, behind every ant and petal, and gets a check mark once it's
  granted. Her panel names it and the flowers that make its color. It also counts the right patches
  that she's wearing now, so the count may fall later.
- She celebrates, which dyes, rinses and shelters nobody. The caption names everyone who's
  celebrating, and after the sixth wish it asks for a roof for Pip.
- After round 3 there's a finale, in which the meadow flowers and all 18 portraits are hung up. Then
  play goes on without wishes.

### The album

**Proved:**

- A portrait has just the stains of the first outfit that granted her wish, and the flowers of its
  newest stain on that garment, in order. In every portrait, even a saved one, she's wearing her wish.
- Granting a wish or sealing a page removes no seal, and removes or changes no portrait.
- When a tab takes in a saved copy of the same album, it ends up with every seal and filled frame of
  both, and no others. Of two portraits for one frame, it keeps the earlier. A copy of an older album
  changes nothing, and a newer one replaces it.
- A tab only begins a new album after a question has been answered yes.

**Only tested:**

- Each round has a page, with a seal once it has ended. A portrait is drawn as it was kept, and names
  her wish and its flowers. The other frames are empty, and later rounds keep their wishes secret.
- The album, the round and the granted wishes outlast a reload and "Start over".
- Open tabs share one album, and put back any portrait that's saved over. Which is earlier goes by
  the device's clock, but a tab reads what's saved just before it grants a wish. Only the tab that
  grants a wish or ends a round celebrates it, but a sixth wish sends Pip back in all of them.
- If the browser won't save, or what's saved can't be read, wishes still work for this visit, and the
  album says what's wrong. A refused save is tried again every five seconds. An unreadable album is
  replaced the next time that there's something to save.
- "Begin a new album" asks that question. It then empties the album, starts the scene over and
  returns to round 1, in every open tab. Nothing else takes back a wish, a portrait or a seal.

### Undo

**Proved:**

- Each change keeps a record of how the sisters were arranged. Undo takes the newest, and gives every
  sister the order, place, Tilt, Height and Lean that it records, and the same piece, corner for
  corner.
- A record is never altered. The last 20 are kept in order, unless a change is undone or ends where
  it began. After an Undo at most 19 are left.
- Whatever alters nothing isn't recorded, unless it's a hand-over.
- Undo changes no sister's stains, and doesn't make her jump. With nothing to undo, it leaves the
  sisters alone.

**Only tested:**

- The record is made just before every change. A change is handing over a piece, putting one down,
  one step, or one whole drag of an ant, a petal or a knob, even if it's interrupted. Another change
  in the middle of a drag splits it in two.
- Moves of one sister's slider count as one, if there's no other change or Undo between them.
- Cutting, putting a piece back, choosing an ant, the weather, pausing and sending Pip back aren't
  changes. Undo doesn't take back wishes or rain, and there's no redo.
- Undoing a hand-over returns that piece to your hand, unless you're holding another. Then it's lost.
  A piece that comes back to a sister is hoisted afresh.
- The sister whose change is undone becomes the chosen one, and the caption says what was undone.
- Everyone is back within two seconds, and a helper hurries to her partner's side. With deep puddles
  the rain may slow down meanwhile, and a slower computer can take longer. The tests' clock is
  simulated, so only slow/undo_deep_puddles.mjs times this, or can make the page fall behind.
- The button is unavailable with nothing to undo, as on opening the page or starting over. Undo does
  nothing during a stroke or a drag, even of a slider, or while the album or a question is open.

### A pause

It's **proved** that petals move water by the same rules in a pause, and that nothing else moves it
then. The rest is **only tested.** You can still arrange and undo, but nobody is dyed or weighed, and
Pip stays put. If your device asks for reduced motion, the page opens paused, and celebrations hold
still.

### Phones and small windows

These rules are **only tested.**

- In any window from 320 by 200 up, the picture is at least 260 pixels wide, and every flower and
  control can be reached.
- On a phone the picture stays in sight. If there's no room for the flowers under it or beside it, it
  scrolls away with the rest of the page.
- It slides along to a sister when you use her sliders or undo her change. The words about swiping
  only show while it hasn't slid.
- While you hold a piece, a finger on a flower scrolls the page and cuts nothing, though it can still
  drag the piece. A mouse, a pen or a ready-made button still cuts.

## The code

    stet test     # runs the tests, some of them in Chromium
    stet prove    # proves the claims
    stet build && slow/undo_deep_puddles.mjs    # times Undo on a real clock, in ten minutes

- **site/src/rules** has the simulation and its claims. Begin at parade.stet, which has the three
  kinds of tick, or at downhill.stet for how water runs. sweep.stet and crowd.stet have what moving
  petals do to it. ant.stet has a sister's load, story.stet has wishes and rounds, and history.stet
  has Undo.
- **site/src** has the page's state. play.stet holds the march, clock.stet drives it, and
  keeping.stet saves the album. garden.stet has cutting, and choosing, handing, arranging, undoing
  and following.stet each have what they say. measuring.stet asks the browser where things are.
- **site/src/views** draws it, and **site/layouts.css** says which layout a window gets.
- **The tests** are filed by subject, beside the code. What they share is in each folder's
  helpers.tests, and windows.tests has the checks of layout.
- **saved/** records the album's saved form, so run `stet accept` after changing that.

It uses Stet's look, icons, tooltips, dialog, tabs and shortcuts, and the dragging helper from
extra/sortable. It leaves out these parts:

- extra/sortable's list is for rows, but the ants stand at any distance apart.
- extra/zoomable would take the drags that move an ant or a petal.
- Toasts would cover the controls, so the caption gives the news.
- storage's slots stop hearing other tabs once a save has failed, and with its records the later of
  two portraits would win.
