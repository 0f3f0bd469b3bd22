# A Roof of Petals

Cut petals for a column of ants to carry through felt-tip rain, and let the colored drips dress
everyone underneath. It's a page of HTML and SVG, written in Stet. Stet's pages are experimental,
and this one has only been tried in Chromium.

    stet run --watch    # serves the page, and needs Node 22.15 or later
    stet test           # runs the tests, some of them in Chromium
    stet prove          # proves the claims
    stet build && slow/undo_deep_puddles.mjs    # times Undo on a real clock

## How to play

- **Cut.** Draw a loop on a flower, or a line right across it or one of its petals. The shading shows
  the piece that you'd get by letting go. The buttons under each flower cut a ready-made roof, gutter
  or bowl. Flowers grow again.
- **Hold it.** While you hold a piece, a finger on a flower scrolls the page and cuts nothing, though
  it can still drag the piece itself. "Put it back" shows in the picture's corner, and returns the
  piece to its flower, as Escape does.
- **Hand it over.** Drag the piece to any part of an ant's body, or pick her. Where two overlap, it's
  the one who's drawn on top. If it's dropped anywhere else in the picture, even on a petal, the
  nearest sister takes it. Pip takes nothing, so a piece that's dropped on her stays in your hand, as
  does one that's just beside her and on no sister.
- **Arrange.** Drag an ant or her petal, and tilt the petal by its knob. The panel does the same from
  a keyboard. Where petals overlap, the one nearer the back of the column is on top.
- **Undo.** The button beside Pause takes back your last change, and so do Ctrl+Z and Cmd+Z.
- **Dye.** Poppies run red, cornflowers blue and buttercups yellow, and they mix as paints do. A
  daisy makes any color pale.
- **Follow.** The panel has a button for each stripe and spot, under its garment. Pick a stain to
  replay the drip that made it, or the latest of several that deepened it. One that has rinsed out
  has no replay.
- **Shelter Pip.** The path glows where it's dry, and a blue band marks the leak that stops her. Roof
  all of it, and the smallest ant trots to the front.
- **Grant wishes.** Each sister wishes for a garment in one color, and the album keeps her portrait.

If your device asks for reduced motion, the page opens paused, and celebrations hold still. On a
phone the picture stays in sight, and slides along to the petal whose sliders you're using. The
words about swiping only show while it hasn't slid.

In any window from 320 by 200 up, the picture is at least 260 pixels wide, and every flower and
control can be reached. In a small window with no room for the flowers under it or beside it, the
picture scrolls out of sight with the rest of the page.

## Undo

Undo puts the sisters and their petals back as they were just before your last change: the same order
and places, the same pieces, and the same Tilt, Height and Lean. That takes two seconds at most, also
in a pause. With deep puddles the rain may slow down meanwhile, and a slower computer can take
longer. It goes back through your last 20 changes, newest first, and there's no redo.

- A change is handing over a piece, putting one down, one step, or one whole drag of an ant, a petal
  or a knob, even if it's interrupted. Moves of the same slider for the same sister count as one, if
  there's no other change or Undo between them.
- Cutting, putting a piece back, choosing an ant, the weather, pausing and sending Pip back aren't
  changes. Nor is anything that alters nothing, such as a drag or a slider that ends with everything
  as it began. A hand-over always counts, even of a piece just like the one that she has.
- If you make another change in the middle of a drag, the parts before and after it count separately.
- Undoing a hand-over returns that piece to your hand, unless you're holding another. Then it's lost.
- The sister whose change is undone becomes the chosen one, and the caption says what was undone. On
  a phone the picture slides along to her.
- Undo doesn't take back stains, wishes or rain. A piece that comes back is hoisted afresh, and may
  catch its old puddle if that's still falling, or hanging in a pause. A sister who's helping hurries
  to her partner's side.
- In a pause, a helper is back in her place within two seconds if her partner's piece is put down,
  replaced, or taken away by Undo. Once the rain goes on, a heavy puddle calls her again.
- With nothing to undo, the button is unavailable. That's so on opening the page, and whenever the
  scene starts over.
- Undo does nothing during a drag, even of a slider, or during a stroke, or while the album or a
  question is open.

## Wishes

| Round | Fern | Edie | Dot | Clover | Bea | Ada |
|-|-|-|-|-|-|-|
| 1 | red skirt | blue cap | yellow vest | red stockings | blue feelers | yellow cap |
| 2 | purple stockings | green feelers | pink skirt | orange cap | sky vest | cream skirt |
| 3 | mint cap | lilac skirt | brown stockings | peach vest | brown cap | fawn feelers |

- A sister's wish shows in a bubble over her back, behind every ant and petal, and gets a check mark
  once it's granted. Her panel gives it in words, with the flowers that make that color, and how far
  along she is. That count is of what she's wearing now, so it may fall after her wish is granted.
- A wish is granted at the first moment that every stripe or spot of that garment is exactly that
  color, however faint or brief. That's even if the very next drip spoils it before it's drawn. Pink
  isn't red, and only her own wish in the current round counts.
- She celebrates, and the caption names everyone who's celebrating. Her wish stays granted, though
  the rain goes on dyeing and rinsing her.
- Wishes and celebrations never dye, rinse or shelter anyone. Every wish can be granted with the
  ready-made pieces.

### Rounds

- When a round's sixth wish is granted, Pip scampers to the back, wherever she is, and the caption
  asks for a roof for her. The round ends when she next leads, having greeted all six afresh. No
  earlier trip counts.
- Then the next wishes appear. Petals, puddles and stains stay, and a wish that's already worn is
  granted at once.
- After round 3 there's a finale, in which the meadow flowers and all 18 portraits are hung up. Then
  play goes on without wishes.

### The album

- It has a page for each round, with a seal once that round has ended.
- Each granted wish has a portrait of its sister, with every stain as it was at that moment. It names
  her wish, and the flowers that the last drip to dye that garment crossed, in order. A portrait
  never changes. The other frames are empty, and later rounds keep their wishes secret.
- The album, the round and the granted wishes outlast a reload and "Start over".
- Open tabs share one album, and never lose each other's portraits. If two grant the same wish before
  they hear of each other, the earlier portrait stays. Only the tab that grants a wish or ends a
  round celebrates it, but a sixth wish sends Pip back in all of them.
- If the browser won't save, or what's saved can't be read, wishes still work for this visit, and the
  album says what's wrong. A save that's refused is tried again every five seconds. An album that
  can't be read is replaced the next time that there's something to save.
- "Begin a new album" asks first, and then empties it, starts the scene over and returns to round 1.
  It does so in every open tab, or what's worn in another would fill the new album at once. Nothing
  else takes back a granted wish, a portrait or a seal.

## Limits

- Only Undo brings back a piece that an ant has put down, or had replaced. One that's in your hand is
  lost if you cut a second, with a mouse, a pen or a ready-made button.
- Only the album is saved, so a reload loses the petals, puddles and stains, and leaves nothing to
  undo.
- The album is kept in this browser alone. One that's killed may lose its last minute of saves.
- Only a pointer can cut a shape of your own. A keyboard has the ready-made pieces.
- Rain meets a wobbling, bowing or dancing ant as if she stood upright, so a drip can dye what it
  seems to miss.
- Two Undos in a row can lose the older of two pieces, and holding Ctrl+Z repeats.
- Escape during a drag or a stroke also puts back the piece in hand.
- A click on a petal hands nothing over, and a drag of a single move does nothing.
- One spoiled portrait makes the whole saved album unreadable.
- The glow stands still in a pause.
- A very long stroke slows the page. So does moving a full bowl for minutes, which also takes much
  memory.
- On a phone a replay may end out of sight.
- With forced colors, the panel's stains have no color.
- Touch has only been tried in emulation, and a pen not at all.

## What a stroke cuts

- A stroke cuts one flower. That's the first whose heart it goes three quarters of the way round, or
  else the first that it touches.
- A stroke takes all of the flower that it surrounds, however often and whichever way it goes round.
- A loop that's left open is closed by a straight line.
- A loop is closed where the stroke meets its own line, or passes within 15 of its start. (A flower
  is 216 across.) Going on round within 15 of the line adds only the strip between the two lines.
- A stroke meets its own line by coming within 2 of it. Once it has made a loop, an end that meets
  the line and stays beside it counts from where they met. So an open loop that ends in a curl is
  closed from where the curl first meets the line.
- An end that strays more than 15 outside is loose. Loose ends are joined as an open loop's are,
  unless the stroke has just one loop, and that's longer than they are.
- A stroke from bare paper to bare paper takes what it cuts off. Its ends are carried straight out
  from the heart, and joined by the shorter way round. So are ends that stop in the outer tenth of
  the flower, if they're at least 40 apart. A nearly straight snip may run on into the next petal.
- Only a stroke's ends count, also where it doubles back, with or without a loop. So a line that
  crosses a flower and comes back onto it may take nothing. The shading shows that beforehand.
- Bare paper is any spot with no flower on it, and no more than a hair straight outward of it. So the
  gaps between petals count, and so does a bite from the edge, but a hole in the middle doesn't.
- An earlier bite that hasn't grown back leaves a hole. A cut that falls into separate parts gives
  the largest, and a tap, a scratch or a crumb gives nothing.

## What a moving petal does to water

Water moves on a grid whose cells are each one drip wide, so it follows a cut to within a cell. It
never passes up through a petal, and only rises when it's lifted from beneath or crowded in a
puddle. All of this holds in a pause too, and a replay shows each of these moves.

- A petal carries the water that it's holding up.
- A drip that it meets from the side or from above is pushed aside or down, and stays on that side.
  One that it comes up under is lifted only as far as that part of it rises, to within a cell.
- Drips that are pressed together make room by the shortest way through their puddle. So a puddle
  may rise, or spill round a petal's edge.
- **Water with no way out soaks straight down,** and comes out in the first free cell under the
  petals that were in its way. It takes no dye from them. That's a drip whose puddle is shut in and
  full, or one that these rules leave no gap within nine cells, as between two petals that meet or
  in a very narrow notch that turns.
- A drip soaks down in the same way if a new piece appears where it is. The old piece's puddle is left
  in the air. A new bowl may catch that water as it falls, or as it hangs in a pause.

## The rules that it keeps

The proofs are about the simulation. None rules out a crash or a hang, or says how long anything
takes. The drawing and the controls, and that they use the simulation rightly, are only tested.
That includes who takes a piece that's dropped, that no finger's swipe costs you the piece in your
hand, and how the page fits a window.

- A *tick* is a sixtieth of a second. In a pause only the sisters and their petals move, with the
  water that they carry or push. Nobody is dyed or weighed, Pip stays put, and the glow isn't updated.
- Lengths are in the picture's units. It's 1200 wide, and a cell of the water's grid is 4.
- A sister's *place* is the spot that you've given her. She may be on her way there, or away helping.
- Where a rule says *found*, the proof trusts a measurement that's only tested, such as whether two
  lines cross.

### The piece is all that your stroke surrounded or cut off

**Proved,** on a grid of dots that are 2 apart:

- Something comes away if, and only if, 50 joined dots are found to be inside the stroke, on the
  flower and in no earlier bite. It's a piece of the flower that you drew on.
- The part that's picked is in one piece, leaves no neighboring dot behind, and is the largest. Its
  outline is traced along all of its edge, and nowhere else.
- What's marked as outside the stroke is just what can be reached from a corner of the grid, by
  steps that aren't found to cross a line.

**Only tested:** which flower a stroke is for, how it's closed, whether a step crosses a line,
whether a spot is inside the stroke, the flower or a bite, and where the outline's corners and sharp
tips are put. So the piece's final shape is only tested, as is that going on round a loop never
makes it smaller, that the shading is the piece, and that a stroke which strays costs time only for
its length, and not for the paper that it spans.

The shape is tested to within 2, at sample spots that are at most 6 apart. A slow model gives the
answer for generated strokes that can only be read one way, on bitten flowers. Any other scribble
has to take what its own loops surround, and to stay among its corners unless it may cut something
off.

### Water runs downhill along the shapes you cut

**Proved:**

- In each tick the ants move their petals, and then every drip stays put, or goes one cell down or
  one cell level. None appears except at the top of the sky, or vanishes except at the ground.
- Petals only move a drip when one of them has moved or changed, and that goes for a pause too. No
  drip is lost or doubled. Each is pushed and then crowded, or soaks down, and its route shows it.
- A push never takes a drip into a petal, or along a way that's found to cross one. If nothing is in
  the way, a drip that's on a petal goes with it, and any other stays put.
- Unless it's in a puddle, a drip is pushed up no further than a petal that holds or meets it is
  found to rise there. A drip on a turning petal may always rise by one cell.
- Crowding moves a drip a cell at a time, only out of a cell that another drip has, and never into a
  petal. It only goes up if there's no room below or to either side.
- A drip only soaks if no place was found for it, or another drip has that place. It goes straight
  down, and doesn't end over any petal that it's found to have crossed. One whose cell shows a new
  piece always soaks.
- No cell of the grid holds two drips, or a drip and a petal.
- When the water flows, a drip falls if it can, though it's slower on a sister. It only runs level
  toward a drop.

**Only tested:** that a petal stays on the grid, that the grid matches it as it moves and has the
same petal on top as the picture, the sums that move a spot with its petal, and whether a way crosses
an outline. So it's only tested that water keeps its place on a petal, never comes up through the
outline that's drawn, and never goes more than ten cells in a tick except by crowding or soaking.
Also that a gap or a way out is found if there is one, that it does rain and flow, and that water
runs off slopes, fills hollows and spills at the lower lip.

### The ink runs

**Proved:** A drip can't run on from a petal without its dye, and only takes dye from the first petal
straight below it. Poppy makes clear water red, and cornflower then makes it purple.

**Only tested:** the other mixtures.

### Every stain comes from a drip you could follow

**Proved:**

- In each tick, Pip and her sisters each meet every drip that's below the grid. It enters a garment
  if it's on it now and wasn't a tick ago, whether it fell there or she walked into it.
- A colored drip dyes one patch of the garment that it enters, and leaves the rest as they were. It
  never fades a stain of its own color.
- No stain appears or deepens in a tick, unless its drip is in the rain and on that garment.
- Each stain holds its drip's route. That starts as clear rain at the top of the sky, and is unbroken
  and downhill except where petals moved the drip.
- A drip has the dyes of just the flowers that it names. Its route gains them in that order, loses
  none, and ends in the color of the stain.
- The list of a garment's patches has every stain that she wears there, each in its own place, and
  no others.

**Only tested:** where the garments are, that they're all below the grid, that a gutter dyes whoever
is below it, that the panel has a button for each stain on that list, and that the replay draws the
route and reads out those flowers. A replay shows the way that the drip really came, even if the
petals have moved since.

### Nobody is hurt or washed away

**Proved:** There are always six different sisters, each with a place of her own. Each really stands
within the column's limits, and Pip within 80 of them, so all are in the picture. In a tick a sister
moves by at most 12, and Pip by 4. A sister makes for her place unless her partner has called for
help, and the rain never moves her. (The sisters are partners in pairs, counting from the back.)

**Only tested:** that they're drawn there.

### Clear rain slowly rinses

**Proved:** A clear drip that enters a garment takes one unit from each stain on it, and does nothing
else. No stain is deeper than three colored drips make it.

**Only tested:** how long it takes.

### A heavy puddle makes her wobble until a sister helps

**Proved:** Weighing counts the still drips that each sister's petal holds up. Given too heavy a load
she wobbles unless her partner is holding her up, and then she's steady. Once she has called for
help, the call stands until her load is light or her piece goes, and her partner counts as helping
all that time. A sister who holds nothing doesn't wobble, and nobody is helping her a tick later,
even in a pause. In a pause, nobody helps with a piece that's found to be new since the last weighing.

**Only tested:** that the weights are kept up to date as it rains, that every new piece is found to
be new, that she does call, and that her partner really walks over and gets there, even if all six
need help. So is how soon a helper gets home.

### Pip trots up the dry corridor

**Proved:**

- Apart from keeping up with the back, she only steps forward onto ground that's marked dry. Ground
  is marked dry just where no rain is forecast to get through, and no drip has landed lately.
- She only waits at the back or a step from the wet, and only flees when she's in the wet.
- She only greets a sister, or adds her to those greeted, while they're face to face and a feeler's
  length apart. She counts none twice.
- She only leads from ahead of the first sister, with all six greeted.

**Only tested:** the forecast, that she visits each in turn, that a good roof gets her to the front
while a leaky one doesn't, and which leak is marked.

### A wish is granted when, and only when, she wears it

**Proved:**

- A tick reports what each sister wore after every drip that splashed her, and leaves none out.
- Her wish is granted if, and only if, one of those outfits, or the one that she has on, has every
  patch of that garment in just that color. Only the current round's wish counts, and nothing that
  she wore before that round began.
- Her portrait has just the stains of the first such outfit, and the flowers of its newest stain on
  that garment. In every portrait, even one that's read from the browser, she's wearing her wish.
- Once all six are granted, Pip is sent back with nobody greeted. The round ends if, and only if,
  she's leading after that. A trip doesn't carry over to a round that another tab has begun.
- Granting wishes and ending rounds change nothing in the scene but where Pip is going and whom she
  has greeted.

**Only tested:** that the wishes are those of the table, that the page looks after every tick, the
panel's count and its flowers, and that a portrait is drawn as it was kept. That every wish can be
granted is tested with one layout of ready-made pieces for each, in site/src/rules/recipes.tests.

### Nothing but a new album takes anything back

**Proved:**

- Granting a wish or sealing a page removes no seal, and removes or changes no portrait.
- When a tab takes in a saved copy of the same album, it ends up with every seal and every filled
  frame of both, and no others. Where both have a portrait, it keeps the earlier. A copy of an older
  album changes nothing, and a newer one replaces it.
- A tab only begins a new album after a question has been answered yes.

**Only tested:** that it's the right question, and that the album outlasts "Start over" and a reload.
Also that tabs hear each other and put back what was saved over, and what happens when the browser
won't save or what's saved is nonsense. Which portrait is earlier goes by the device's clock, but a
tab reads what's saved just before it grants a wish.

### Undo puts back just what was there

**Proved:**

- Each change keeps a record of how the sisters were arranged. Undo takes the newest, and gives every
  sister the order, place, piece, Tilt, Height and Lean that it records. Her piece has the same flower
  and the same outline, corner for corner.
- A record is never altered. The last 20 are kept in order, unless a change is undone or ends where
  it began. After an Undo at most 19 are left.
- Whatever alters nothing isn't recorded, unless it's a hand-over.
- Undo changes no sister's stains, and doesn't make her jump. With nothing to undo, it leaves the
  sisters alone.

**Only tested:** that the record is made just before every change, and which moves count as one. Also
that a piece returns to your hand in the shape that you cut, what becomes of puddles, the caption,
and when Undo is unavailable or does nothing.

That the sisters and petals really get back, and within two seconds, is only tested too. Most of that
is on a simulated clock. slow/undo_deep_puddles.mjs times it on a real one, with six full cups. It
takes ten minutes, and `stet test` doesn't run it.

## The code

site/src/rules has the simulation and its claims, with no vars or views. Begin at parade.stet, or at
downhill.stet for the one rule by which water runs. sweep.stet and crowd.stet have what moving petals
do to it, story.stet has how wishes are granted and rounds end, and history.stet has Undo. The files
in site/src hold the page's state, and site/src/views draws it. saved/ records the album's saved
form, so run `stet accept` after changing that.

It uses Stet's look, icons, tooltips, dialog, tabs and shortcuts, and the dragging helper from
extra/sortable. These parts were left out:

- extra/sortable's list, since the ants stand at any distance apart in a drawing, and aren't rows.
- extra/zoomable, since a drag in the picture moves an ant or a petal. On a phone it scrolls instead.
- Toasts, since the caption under the picture gives the news without covering the controls.
- storage's slots and records. A slot stops hearing other tabs once a save has failed, and with
  records the later of two portraits would win.
