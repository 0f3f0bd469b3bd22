# A Roof of Petals

Cut petals for a column of ants to carry through felt-tip rain, and let the colored drips dress
everyone underneath. It's a page of HTML and SVG, written in Stet. Stet's pages are experimental,
and this one has only been tried in Chromium.

    stet run --watch    # serves the page, and needs Node 22.15 or later
    stet test           # runs the tests, some of them in Chromium
    stet prove          # proves the claims

## How to play

- **Cut.** Draw a loop on a flower, or a line right across it or one of its petals. The shading shows
  the piece that you'd get by letting go. The buttons under each flower cut a ready-made roof, gutter
  or bowl. Escape puts a piece back, and flowers grow again.
- **Hand it over.** Drag the piece to an ant, or pick her.
- **Arrange.** Drag an ant or her petal, and tilt the petal by its knob. The panel does the same from
  a keyboard.
- **Dye.** Poppies run red, cornflowers blue and buttercups yellow, and they mix as paints do. A
  daisy makes any color pale. Pick a stain in the panel to replay its drip's way down.
- **Shelter Pip.** The path glows where it's dry. Roof all of it, and the smallest ant trots to the
  front.

Nothing is saved. If your device asks for reduced motion, the page opens paused.

## What a stroke cuts

- A stroke takes all of the flower that it surrounds, however often and whichever way it goes round.
- A loop that's left open is closed by a straight line.
- A loop is closed where the stroke meets its own line, or passes within 15 of its start. (A flower
  is 216 across.) Going on round within 15 of the line adds only the strip between the two lines.
- An end that strays further outside is loose. Loose ends are joined as an open loop's are, unless
  the stroke has just one loop, and that's longer than they are.
- A stroke from bare paper to bare paper takes what it cuts off. Its ends are carried straight out
  from the heart, and joined by the shorter way round. So are ends that stop in the outer tenth of
  the flower, if they're at least 40 apart. A nearly straight snip may run on into the next petal.
- Bare paper is any spot with no flower on it or straight outward of it. So the gaps between petals
  count, and so does a bite from the edge, but a hole in the middle doesn't.
- An earlier bite that hasn't grown back leaves a hole. A cut that falls into separate parts gives
  the largest, and a tap, a scratch or a crumb gives nothing.

## The rules that it keeps

Water moves on a grid whose cells are each one drip wide, so it follows a cut to within a cell. It
only rises when an ant moves a petal that's under it, or moves one into it.

| Rule | Proved | Only tested |
|-|-|-|
| The piece is all that your stroke surrounded or cut off, and going on round a loop never makes it smaller | Nothing. | All of it, to within 2, and that the shading is the piece. |
| Water runs downhill along the shapes you cut | Each step of a drip is one cell down or one cell level, into an empty cell. It falls if it can, and only runs level toward a drop. | That the grid matches the petal as it moves, and that water does run off slopes, fill hollows and spill at the lower lip. |
| The ink runs | As a drip flows, it takes the dye of the petal under it and no other. Poppy makes clear water red, and cornflower then makes it purple. | Finding which petal is under it, and the other mixtures. |
| Every stain comes from a drip you could follow | Each stain holds a colored drip. Each drip holds a route that starts as clear rain at the top of the sky, and is unbroken and downhill except where an ant moved it. A drip that isn't on one of an ant's garments leaves her as she was. | Where the garments are, that a gutter dyes whoever is below it, and that the replay draws the route. |
| Nobody is hurt or washed away | There are always six different sisters, each with a place of her own within the column's limits. | That they're drawn there. |
| Clear rain slowly rinses | A rinse takes one unit from each stain on one garment, and adds nothing. | That clear drips do the rinsing, and how long it takes. |
| A heavy puddle makes her wobble until a sister helps | Given too heavy a load she wobbles if she has no help, and is steady if she has. | Weighing the puddle, and that her partner comes, even if all six need help. |
| Pip trots up the dry corridor | Apart from keeping up with the back, she only steps forward onto ground that's marked dry. She doesn't lead until all six are on her list of those greeted. | Marking the ground, that she visits each in turn, and that a good roof gets her to the front while a leaky one doesn't. |

No claim covers the drawing or the controls, which have page tests. A replay shows the way that the
drip really came, even if the petals have moved since.

## The code

site/src/rules has the simulation and its claims, with no vars or views. Begin at parade.stet, or at
downhill.stet for the one rule that moves water. The files in site/src hold the page's state, and
site/src/views draws it.

It uses Stet's look, icons, tooltips and dialog, and the dragging helper from extra/sortable. These
parts were left out:

- extra/sortable's list, since the ants stand at any distance apart in a drawing, and aren't rows.
- extra/zoomable, since a drag in the picture moves an ant or a petal. On a phone it scrolls instead.
- Toasts, since the caption under the picture gives the news without covering the controls.
- Shortcuts, since Escape is the only one.
