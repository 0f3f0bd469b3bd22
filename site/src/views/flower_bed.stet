// The four flowers to cut from.
import page
import ../arranging
import ../garden
import ../rules/bed { Plot }
import ../rules/flower { Flower }
import ../rules/point { Point }
import ../rules/scissors { Pattern }
import ./blossom { Blossom, Cutting }
import ./paths

// A flower's square is wider than the flower, so that a stroke can begin outside it.
const square = 260.0
const view_box = "{-square / 2.0} {-square / 2.0} {square} {square}"

// The ants' petals use the ants' ids, which begin at 0.
const lifted_id = -1
const dragged_id = -2

pub view FlowerBed() {
  <section class="flower-bed" aria-label="Flowers">
    for flower in Flower.all {
      <figure>
        <CuttingMat flower={flower}/>
        <figcaption>
          <span>{flower.name}</span>
          for pattern in Pattern.all { <PatternButton flower={flower} pattern={pattern}/> }
        </figcaption>
      </figure>
    }
  </section>
}

fn spot_on(flower: Flower, event: PointerEvent) -> Point {
  mat = page.rect("#mat-{flower.name}") else panic("every flower is always drawn")
  (Point(event.client_x - mat.x, event.client_y - mat.y) / mat.width - Point(0.5, 0.5)) * square
}

fn draw(event: PointerEvent) {
  if garden.stroke?.pointer != event.id { return }
  current = garden.stroke?.flower else return
  spot = spot_on(current, event)
  plots = Flower.all.map(flower => Plot { flower, heart: spot - spot_on(flower, event) })
  garden.extend_stroke(spot, plots)
}

view CuttingMat(flower: Flower) {
  <svg
    id="mat-{flower.name}"
    class="mat drawing"
    class.scrolls={garden.in_hand is not none}
    viewBox={view_box}
    role="img"
    aria-label="A {flower.name} to draw on"
    on.pointerdown={
      if event.button == 0 and not arranging.drag.is_pressed {
        garden.begin_stroke(flower, event.id, event.touch, spot_on(flower, event))
      }
    }
    on.touchmove={
      if arranging.drag.is_pressed or garden.stroke is not none { event.prevent_default() }
    }
    on.pointermove={draw(event)}
    on.pointerup={garden.finish_stroke(event.id)}
    on.pointercancel={garden.cancel_stroke(event.id)}
  >
    <Blossom flower={flower}/>
    for bite in garden.healing {
      if bite.piece.flower == flower {
        <path class="bite healing" d={paths.outline(bite.piece.bite())}/>
      }
    }
    if garden.in_hand is some(piece) and piece.flower == flower {
      <path class="bite" d={paths.outline(piece.bite())}/>
      <g
        class="lifted"
        class.away={arranging.dragged == :piece}
        transform="translate({paths.pair(piece.source)})"
        on.pointerdown={arranging.grab_piece(event)}
      >
        <g class="bobbing"><Cutting piece={piece} id={lifted_id}/></g>
      </g>
    }
    if garden.stroke is some(stroke) and stroke.flower == flower {
      <path class="lasso" d={garden.promised.map(piece => paths.outline(piece.bite()))}/>
      <path class="cut-line" d={paths.line(stroke.points)}/>
    } else if flower == :poppy and garden.is_untouched {
      <path class="cut-line" d="M-116-44Q0 14 116-44"/>
      <text class="invitation" y="-50">"draw a bite"</text>
    }
  </svg>
}

table sketch(pattern: Pattern) -> Str {
  :roof   => "M2 17Q12-3 22 17Q12 11 2 17"
  :gutter => "M3 6L22 14L21 18L2 10Z"
  :bowl   => "M2 7Q12 19 22 7C20 23 4 23 2 7"
}

view PatternButton(flower: Flower, pattern: Pattern) {
  live label = "Cut a {flower.name} {pattern.name}"

  <button
    class="ghost icon small"
    aria-label={@label}
    data-tip={@label}
    on.click={garden.snip(flower, pattern)}
  >
    <svg class="sketch" viewBox="0 0 24 24" aria-hidden="true"><path d={sketch(pattern)}/></svg>
  </button>
}

// The piece on its way from a flower to an ant.
pub view DraggedPiece() {
  if arranging.dragged == :piece and garden.in_hand is some(piece) {
    <svg
      class="dragged drawing"
      viewBox={view_box}
      aria-hidden="true"
      style.left="{arranging.drag.pointer.x}px"
      style.top="{arranging.drag.pointer.y}px"
    >
      <Cutting piece={piece} id={dragged_id}/>
    </svg>
  }
}
