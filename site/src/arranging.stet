// Choosing an ant, handing her a piece, and dragging things about in the picture.
import page
import extra/sortable/dragging
import ./garden
import ./narrator
import ./play
import ./rules/field { cell_size, columns }
import ./rules/point { Point }

pub type Handle = piece

// The id of the ant that the controls are for.
pub var chosen = 2

pub var dragged: Handle? = none

pub live drag =
  dragging.drag<Handle>(on.lift: @dragged = value, on.drop: let_go(), on.cancel: @dragged = none)

// If there's a piece in hand, she's given it.
pub fn choose(id: Int) {
  @chosen = id
  piece = garden.give_away() else return
  play.hand(id, piece.value)
  narrator.announce(
    "{play.sister(id).name()} hoists it. Drag it into place, and pull a knob to tilt it."
  )
}

pub fn grab(handle: Handle, event: PointerEvent) {
  @drag.begin(handle, event.handle, on_handle: true)
}

// A piece that's dropped anywhere in the picture goes to the nearest ant.
fn let_go() {
  if @dragged.take() != :piece { return }
  frame = page.rect(".window") else return
  (x, y) = (@drag.pointer.x, @drag.pointer.y)
  if not (0.0 <= x - frame.x <= frame.width and 0.0 <= y - frame.y <= frame.height) { return }

  spot = in_scene(x, y)
  nearest = play.march.column.ants.min_by(ant => (ant.stance.x - spot.x).abs())?.id else return
  choose(nearest)
}

fn in_scene(client_x: F64, client_y: F64) -> Point {
  scene = page.rect(".scene") else panic("the picture is always drawn")
  Point(client_x - scene.x, client_y - scene.y) * (F64(columns) * cell_size / scene.width)
}
