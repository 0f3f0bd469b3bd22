// Moving the sisters and their petals about, by dragging or from the panel. The piece in hand is
// dragged here too, since only one thing can be at a time.
import extra/sortable/dragging
import ./choosing
import ./handing
import ./measuring { bring_into_view, in_scene, pointer_of }
import ./play
import ./rules/ant { Ant }
import ./rules/history { Part, Setting }
import ./rules/petal { Grip }
import ./rules/point { Point, turn_between }

// What can be dragged: the piece in hand, or a part of the chosen sister.
pub type Handle = piece | part(Part)

// Where a drag began, and how the chosen ant was then. She isn't at her place while she's helping.
data Press { spot: Point, ant: Ant, place: Int }

var press: Press? = none
pub var dragged: Handle? = none

pub live drag = dragging.drag<Handle>(
  on.lift: @dragged = value,
  on.follow: drag_along(),
  on.drop: let_go(),
  on.cancel: end_drag(),
)

pub fn grab_piece(event: PointerEvent) { @drag.begin(:piece, event.handle, on_handle: true) }

pub fn grab_from(id: Int, part: Part, event: PointerEvent) {
  if handing.awaits_a_click_on(part) { return }
  if not @drag.begin(:part(part), event.handle, on_handle: true) { return }
  choosing.choose(:sister(id))
  spot = in_scene(pointer_of(event))
  @press = Press { spot, ant: play.sister(id), place: play.place_of(id) }
}

fn pointer() -> Point { Point(@drag.pointer.x, @drag.pointer.y) }

fn drag_along() {
  Press { spot: start, ant: held, place } = @press else return
  some(:part(part)) = @dragged else return
  spot = in_scene(pointer())
  match (part, held.petal) {
    (:ant, _) => play.move(held.id, place + (spot.x - start.x).round().to_int_clamped())
    (:petal, some(petal)) => play.carry_to(held.id, petal.pose.middle + spot - start)
    (:knob, some(petal)) => {
      turn = (spot - petal.pose.middle).degrees() - (start - petal.pose.middle).degrees()
      tilt = turn_between(0.0, petal.pose.tilt + turn).round().to_int_clamped()
      play.turn(held.id, Grip { ..petal.grip, tilt })
    }
    else => return
  }
}

fn end_drag() {
  @dragged = none
  play.end_drag()
}

fn let_go() {
  was_a_piece = @dragged == :piece
  end_drag()
  if was_a_piece { handing.drop_at(pointer()) }
}

// These two are for the panel, which may be used on a sister who's out of sight.
pub fn slide(id: Int, setting: Setting, grip: Grip) {
  play.slide(id, setting, grip)
  bring_into_view(id)
}

pub fn step(id: Int, is_forward: Bool) {
  play.step(id, is_forward)
  bring_into_view(id)
}
