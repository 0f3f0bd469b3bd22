// Who takes the piece that's in hand. It's offered to an ant by picking her name, by a click on
// her, or by dropping it in the picture.
import ./choosing { Choice }
import ./garden
import ./measuring { ant_at, in_scene, is_beside_pip, is_in_the_picture }
import ./narrator
import ./play
import ./rules/history { Part }
import ./rules/point { Point }

// She becomes the chosen one. If there's a piece in hand, a sister takes it, and Pip doesn't.
pub fn choose_and_offer(who: Choice) {
  choosing.choose(who)
  match who {
    :sister(id) => if garden.give_away() is some(piece) {
      play.hand(id, piece)
      narrator.announce(
        "{play.sister(id).name()} hoists it. Drag it into place, and pull its knob to tilt it."
      )
    }
    :pip => if garden.in_hand is not none {
      narrator.announce("Pip is too little to carry that. Try one of her sisters.")
    }
  }
}

// While there's a piece in hand, a press on an ant is left to become the click that hands it over.
// Her petal and its knob can still be dragged.
pub fn awaits_a_click_on(part: Part) -> Bool { part == :ant and garden.in_hand is not none }

// The area that takes a sister's clicks is wider than she is, and may cover part of her neighbor.
// So a piece goes to the sister who's drawn there, if there is one.
pub fn click_on(id: Int, pointer: Point) {
  if garden.in_hand is not none and ant_at(pointer) is some(:sister(seen)) {
    choose_and_offer(:sister(seen))
  } else {
    choose_and_offer(:sister(id))
  }
}

pub fn drop_at(pointer: Point) {
  if target_of_a_drop(pointer) is some(who) { choose_and_offer(who) }
}

// It's the ant who's drawn there, or else Pip if it's just beside her, or else the nearest sister.
fn target_of_a_drop(pointer: Point) -> Choice? {
  if not is_in_the_picture(pointer) { return none }
  if ant_at(pointer) is some(seen) { return seen }
  if is_beside_pip(pointer) { return :pip }
  x = in_scene(pointer).x
  :sister(try play.march.column.ants.min_by(ant => (ant.stance.x - x).abs())?.id)
}
