// What Undo does on the page, besides putting the sisters back, and what the caption says of it.
import ./arranging
import ./choosing
import ./garden
import ./measuring { bring_into_view }
import ./narrator
import ./play
import ./rules/history { Deed }

pub fn undo() {
  if is_busy() { return }
  undone = play.undo() else return
  choosing.choose(:sister(undone.id))
  fate = match undone.deed {
    :hand_over(piece) => if garden.take_back(piece) {
      " It’s back in your hand."
    } else {
      " It’s lost, since you’re holding another."
    }
    else => ""
  }

  narrator.announce("Undid {described(undone.deed, play.sister(undone.id).name())}.{fate}")
  bring_into_view(undone.id)
}

// Only the browser knows whether a slider is being dragged.
fn is_busy() -> Bool {
  arranging.drag.is_pressed
    or garden.stroke is not none
    or not Window.find("dialog[open], .sliders :active", "").is_empty()
}

fn described(deed: Deed, name: Str) -> Text {
  match deed {
    :hand_over(piece) => "handing {name} a piece of {piece.flower.name}"
    :put_down => "putting down {name}’s petal"
    :step(is_forward) => "{name}’s step {if is_forward { "forward" } else { "back" }}"
    :slide(setting) => "the change to {name}’s {setting.label}"
    :drag(:ant) => "dragging {name}"
    :drag(:petal) => "dragging {name}’s petal"
    :drag(:knob) => "tilting {name}’s petal"
  }
}
