// The line under the picture, which tells the story and says what to try.
import ../play
import ../rules/column { partner_of }
import ../garden
import ../narrator

live words = narrator.remark else advice()

fn advice() -> Text {
  if garden.in_hand is some(piece) {
    return "Who will carry this piece of {piece.flower.name}? Drag it to an ant, or just pick her."
  }

  ants = play.march.column.ants
  if ants.find_where(ant => ant.effort is :wobbling(_)) is some(rank) {
    return "{ants[rank].name()}’s puddle is too heavy! Here comes {ants[partner_of(rank)].name()} to help."
  }

  "Draw a bite out of a flower, and hand the piece to an ant."
}

pub view Caption() {
  <p class="caption" role="status">{@words}</p>
}
