// The line under the picture, which tells the story and says what to try.
import ../garden
import ../narrator

live words = narrator.remark else advice()

fn advice() -> Text {
  if garden.in_hand is some(piece) {
    return "Who will carry this piece of {piece.flower.name}? Drag it to an ant, or just pick her."
  }

  "Draw a bite out of a flower, and hand the piece to an ant."
}

pub view Caption() {
  <p class="caption" role="status">{@words}</p>
}
