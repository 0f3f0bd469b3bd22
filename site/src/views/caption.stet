// The line under the picture, which tells the story and says what to try.
import ../celebrating
import ../clock
import ../garden
import ../narrator
import ../play
import ../rules/column { partner_of }

live words = narrator.remark else advice()

fn advice() -> Text {
  if garden.in_hand is some(piece) {
    return "Who will carry this piece of {piece.flower.name}? Drag it to an ant, or just pick her."
  }

  if celebrating.is_finale {
    return "All eighteen wishes have come true, and Pip leads the dance! Thank you, say the sisters."
  }

  if clock.is_paused {
    return "The rain is holding its breath. Arrange things as you like, and then march on."
  }

  ants = play.march.column.ants
  if ants.find_where(ant => ant.effort is :wobbling(_)) is some(rank) {
    return "{ants[rank].name()}’s puddle is too heavy! Here comes {ants[partner_of(rank)].name()} to help."
  }

  if play.story.album.has_granted_all() { return plea_for_pip() }
  if garden.is_untouched and play.march.smallest.activity is not :leading {
    return "Draw a bite out of a flower, and hand the piece to an ant."
  }

  news_of_pip()
}

fn plea_for_pip() -> Text {
  if play.march.smallest.activity is :trotting | :greeting(_, _) { return news_of_pip() }
  "All six wishes are granted. Make a roof for Pip with no leaks, so that she can lead and end the round."
}

fn news_of_pip() -> Text {
  pip = play.march.smallest
  goal = pip.next_to_greet(play.march.column)?.name() else "the front"
  match pip.activity {
    :waiting if not pip.is_sheltered(play.march.ground) =>
      "Little Pip is out in the rain at the back. Can you lean a petal over her?"
    :waiting => "Little Pip can’t get to {goal} without a soaking. Overlap the petals so that nothing drips through."
    :trotting | :greeting(_, _) => "Pip trots up the dry corridor, touching feelers as she goes."
    :leading => "Pip has touched feelers with everyone, and now she leads the way!"
    :fleeing => "Drips! Pip runs back for shelter."
    :going_back => "Pip scampers to the back, to do it all again."
  }
}

pub view Caption() {
  <p class="caption" role="status">{@words}</p>
}
