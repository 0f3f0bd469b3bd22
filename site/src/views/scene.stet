// The picture of the march.
import ../arranging
import ../celebrating
import ../choosing
import ../garden
import ../play
import ../rules/column { partner_of }
import ./finale { FinaleGarland, FinaleMeadow }
import ./pip { Leaks, Pip, Rainbow }
import ./rain { Rain }
import ./scenery { Cloud, Meadow, Shelter, Splashes }
import ./sisters { HeldPetal, HelpingArm, Knob, NameTag, Sister, Stalk }
import ./trail { Trail }
import ./wishes { WishBubble }

pub view Scene() {
  var has_slid = false

  <div
    id="window"
    class="window"
    on.touchmove={if arranging.drag.is_pressed { event.prevent_default() }}
    on.scroll={@has_slid = event.left > 0.0}
  >
    <div class="picture">
      <Meadow/>
      if not @has_slid {
        <p class="swipe" class.lowered={garden.in_hand is not none}>
          "Swipe the sky to see the others →"
        </p>
      }
      <svg
        class="scene drawing"
        viewBox="0 0 {scenery.width} {scenery.height}"
        role="group"
        aria-label="The ants in the rain"
      >
        if play.march.smallest.activity is :leading { <Rainbow/> }
        if celebrating.is_finale { <FinaleMeadow/> }
        <Shelter/>
        <Splashes/>
        <Leaks/>
        <Marchers/>
        <Pip/>
        <Rain/>
        <Trail/>
        <Cloud/>
        if celebrating.is_finale { <FinaleGarland/> }
        if choosing.chosen is :sister(id) and play.sister(id).petal is some(petal) {
          <Knob id={id} piece={petal.piece} pose={petal.pose}/>
        }
      </svg>
      for ant in play.march.column.ants {
        <NameTag id={ant.id} name={ant.name()} x={ant.stance.x}/>
      }
    </div>
  </div>
}

view Marchers() {
  live ants = play.march.column.ants

  // The wishes are drawn first, so that they hide nothing.
  for ant in @ants {
    if play.story.album.wish(ant.id) is some(wish) {
      <WishBubble
        name={ant.name()}
        stance={ant.stance}
        wish={wish}
        is_granted={play.story.album.has_granted(ant.id)}
      />
    }
  }
  for ant in @ants {
    if ant.petal is some(petal) {
      <Stalk stance={ant.stance} sway={ant.effort.sway()} petal={petal}/>
    }
  }

  // The front ant is drawn first, so that no skirt hides the face behind it.
  for ant in reverse @ants {
    <Sister ant={ant}/>
    if ant.petal is some(petal) {
      <HeldPetal id={ant.id} name={ant.name()} sway={ant.effort.sway()} petal={petal}/>
    }
  }
  for rank, ant in @ants {
    partner = @ants[partner_of(rank)]
    if ant.is_holding_up(partner) {
      <HelpingArm id={ant.id} helper={ant.stance} helped={partner.stance}/>
    }
  }
}
