// The picture of the march.
import ../arranging
import ../play
import ./rain { Rain }
import ./scenery { Cloud, Meadow, Shelter, Splashes }
import ./sisters { HeldPetal, Knob, NameTag, Sister, Stalk }

pub view Scene() {
  <div class="window" on.touchmove={if arranging.drag.is_pressed { event.prevent_default() }}>
    <div class="picture">
      <Meadow/>
      <svg
        class="scene drawing"
        viewBox="0 0 {scenery.width} {scenery.height}"
        role="group"
        aria-label="The ants in the rain"
      >
        <Shelter/>
        <Splashes/>
        <Marchers/>
        <Rain/>
        <Cloud/>
        if arranging.chosen_petal is some(petal) { <Knob piece={petal.piece} pose={petal.pose}/> }
      </svg>
      for ant in play.march.column.ants {
        <NameTag id={ant.id} name={ant.name()} x={ant.stance.x}/>
      }
    </div>
  </div>
}

view Marchers() {
  for ant in play.march.column.ants {
    if ant.petal is some(petal) { <Stalk stance={ant.stance} petal={petal}/> }
  }
  for ant in play.march.column.ants {
    <Sister ant={ant}/>
    if ant.petal is some(petal) {
      <HeldPetal id={ant.id} name={ant.name()} petal={petal}/>
    }
  }
}
