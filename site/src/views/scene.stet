// The picture of the march.
import ../play
import ./rain { Rain }
import ./sisters { HeldPetal, Sister, Stalk }

pub view Scene() {
  <svg class="scene drawing" viewBox="0 0 1200 496" role="group" aria-label="The ants in the rain">
    for ant in play.march.column.ants {
      if ant.petal is some(petal) { <Stalk stance={ant.stance} petal={petal}/> }
    }
    for ant in play.march.column.ants {
      <Sister ant={ant}/>
      if ant.petal is some(petal) {
        <HeldPetal id={ant.id} name={ant.name()} petal={petal}/>
      }
    }
    <Rain/>
  </svg>
}
