// The six who carry, and what they're carrying.
import ../rules/scissors { Piece }
import ../arranging
import ../garden
import ./scenery
import ../rules/ant { Ant }
import ../rules/figure { Stance, ground_y }
import ../rules/petal { Petal, Pose }
import ../rules/point { Point }
import ./ant_body { AntBody }
import ./blossom { Cutting }
import ./paths { pair }

// Where she holds her stalk, over her shoulder like a parasol.
const hands = Point { x: -16.0, y: -84.0 }

pub fn placement(stance: Stance) -> Text {
  "translate({stance.x.round_to(1)} {ground_y}) scale({stance.scale * stance.facing()} {stance.scale})"
}

pub view Sister(ant: Ant) {
  <g
    class="sister"
    data-name={ant.name()}
    transform={placement(ant.stance)}
    on.click={arranging.choose(ant.id)}
    on.pointerdown={arranging.grab_from(ant.id, :ant, event)}
  >
    <rect class="reach" x="-60" y="-132" width="112" height="140"/>
    <g class="body">
      <AntBody outfit={ant.outfit}/>
      if ant.petal is none and garden.in_hand is not none {
        <path class="arms waving" d="M-2-68Q-20-76-20-104M7-65Q42-62 48-92"/>
      } else if ant.petal is none {
        <path class="arms" d="M6-64Q14-52 25-58"/>
      } else {
        <path class="arms" d="M0-65Q-14-66-16-80M-3-70Q-9-80-16-90"/>
      }
    </g>
  </g>
}

pub view NameTag(id: Int, name: Str, x: F64) {
  live is_offered = garden.in_hand is not none

  <button
    class="name plain"
    class.offered={@is_offered}
    style.left="{x * 100.0 / F64(scenery.width)}%"
    aria-label={if @is_offered { "Hand it to {name}" } else { name }}
    aria-pressed={arranging.chosen == id and not @is_offered}
    on.click={arranging.choose(id)}
  >
    {name}
  </button>
}

pub view Stalk(stance: Stance, petal: Petal) {
  live stem = stem_of(petal.piece.shape.rings)
  live foot = stance.to_scene(hands + Point(0.0, 12.0))
  live top = petal.pose.to_scene(@stem)

  <path
    class="stalk"
    d="M{pair(@foot)}v-24Q{pair(Point(@foot.x, (@foot.y + @top.y) / 2.0 - 20.0))} {pair(@top)}"
  />
}

// The stalk meets a piece at the point of its edge that's nearest to just below its middle.
fn stem_of(rings: [List<Point>]) -> Point {
  rings[0].min_by(corner => corner.distance_to(Point(-8.0, 30.0))) else Point {}
}

pub view HeldPetal(id: Int, name: Str, petal: Petal) {
  <g
    class="petal"
    on.pointerdown={arranging.grab_from(id, :petal, event)}
    data-name={name}
    transform="translate({pair(petal.pose.middle)}) rotate({petal.pose.tilt})"
  >
    <Cutting piece={petal.piece} id={id}/>
  </g>
}

// A knob beyond each end of the chosen petal, to tilt it by.
pub view Knobs(piece: Frozen<Piece>, pose: Pose) {
  live arm = piece.shape.bounds().right + 26.0

  for side in [-1, 1] {
    <g
      class="knob"
      transform="translate({pair(pose.to_scene(Point(F64(side) * @arm, 0.0)))}) rotate({pose.tilt}) scale({side})"
      on.pointerdown={arranging.grab(:knob, event)}
    >
      <circle class="reach" r="26"/>
      <circle class="dial" r="13"/>
      <path d="M-1-7Q3 0-1 7M-3-3L-1-7L4-5M-3 3L-1 7L4 5"/>
    </g>
  }
}
