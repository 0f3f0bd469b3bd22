// The six who carry, and what they're carrying.
import ../rules/ant { Ant }
import ../rules/figure { Stance, ground_y }
import ../rules/petal { Petal }
import ../rules/point { Point }
import ./ant_body { AntBody }
import ./blossom { Cutting }
import ./paths { pair }

// Where she holds her stalk, over her shoulder like a parasol.
const hands = Point { x: -16.0, y: -84.0 }

pub fn placement(stance: Stance) -> Text {
  "translate({stance.x.round_to(1)} {ground_y}) scale({stance.scale * stance.facing()} {stance.scale})"
}

pub view Sister(ant: Ant) {
  <g class="sister" data-name={ant.name()} transform={placement(ant.stance)}>
    <g class="body">
      <AntBody outfit={ant.outfit}/>
      if ant.petal is none {
        <path class="arms" d="M6-64Q14-52 25-58"/>
      } else {
        <path class="arms" d="M0-65Q-14-66-16-80M-3-70Q-9-80-16-90"/>
      }
    </g>
  </g>
  <text class="name" x={ant.stance.x} y={ground_y + 36.0}>{ant.name()}</text>
}

pub view Stalk(stance: Stance, petal: Petal) {
  live stem = stem_of(petal.piece.shape.rings)
  live foot = stance.to_scene(hands + Point(0.0, 12.0))
  live top = petal.pose.to_scene(@stem)

  <path
    class="stalk"
    d="M{pair(@foot)}v-24Q{pair(Point(@foot.x, (@foot.y + @top.y) / 2.0 - 20.0))} {pair(@top)}"
  />
}

// The stalk meets a piece at the point of its edge that's nearest to just below its middle.
fn stem_of(rings: [List<Point>]) -> Point {
  rings[0].min_by(corner => corner.distance_to(Point(-8.0, 30.0))) else Point {}
}

pub view HeldPetal(id: Int, name: Str, petal: Petal) {
  <g
    class="petal"
    data-name={name}
    transform="translate({pair(petal.pose.middle)}) rotate({petal.pose.tilt})"
  >
    <Cutting piece={petal.piece} id={id}/>
  </g>
}
