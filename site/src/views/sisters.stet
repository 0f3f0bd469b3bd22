// The six who carry, and what they're carrying.
import ../arranging
import ../celebrating
import ../choosing
import ../garden
import ../handing
import ../measuring { pointer_of }
import ../play
import ../rules/ant { Ant }
import ../rules/figure { Stance, ground_y }
import ../rules/petal { Petal, Pose }
import ../rules/point { Point }
import ../rules/scissors { Piece }
import ./ant_body { AntBody, Mood }
import ./blossom { Cutting }
import ./paths { pair }
import ./scenery

// Where she holds her stalk, over her shoulder like a parasol.
const hands = Point { x: -16.0, y: -84.0 }

pub fn placement(stance: Stance) -> Text {
  "translate({stance.x.round_to(1)} {ground_y}) scale({stance.scale * stance.facing()} {stance.scale})"
}

pub view Sister(ant: Ant) {
  live is_greeted = play.march.smallest.activity is :greeting(id, _) and id == ant.id
  live is_cheering = celebrating.is_finale or celebrating.cheering.has(ant.id)
  live mood: Mood = if @is_greeted {
    :bowing
  } else if @is_cheering {
    :joyful
  } else if ant.effort is :wobbling(_) {
    :worried
  } else {
    :content
  }

  // Her name tag does the same as a click on her, and that one has the keyboard.
  <g
    class="sister"
    role="presentation"
    data-name={ant.name()}
    transform={placement(ant.stance)}
    on.click={handing.click_on(ant.id, pointer_of(event))}
    on.pointerdown={arranging.grab_from(ant.id, :ant, event)}
  >
    <rect class="reach" x="-60" y="-132" width="112" height="140"/>
    if @is_cheering { <Stars/> }
    <g
      class="body"
      data-body-of={ant.id}
      class.dancing={@is_cheering}
      class.wobbling={ant.effort is :wobbling(_)}
      transform="rotate({ant.effort.sway()})"
    >
      <AntBody blots={ant.outfit.blots()} mood={@mood}/>
      if ant.petal is none and (garden.in_hand is not none or @is_cheering) {
        <path class="arms waving" d="M-2-68Q-20-76-20-104M7-65Q42-62 48-92"/>
      } else if ant.petal is none {
        <path class="arms" d="M5-65Q10-50 24-54"/>
      } else {
        <path class="arms" d="M0-65Q-14-66-16-80M-3-70Q-9-80-16-90"/>
      }
    </g>
  </g>
}

// A ring of stars, which can't be taken for drips.
view Stars() {
  <g class="stars" transform="translate(0 -70)">
    for star in 0..9 {
      <g transform="rotate({star * 30 - 120}) translate(0 {-88 - star % 2 * 16})">
        <path
          class="star"
          d="M0-13L3.5-4L13-4L5.5 2L8 11L0 6L-8 11L-5.5 2L-13-4L-3.5-4Z"
          style.animation-delay="{star % 3 * 130}ms"
        />
      </g>
    }
  </g>
}

pub view NameTag(id: Int, name: Str, x: F64) {
  live is_offered = garden.in_hand is not none

  <button
    class="name plain"
    class.offered={@is_offered}
    style.left="{x * 100.0 / F64(scenery.width)}%"
    aria-label={if @is_offered { "Hand it to {name}" } else { name }}
    aria-pressed={choosing.chosen == :sister(id) and not @is_offered}
    on.click={handing.choose_and_offer(:sister(id))}
  >
    {name}
  </button>
}

// A sister's arm, reaching for the bottom of her partner's stalk.
pub view HelpingArm(id: Int, helper: Stance, helped: Stance) {
  live shoulder = helper.to_scene(Point(8.0, -62.0))
  live stalk = helped.to_scene(hands + Point(0.0, 10.0))

  <path
    class="arms helping"
    data-body-of={id}
    d="M{pair(@shoulder)}Q{pair((@shoulder + @stalk) / 2.0 + Point(0.0, 14.0))} {pair(@stalk)}a3 3 0 1 1 1-1"
  />
}

pub view Stalk(stance: Stance, sway: F64, petal: Petal) {
  live stem = stem_of(petal.piece.shape.rings)
  live foot = stance.to_scene((hands + Point(0.0, 12.0)).turned(sway))
  live top = petal.pose.to_scene(@stem)

  <path
    class="stalk"
    d="M{pair(@foot)}v-24Q{pair(Point(@foot.x, (@foot.y + @top.y) / 2.0 - 20.0))} {pair(@top)}"
  />
}

// The stalk meets a piece at the point of its edge that's nearest to just below its middle.
fn stem_of(rings: [List<Point>]) -> Point {
  rings[0].min_by(corner => corner.distance_to(Point(-8.0, 30.0))) else Point {}
}

// A wobble only shakes the drawing, and by less than a drip's width, so it spills nothing.
pub view HeldPetal(id: Int, name: Str, sway: F64, petal: Petal) {
  <g
    class="petal"
    on.pointerdown={arranging.grab_from(id, :petal, event)}
    data-name={name}
    transform="translate({pair(petal.pose.middle)}) rotate({petal.pose.tilt + sway / 5.0})"
  >
    <Cutting piece={petal.piece} id={id}/>
  </g>
}

// A knob to tilt the chosen petal by. It's above the petal, where it hides none of the pouring.
pub view Knob(id: Int, piece: Frozen<Piece>, pose: Pose) {
  live top = Point(0.0, piece.shape.bounds().top)
  live end = pose.to_scene(@top - Point(0.0, 52.0))
  live spot = Point(@end.x.clamp(16.0, F64(scenery.width) - 16.0), max(@end.y, 16.0))

  <path class="lever" d={paths.line([pose.to_scene(@top), @spot])}/>
  <g
    class="knob"
    transform="translate({pair(@spot)}) rotate({pose.tilt})"
    on.pointerdown={arranging.grab_from(id, :knob, event)}
  >
    <circle class="reach" r="30"/>
    <circle class="dial" r="14"/>
    <path class="arrows" d="M-8 2Q0-5 8 2M-7-3L-8 2L-3 3M7-3L8 2L3 3"/>
  </g>
}
