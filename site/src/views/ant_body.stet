// An ant in outline, with her stains. She stands at the origin and faces right, and each garment is
// drawn where rules/figure.stet says that it is.
import ../rules/figure { Garment }
import ../rules/ink { Hue }
import ../rules/outfit { Blot }

// All that a drawing needs to know of a stain.
pub data Mark { key patch: Int, hue: Hue, opacity: F64 }

pub fn marks_on(blots: [Blot], garment: Garment) -> List<Mark> {
  blots
    .filter(blot => blot.garment == garment)
    .map(blot => Mark {
      patch: blot.patch,
      hue: blot.hue,
      opacity: min(0.1 + 1.6 * blot.depth(), 1.0).round_to(2),
    })
    .sorted_by(mark => mark.patch)
}

const legs: List<Text> = [
  "M-3-46Q-25-36-29-28T-39-2",
  "M0-44Q-11-34-12-26T-15-2",
  "M4-44Q13-34 12-26T9-2",
  "M8-46Q27-38 29-28T31-2",
]

pub type Mood = content | worried | bowing | joyful

// Each feeler is a curve from her head, and the x and y of its tip.
const raised_feelers = [("M13-106Q14-131", 37, -129), ("M25-106Q33-126", 54, -118)]
const lowered_feelers = [("M13-106Q62-132", 64, -87), ("M25-106Q54-112", 55, -78)]

const cap_spots = [
  (12.0, -102.0, 4.6), (2.5, -93.0, 4.0), (24.0, -102.0, 4.0), (13.0, -93.5, 2.8),
  (32.0, -98.5, 2.2),
]

pub view AntBody(blots: [Blot], mood: Mood = :content) {
  <Stockings marks={marks_on(blots, :stockings)}/>
  <Banded garment={:skirt} marks={marks_on(blots, :skirt)}/>
  <Banded garment={:vest} marks={marks_on(blots, :vest)}/>
  <g class="head" class.bowing={mood == :bowing}>
    <Feelers is_lowered={mood == :bowing} marks={marks_on(blots, :feelers)}/>
    <Head marks={marks_on(blots, :cap)}/>
    <Face mood={mood}/>
  </g>
}

// A band of dye on a line, between two percentages of its length.
view Stripe(along: Str, from: Int, to: Int, mark: Mark) {
  <path
    class="stain stripe"
    data-hue={mark.hue.name}
    d={along}
    pathLength="100"
    stroke={mark.hue.color}
    stroke-opacity={mark.opacity}
    stroke-dasharray="0 {from} {to - from} 200"
  />
}

view Stockings(marks: [Mark]) {
  <g class="stockings">
    for index, leg in legs key index {
      <g class="leg">
        <path class="limb" d="{leg}h6"/>
        <path class="limb-inside" d="{leg}h6"/>
        for mark in marks {
          <Stripe along={leg} from={85 - mark.patch * 20} to={98 - mark.patch * 20} mark={mark}/>
        }
      </g>
    }
  </g>
}

view Feelers(is_lowered: Bool, marks: [Mark]) {
  <g class="feelers">
    for index in 0..2 {
      (curve, x, y) = if is_lowered { lowered_feelers[index] } else { raised_feelers[index] }
      feeler = "{curve} {x} {y}"
      <path class="pen" d={feeler}/>
      for mark in marks {
        <Stripe along={feeler} from={74 - mark.patch * 20} to={94 - mark.patch * 20} mark={mark}/>
      }
      <circle class="pen skin" cx={x} cy={y} r="5"/>
      if marks.first() is some(mark) {
        <circle cx={x} cy={y} r="4.2" fill={mark.hue.color} fill-opacity={mark.opacity}/>
      }
    }
  </g>
}

view Oval(garment: Garment, ...ellipse) {
  <ellipse cx={garment.x} cy={garment.y} rx={garment.half_width} ry={garment.half_height} .../>
}

view Banded(garment: Garment, marks: [Mark]) {
  <g class={garment.name}>
    <Oval garment={garment} class="skin"/>
    <g transform="translate({garment.x} {garment.y}) scale({garment.half_width} {garment.half_height}) rotate({if garment == :vest { 90 } else { 172 }})">
      for mark in marks {
        <path
          class="stain"
          data-hue={mark.hue.name}
          d={band(mark.patch, garment.patches)}
          fill={mark.hue.color}
          fill-opacity={mark.opacity}
        />
      }
    </g>
    <Oval garment={garment} class="pen"/>
  </g>
}

// One of several curved bands across a circle whose radius is 1.
fn band(patch: Int, count: Int) -> Text {
  left = (F64(patch) + 0.12) * 2.0 / F64(count) - 1.0
  right = (F64(patch) + 0.82) * 2.0 / F64(count) - 1.0
  (left_rise, right_rise) = ((1.0 - left * left).sqrt(), (1.0 - right * right).sqrt())
  "M{left} {-left_rise}A1 1 0 0 1 {right} {-right_rise}Q{right + 0.3 * right_rise} 0 {right} {right_rise}"
    + "A1 1 0 0 1 {left} {left_rise}Q{left + 0.3 * left_rise} 0 {left} {-left_rise}"
}

view Head(marks: [Mark]) {
  <g class="cap">
    <Oval garment={:cap} class="skin"/>
    if marks.first() is some(mark) {
      <path
        class="brim"
        d="M-3-84A21 18 0 0 1 36.5-96L44-95Q22-97-3-84"
        fill={mark.hue.color}
        fill-opacity={mark.opacity * 0.3}
        stroke-opacity={mark.opacity}
      />
    }
    for mark in marks {
      (x, y, radius) = cap_spots[mark.patch]
      <circle
        class="stain"
        data-hue={mark.hue.name}
        cx={x}
        cy={y}
        r={radius}
        fill={mark.hue.color}
        fill-opacity={mark.opacity}
      />
    }
    <Oval garment={:cap} class="pen"/>
  </g>
}

view Face(mood: Mood) {
  <ellipse class="eye" cx="27" cy="-88" rx="2.5" ry="3.2"/>
  if mood == :worried {
    <circle class="pen mouth" cx="25" cy="-79" r="2.6"/>
    <path class="pen mouth" d="M-68-68q-7 14 0 28M-76-63q-4 9 0 18M47-98q6 10 0 20M55-94q3 6 0 12"/>
  } else if mood == :joyful {
    <path class="pen mouth grin" d="M19-82H32Q30-74 25-75T19-82"/>
  } else {
    <path class="pen mouth" d="M21-80Q26-76 31-80"/>
  }
}
