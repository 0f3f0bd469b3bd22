// The flowers, and the pieces that are cut from them.
import ../rules/flower { Flower }
import ../rules/point { polar }
import ../rules/scissors { Piece }
import ./paths

pub view Blossom(flower: Flower) {
  <g class="blossom {flower.name}">
    for petal in 0..flower.petal_count {
      <path class="leaf" class.darker={petal % 2 == 1} d={paths.line(flower.petal_outline(petal))}/>
      <path class="streaks" d={streaks(flower, petal)}/>
    }
    <circle class="blush" r="31"/>
    <circle class="stamens" r="24" pathLength="16"/>
    <circle class="heart" r="16"/>
    <path class="star" d="M-8 0H8M-4-7L4 7M4-7L-4 7"/>
  </g>
}

// The marks that a felt-tip leaves as it colors a petal in from the heart outward.
fn streaks(flower: Flower, petal: Int) -> Text {
  count = (flower.spread / 14.0).to_int_clamped() - 1
  var marks = ""
  for streak in -count..=count {
    angle = flower.petal_angle(petal) + F64(streak) * 10.0
    length = 88.0 - F64(streak.abs() * 4 + (petal + streak).floor_mod(3) * 6)
    marks.add(paths.line([polar(30.0, angle), polar(length, angle + 1.5)]))
  }

  marks
}

// A piece is its flower, seen through the outline that was cut. `id` has to be unique on the page.
pub view Cutting(piece: Frozen<Piece>, id: Int) {
  live outline = paths.outline(piece.shape)

  <g class="cutting {piece.flower.name}">
    <clipPath id="cut-{id}"><path d={@outline} clip-rule="evenodd"/></clipPath>
    <g clip-path="url(#cut-{id})">
      <g transform="translate({paths.pair(-piece.source)})"><Blossom flower={piece.flower}/></g>
    </g>
    <path class="cut-edge" d={@outline}/>
  </g>
}
