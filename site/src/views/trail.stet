// The line that a replay draws, along the way that a drip came.
import ../following
import ../rules/drip { Step }
import ../rules/field { Cell }
import ../rules/ink { Hue, Ink }
import ../rules/point { Point }
import ./paths

data Stretch { hue: Hue, points: List<Point> }

// Divides a route wherever the drip changed color.
fn stretches(route: [Step]) -> List<Stretch> {
  var found = List<Stretch>()
  for index, step in route {
    // Going between the steps smooths away the stairs of the grid.
    spot = (step.cell.middle() + route[min(index + 1, route.size - 1)].cell.middle()) / 2.0
    if not found.is_empty() { found[found.size - 1].points.push(spot) }
    if found.last()?.hue != step.ink.hue() {
      found.push(Stretch { hue: step.ink.hue(), points: [spot] })
    }
  }

  found
}

pub view Trail() {
  live parts = stretches(following.route)

  if following.route.last() is some(end) {
    <g class="trail">
      whole = paths.line(@parts.flat_map(stretch => stretch.points))
      <path class="edging" d={whole}/>
      <path class="halo" d={whole}/>
      for index, stretch in @parts key index {
        <path
          class="stretch"
          data-hue={stretch.hue.name}
          d={paths.line(stretch.points)}
          stroke={stretch.hue.color}
        />
      }
      <circle cx={end.cell.middle().x} cy={end.cell.middle().y} r="9" fill={end.ink.hue().color}/>
    </g>
  }
}

test "a trail changes color just where its route does, with no break" {
  inks = [Ink {}, Ink {}, Ink { red: true }, Ink { red: true, white: true }]
  route = List.filled_by(4, row => Step { cell: Cell { column: 0, row }, ink: inks[row] })
  parts = stretches(route)
  expect parts.map(part => part.hue) == [:clear, :red, :pink]
  expect parts.map(part => part.points.map(spot => spot.y))
    == [[4.0, 8.0, 12.0], [12.0, 14.0], [14.0]]
}
