// Every drip, as a dab of felt-tip. Those of one color share a path, since there are hundreds.
import ../play
import ../rules/drip { Drip }
import ../rules/field { Cell }
import ../rules/ink { Hue }
import ../rules/point { Point }
import ./paths

data Layer { key hue: Hue, moving: Text = "", pooled: List<Cell> = [] }

pub view Rain() {
  <g class="rain">
    for layer in layers(play.march.water.drips) {
      <g data-hue={layer.hue.name} stroke={layer.hue.color}>
        <path class="pooled" d={scribble(layer.pooled)}/>
        <path class="moving" d={layer.moving}/>
      </g>
    }
  </g>
}

fn layers(drips: [Drip]) -> List<Layer> {
  var all = Hue.all.map(hue => Layer { hue })
  for drip in drips {
    edit layer = all[Int(drip.ink.hue())]
    if drip.is_pooled() {
      layer.pooled.push(drip.cell)
    } else {
      layer.moving.add(paths.line([steps_ago(drip, 3), steps_ago(drip, 0)]))
    }
  }

  all.filter(layer => layer.moving != "" or not layer.pooled.is_empty())
}

// Taking the middle of two steps smooths away the stairs of the grid.
fn steps_ago(drip: Drip, count: Int) -> Point {
  index = max(drip.route.size - 1 - count, 0)
  (drip.route[index].cell.middle() + drip.route[max(index - 1, 0)].cell.middle()) / 2.0
}

// Colors in a puddle with one stroke for each run of cells that are side by side.
fn scribble(cells: [Cell]) -> Text {
  in_order = cells.sorted_by(cell => cell.index())
  var strokes = "", start = 0
  for index, cell in in_order {
    if in_order.get(index + 1) == cell.beside(1) { continue }
    strokes.add(paths.line([in_order[start].middle(), cell.middle()]))
    start = index + 1
  }

  strokes
}

test "a puddle's strokes cover its cells and no others" {
  cells = [(2, 1), (4, 1), (0, 1), (5, 2), (1, 1)].map(((column, row)) => Cell { column, row })
  expect scribble(cells) == "M2 6L10 6M18 6L18 6M22 10L22 10"
}
