// Every drip, as a dab of felt-tip. Those of one color share a path, since there are hundreds.
import ../play
import ../rules/drip { Drip }
import ../rules/ink { Hue }
import ../rules/point { Point }
import ./paths

data Layer { key hue: Hue, moving: Text = "", pooled: Text = "" }

pub view Rain() {
  <g class="rain">
    for layer in layers(play.march.water.drips) {
      <g data-hue={layer.hue.name} stroke={layer.hue.color}>
        <path class="pooled" d={layer.pooled}/>
        <path class="moving" d={layer.moving}/>
      </g>
    }
  </g>
}

fn layers(drips: [Drip]) -> List<Layer> {
  var all = Hue.all.map(hue => Layer { hue })
  for drip in drips {
    edit layer = all[Int(drip.ink.hue())]
    if drip.is_pooled() {
      layer.pooled.add("M{paths.pair(drip.cell.middle())}v2")
    } else {
      layer.moving.add(paths.line([steps_ago(drip, 3), steps_ago(drip, 0)]))
    }
  }

  all.filter(layer => layer.moving != "" or layer.pooled != "")
}

// Taking the middle of two steps smooths away the stairs of the grid.
fn steps_ago(drip: Drip, count: Int) -> Point {
  index = max(drip.route.size - 1 - count, 0)
  (drip.route[index].cell.middle() + drip.route[max(index - 1, 0)].cell.middle()) / 2.0
}
