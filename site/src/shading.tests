import random
import test_tabs { BrowserTab, css }
import ./helpers { drag_over, mat, open_page, trace_over }
import ./rules/point { Point }
import ./rules/shape { Shape }

with test_tabs

// Reads back a path that's filled by the even-odd rule. If it isn't there, the shape is empty.
fn shape_of(tab: BrowserTab, selector: Str) -> Shape {
  if tab.count(css(selector)) == 0 { return Shape { rings: [] } }
  path = (tab.attribute(css(selector), "d") else "").replace("Z", "")
  rings = path.split('M').list().filter(ring => not ring.is_empty())
  Shape { rings: rings.map(ring => ring.split('L').list().map(pair => point_in(pair))) }
}

fn point_in(pair: Str) -> Point {
  numbers = pair.words().list().filter_map(word => word.to_float())
  Point(numbers[0], numbers[1])
}

test "a star's middle is shaded like its tips, and the space between its legs isn't" {
  tab = open_page()
  star = [(0.0, -75.0), (44.0, 61.0), (-71.0, -23.0), (71.0, -23.0), (-44.0, 61.0), (0.0, -75.0)]
  trace_over(tab, mat("poppy"), star)
  shaded = shape_of(tab, ".lasso")
  expect shaded.contains(Point(0.0, 0.0)) and shaded.contains(Point(0.0, -50.0))
  expect not shaded.contains(Point(0.0, 50.0))
}

const uneven_bow = [(-60.0, -40.0), (30.0, 20.0), (30.0, -20.0), (-60.0, 40.0), (-60.0, -40.0)]

test "of two separate parts, only the one that will come away is shaded" {
  tab = open_page()
  drag_over(tab, mat("poppy"), [(-8.0, -70.0), (8.0, -70.0), (8.0, 70.0), (-8.0, 70.0)])
  trace_over(tab, mat("poppy"), uneven_bow)
  shaded = shape_of(tab, ".lasso")
  expect shaded.contains(Point(-40.0, 0.0))
  expect not shaded.contains(Point(22.0, 0.0))
}

test "whatever is shaded is just what comes away" {
  set_time_limit(120s)
  tab = open_page()
  var dice = random.new(1), pieces = 0
  for flower in ["poppy", "cornflower", "buttercup", "daisy"] {
    for corners in [2, 4, 7] {
      stroke =
        List.filled_by(corners, _ => (F64(dice.below(200) - 100), F64(dice.below(200) - 100)))
      trace_over(tab, mat(flower), stroke)
      shaded = shape_of(tab, ".lasso")
      tab.pointer_up()
      expect shaded == shape_of(tab, ".bite")
      if shaded.rings.is_empty() { continue }
      pieces += 1
      tab.press_in("Hand it to Ada", "escape")
    }
  }

  expect pieces >= 8
}

test "a V from gap to gap shades the whole petal, and that's what comes away" {
  tab = open_page()
  trace_over(tab, mat("buttercup"), [(-54.0, -74.0), (0.0, -20.0), (54.0, -74.0)])
  shaded = shape_of(tab, ".lasso")
  expect shaded.contains(Point(0.0, -30.0)) and shaded.contains(Point(0.0, -100.0))
  tab.pointer_up()
  expect shape_of(tab, ".bite") == shaded
}
