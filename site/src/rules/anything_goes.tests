// Whatever someone does, in any order and at any speed, the march keeps its rules.
import ./column { sisters }
import ./field { Cell, columns, line_at, rows }
import ./flower { Flower }
import ./helpers { piece_of }
import ./parade { Parade }
import ./petal { Grip, Petal }
import ./point { Point }

type Deed =
  | hand(Flower, [(i8, i8); 5])
  | hand_the_same
  | hold(tilt: i16, lean: i8, height: u8)
  | move(u8)
  | put_down

fn petal_of(march: Parade, id: Int) -> Petal? { march.column.ants[march.column.rank_of(id)].petal }

fn perform(edit march: Parade, id: Int, deed: Deed) {
  match deed {
    :hand(flower, corners) => {
      march.column.hand(id, piece_of(flower, corners.map(((x, y)) => Point(F64(x), F64(y)) * 0.61)))
    }
    :hand_the_same => if petal_of(march, id) is some(petal) {
      march.column.hand(id, petal.piece.value)
    }
    :hold(tilt, lean, height) => march.column.hold(id, Grip { tilt, lean, height })
    :move(place) => march.column.move(id, Int(place) * 5)
    :put_down => march.column.put_down(id)
  }
}

fn under_troughs() -> Parade {
  var march = Parade(1)
  march.weather = :downpour
  trough = [Point(-90.0, -30.0), Point(0.0, 20.0), Point(90.0, -30.0), Point(0.0, 30.0)]
  for id in 0..sisters { march.column.hand(id, piece_of(:poppy, trough)) }
  for _ in 0..90 { march.tick() }
  march
}

const in_a_downpour = under_troughs()

test "moving petals never traps a drip inside one, or puts two in a cell" (deeds: [(u8, Deed); 5]) {
  set_time_limit(240s)
  var march = copy in_a_downpour
  for (who, deed) in deeds {
    perform(edit march, Int(who) % sisters, deed)
    for _ in 0..5 { march.tick() }

    cells = march.water.drips.map(drip => drip.cell).filter(cell => 0 <= cell.row < rows)
    expect Set.of(cells).size == cells.size
    for outline in march.column.ants.filter_map(ant => ant.petal?.outline()) {
      expect not cells.any(cell => outline.contains(cell.middle()))
    }
  }
}

// Where a spot goes if it keeps its place beside a line that moves. This knows nothing of poses.
fn moved_with(spot: Point, was: (Point, Point), now: (Point, Point)) -> Point {
  (old_way, way, offset) = (was.1 - was.0, now.1 - now.0, spot - was.0)
  along = offset.x * old_way.x + offset.y * old_way.y
  aside = offset.y * old_way.x - offset.x * old_way.y
  now.0 + (way * along + Point(-way.y, way.x) * aside) / old_way.length().pow(2.0)
}

// A line across each ant's trough, from lip to lip, by her id.
fn brims(march: Parade) -> List<(Point, Point)> {
  List.filled_by(sisters, id => {
    corners = (petal_of(march, id) else panic("she dropped it")).outline().rings[0]
    (corners[0], corners[2])
  })
}

test "water keeps its place on a petal as that moves and turns, unless it's scooped upward" (
  who: u8,
  grip: (i16, i8, u8),
  place: u8,
) {
  set_time_limit(240s)
  var march = copy in_a_downpour
  perform(edit march, Int(who) % sisters, :hold(grip.0, grip.1, grip.2))
  perform(edit march, Int(who) % sisters, :move(place))
  for _ in 0..4 {
    before = copy march
    march.move_ants()
    (old_brims, new_brims) = (brims(before), brims(march))
    for at, drip in before.water.drips {
      aim = match before.water.field.surface_under(drip.cell)?.bearer {
        some(id) => moved_with(drip.cell.middle(), old_brims[id], new_brims[id])
        none => drip.cell.middle()
      }

      miss = march.water.drips[at].cell.middle() - aim
      expect miss.x.abs() < 2.001 and miss.y < 2.001
    }
  }
}

test "no drip goes more than ten cells down or across in a tick, and the grid keeps up" (
  deeds: [(u8, Deed); 4],
) {
  set_time_limit(240s)
  var march = copy in_a_downpour
  for (who, deed) in deeds {
    perform(edit march, Int(who) % sisters, deed)
    for _ in 0..3 {
      cells = Map.of(march.water.drips, drip => (drip.id, drip.cell))
      march.tick()
      for drip in march.water.drips {
        was = cells.get(drip.id) else continue
        expect (drip.cell.column - was.column).abs() <= 10 and drip.cell.row - was.row <= 10
      }
    }

    roof = march.column.roof()
    for index in 0..columns * rows {
      cell = Cell { column: index % columns, row: index / columns }
      content = march.water.field.at(cell)
      expect roof.at(cell) == if content is :water { :air } else { content }
    }
  }
}

test "the water never meets a petal that's hidden behind that of a sister further back" (
  deeds: [(u8, Deed); 5],
) {
  set_time_limit(240s)
  var march = copy in_a_downpour
  for (who, deed) in deeds {
    perform(edit march, Int(who) % sisters, deed)
    for _ in 0..5 { march.move_ants() }
  }

  for rank, ant in march.column.ants {
    outline = ant.petal?.outline() else continue
    bounds = outline.bounds()
    for row in line_at(bounds.top)..=line_at(bounds.bottom) {
      for column in line_at(bounds.left)..=line_at(bounds.right) {
        cell = Cell { column, row }
        if not outline.contains(cell.middle()) { continue }
        expect march.water.field.at(cell) is :petal(surface)
          and march.column.rank_of(surface.bearer) <= rank
      }
    }
  }
}
