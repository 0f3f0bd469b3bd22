// Whatever someone does, in any order and at any speed, the march keeps its rules.
import ./column { sisters }
import ./drip { Drip }
import ./field { Cell, cell_at, cell_size, columns, line_at, rows }
import ./flower { Flower }
import ./helpers { crosses, piece_of, plank, rectangle }
import ./parade { Parade }
import ./petal { Grip, Petal }
import ./point { Point }
import ./shape { Shape }

type Deed =
  | hand(Flower, [(i8, i8); 5])
  | hand_the_same
  | hold(tilt: i16, lean: i8, height: u8)
  | move(u8)
  | put_down
  | undo_all

fn petal_of(march: Parade, id: Int) -> Petal? { march.column.ants[march.column.rank_of(id)].petal }

fn perform(edit march: Parade, id: Int, deed: Deed) {
  match deed {
    :hand(flower, corners) => {
      march.column.hand(id, piece_of(flower, corners.map(((x, y)) => Point(F64(x), F64(y)) * 0.61)))
    }
    :hand_the_same => if petal_of(march, id) is some(petal) {
      march.column.hand(id, petal.piece.value)
    }
    :hold(tilt, lean, height) => march.column.hold(id, Grip { tilt, lean, height })
    :move(place) => march.column.move(id, Int(place) * 5)
    :put_down => march.column.put_down(id)
    :undo_all => march.column.restore(in_a_downpour.column.layout())
  }
}

fn under_troughs() -> Parade {
  var march = Parade(1)
  march.weather = :downpour
  trough = [Point(-90.0, -30.0), Point(0.0, 20.0), Point(90.0, -30.0), Point(0.0, 30.0)]
  for id in 0..sisters { march.column.hand(id, piece_of(:poppy, trough)) }
  for _ in 0..90 { march.tick() }
  march
}

const in_a_downpour = under_troughs()

fn with_no_petals() -> Parade {
  var march = Parade(1)
  march.weather = :downpour
  for _ in 0..80 { march.tick() }
  march
}

const in_open_rain = with_no_petals()

test "moving petals never traps a drip inside one, or puts two in a cell" (deeds: [(u8, Deed); 5]) {
  set_time_limit(240s)
  var march = copy in_a_downpour
  for (who, deed) in deeds {
    perform(edit march, Int(who) % sisters, deed)
    for _ in 0..5 { march.tick() }

    cells = march.water.drips.map(drip => drip.cell).filter(cell => 0 <= cell.row < rows)
    expect Set.of(cells).size == cells.size
    for outline in march.column.ants.filter_map(ant => ant.petal?.outline()) {
      expect not cells.any(cell => outline.contains(cell.middle()))
    }
  }
}

// Where a spot goes if it keeps its place beside a line that moves. This knows nothing of poses.
fn moved_with(spot: Point, was: (Point, Point), now: (Point, Point)) -> Point {
  (old_way, way, offset) = (was.1 - was.0, now.1 - now.0, spot - was.0)
  along = offset.x * old_way.x + offset.y * old_way.y
  aside = offset.y * old_way.x - offset.x * old_way.y
  now.0 + (way * along + Point(-way.y, way.x) * aside) / old_way.length().pow(2.0)
}

// A line across each ant's trough, from lip to lip, by her id.
fn brims(march: Parade) -> List<(Point, Point)> {
  List.filled_by(sisters, id => {
    corners = (petal_of(march, id) else panic("she dropped it")).outline().rings[0]
    (corners[0], corners[2])
  })
}

test "water keeps its place on a petal as that moves and turns, unless something's in its way" (
  who: u8,
  grip: (i16, i8, u8),
  place: u8,
) {
  set_time_limit(240s)
  var march = copy in_a_downpour
  perform(edit march, Int(who) % sisters, :hold(grip.0, grip.1, grip.2))
  perform(edit march, Int(who) % sisters, :move(place))
  for _ in 0..4 {
    before = copy march
    march.move_ants()
    (old_brims, new_brims, petals) = (brims(before), brims(march), stirs(before, march))
    for at, drip in before.water.drips {
      aim = match before.water.field.surface_under(drip.cell)?.bearer {
        some(id) => moved_with(drip.cell.middle(), old_brims[id], new_brims[id])
        none => drip.cell.middle()
      }

      miss = march.water.drips[at].cell.middle() - aim
      if miss.x.abs() < 2.001 and miss.y.abs() < 2.001 { continue }

      // A tie may go either way, as when the aim is between two cells or the way just grazes a tip.
      expect [-0.001, 0.001].flat_map(x => [-0.001, 0.001].map(y => Point(x, y))).any(hair => {
        cell = cell_at(aim + hair)
        not march.water.field.is_free(cell) or petals.any(petal => {
          crosses(petal.now, [petal.takes(drip.cell.middle()) + hair, cell.middle() + hair])
        })
      })
    }
  }
}

test "no drip is taken more than ten cells in a tick unless it's trapped, and the grid keeps up" (
  deeds: [(u8, Deed); 4],
) {
  set_time_limit(240s)
  var march = copy in_a_downpour
  for (who, deed) in deeds {
    perform(edit march, Int(who) % sisters, deed)
    for _ in 0..3 {
      earlier = Map.of(march.water.drips, drip => (drip.id, (drip.cell, drip.route.size)))
      march.tick()
      for drip in march.water.drips {
        (was, old_steps) = earlier.get(drip.id) else continue
        motions = drip.route[old_steps..].map(step => step.motion)
        most = 10 + motions.count(motion => motion == :crowded)
        expect (drip.cell.column - was.column).abs() <= most and was.row - drip.cell.row <= most
        expect drip.cell.row - was.row <= most or motions.has(:soaked)
      }
    }

    roof = march.column.roof()
    for index in 0..columns * rows {
      cell = Cell { column: index % columns, row: index / columns }
      content = march.water.field.at(cell)
      expect roof.at(cell) == if content is :water { :air } else { content }
    }
  }
}

test "the water never meets a petal that's hidden behind that of a sister further back" (
  deeds: [(u8, Deed); 5],
) {
  set_time_limit(240s)
  var march = copy in_a_downpour
  for (who, deed) in deeds {
    perform(edit march, Int(who) % sisters, deed)
    for _ in 0..5 { march.move_ants() }
  }

  for rank, ant in march.column.ants {
    outline = ant.petal?.outline() else continue
    bounds = outline.bounds()
    for row in line_at(bounds.top)..=line_at(bounds.bottom) {
      for column in line_at(bounds.left)..=line_at(bounds.right) {
        cell = Cell { column, row }
        if not outline.contains(cell.middle()) { continue }
        expect march.water.field.at(cell) is :petal(surface)
          and march.column.rank_of(surface.bearer) <= rank
      }
    }
  }
}

// A petal's outline before and after a tick. A new piece counts as having been there already.
data Stir { was: Shape, now: Shape }

fn stirs(before: Parade, after: Parade) -> List<Stir> {
  after.column.ants.filter_map(ant => {
    now = try ant.petal?.outline()
    earlier = before.column.ants[before.column.rank_of(ant.id)]
    is_the_same = earlier.hoists == ant.hoists
    Stir { was: if is_the_same { try earlier.petal?.outline() } else { now }, now }
  })
}

fn Stir.takes(self, spot: Point) -> Point {
  (old_ring, ring) = (@was.rings[0], @now.rings[0])
  far = List.filled_by(ring.size, at => at).max_by(at => ring[at].distance_to(ring[0])) else 0
  if ring[far].distance_to(ring[0]) < 0.1 { return spot + ring[0] - old_ring[0] }
  moved_with(spot, (old_ring[0], old_ring[far]), (ring[0], ring[far]))
}

// The spots that a drip's replay goes through in a tick, from where it was.
fn trail(was: Drip, now: Drip) -> List<Point> {
  now.route[was.route.size - 1..].map(step => step.cell.middle())
}

// Seen from the petal, the drip begins where the petal would have taken it. It may first go back to
// where it was, as one does that the petal leaves alone.
fn Stir.is_passed_through(self, spots: [Point]) -> Bool {
  start = @takes(spots[0])
  crosses(@now, [start] + spots) and (spots.size == 1 or crosses(@now, [start] + spots[1..]))
}

fn is_over(petal: Shape, spot: Point) -> Bool {
  bounds = petal.bounds()
  bounds.left - cell_size < spot.x < bounds.right + cell_size and spot.y < bounds.bottom + cell_size
}

fn is_crowded(march: Parade, drip: Drip) -> Bool {
  march.water.drips.any(other => other.cell.middle().distance_to(drip.cell.middle()) == cell_size)
}

// Checks each drip against each petal, once the ants have moved for a tick and no water has flowed.
fn expect_none_to_climb(before: Parade, march: Parade) {
  petals = stirs(before, march)
  for at, now in march.water.drips {
    spots = trail(before.water.drips[at], now)
    (start, end) = (spots[0], now.cell.middle())

    // The only way through a petal is straight down, and right out from under it.
    for petal in petals.filter(petal => petal.is_passed_through(spots)) {
      expect end.x == start.x and end.y >= start.y
      expect not crosses(petal.now, [end, end + Point(0.0, 500.0)])
    }

    // It rises with a petal that's under it, to within a cell, or else in a crowd.
    lift = petals
        .filter(petal => is_over(petal.was, start) or is_over(petal.now, start))
        .map(petal => start.y - petal.takes(start).y)
        .max()
      else 0.0

    if start.y - end.y > max(lift, 0.0) + cell_size + 0.001 {
      expect is_crowded(before, before.water.drips[at]) or is_crowded(march, now)
    }
  }
}

fn expect_none_to_climb_during(deeds: [(u8, Deed)], is_paused: Bool) {
  var march = copy in_a_downpour
  for (who, deed) in deeds {
    var before = copy march
    perform(edit march, Int(who) % sisters, deed)
    for _ in 0..5 {
      if is_paused { march.tick_in_a_pause() } else { march.move_ants() }
      expect_none_to_climb(before, march)
      if not is_paused { march.tick() }
      before = march
    }
  }
}

test "no drip comes up through a petal, or rises unless it's lifted or crowded" (
  deeds: [(u8, Deed); 5],
  is_paused: Bool,
) {
  set_time_limit(240s)
  expect_none_to_climb_during(deeds, is_paused)
}

test "a lone drip isn't squeezed upward where a turning trough slides through another" {
  expect_none_to_climb_during([(4, :move(198)), (4, :hold(-5, 0, 87))], true)
}

test "a lone petal never gets past a drip, however thin it is" (
  is_thin: Bool,
  grips: [(i16, i8, u8); 3],
) {
  set_time_limit(240s)
  var march = copy in_open_rain
  march.column.hand(
    2,
    piece_of(
      :poppy,
      if is_thin { plank(-90.0, 0.0, 90.0, 0.0) } else { rectangle(-50.0, -50.0, 50.0, 50.0) },
    ),
  )
  march.move_ants()
  for (tilt, lean, height) in grips {
    march.column.hold(2, Grip { tilt, lean, height })
    for _ in 0..12 {
      before = copy march
      march.move_ants()
      expect_none_to_climb(before, march)
      petal = stirs(before, march)[0]
      for at, now in march.water.drips {
        expect not petal.is_passed_through(trail(before.water.drips[at], now))
      }
    }
  }
}
