import random { Rng }
import ./helpers { cross, rectangle }
import ./line { in_steps }
import ./shape { Bounds }

fn bite_from(stroke: [Point], bites: [Shape] = []) -> Shape {
  (cut(:poppy, bites, stroke) else panic("nothing was cut")).bite()
}

// A test that calls this runs twice, the second time with the stroke drawn backward.
fn bite_either_way(from: Flower, stroke: List<Point>, bites: [Shape] = []) -> Shape {
  drawn = if each(false, true) { stroke.reversed() } else { stroke }
  (cut(from, bites, drawn) else panic("nothing was cut")).bite()
}

fn through(corners: [(Int, Int)]) -> List<Point> { corners.map(((x, y)) => Point(F64(x), F64(y))) }

// Clockwise round the heart from straight above it, while the radius changes evenly.
fn spiral(from: F64, to: F64, turns: F64) -> List<Point> {
  steps = (turns * 72.0).to_int_clamped()
  List.filled_by(steps + 1, step => {
    polar(from + (to - from) * F64(step) / F64(steps), F64(step) * 5.0 - 90.0)
  })
}

fn circle(size: F64, turns: F64) -> List<Point> { spiral(size, size, turns) }

fn measures(bite: Shape, width: F64, height: F64) -> Bool {
  bounds = bite.bounds()
  (bounds.right - bounds.left).is_near(width, 2.0)
    and (bounds.bottom - bounds.top).is_near(height, 2.0)
}

const lattice = List.filled_by(37 * 37, at => Point(F64(at % 37 - 18), F64(at / 37 - 18)) * 6.0)

// The slanted copy keeps a long, thin mistake from hiding between two rows.
const all_over = lattice + lattice.map(spot => spot.turned(20.0))
const nudges = List.filled_by(32, at => polar(F64(1 + at / 16), F64(at) * 22.5))

// The spots where a bite isn't what was meant, other than those within 2 of being right.
fn mistakes(bite: Shape, is_meant: fn(Point) -> Bool) -> List<Point> {
  all_over.filter(spot => {
    is_cut = bite.contains(spot)
    is_meant(spot) != is_cut and nudges.all(nudge => is_meant(spot + nudge) != is_cut)
  })
}

test "a loop inside the flower gives just the shape that was drawn" {
  bounds = bite_from(rectangle(-41.0, -21.0, 31.0, 11.0)).bounds()
  expect bounds.left.is_near(-41.0, 0.2) and bounds.right.is_near(31.0, 0.2)
  expect bounds.top.is_near(-21.0, 0.2) and bounds.bottom.is_near(11.0, 0.2)
}

test "a stroke right across takes the smaller side, whichever way it's drawn" {
  side = each(-130.0, 130.0)
  bite = bite_from([Point(side, -31.0), Point(-side, -31.0)])
  expect bite.contains(Point(0.0, -100.0)) and bite.contains(Point(0.0, -33.0))
  expect not bite.contains(Point(0.0, -29.0)) and not bite.contains(Point(0.0, -112.0))
}

test "a tap, a scratch, a crumb and a miss cut nothing" {
  expect cut(:poppy, [], []) is none
  expect cut(:poppy, [], [Point(5.0, 5.0)]) is none
  expect cut(:poppy, [], [Point(-40.0, 0.0), Point(40.0, 9.0)]) is none
  expect cut(:poppy, [], rectangle(0.0, 0.0, 9.0, 9.0)) is none
  expect cut(:poppy, [], rectangle(90.0, 90.0, 120.0, 120.0)) is none
}

test "what has been cut can't be cut again, and leaves a hole in a larger piece" {
  small = rectangle(-15.0, -15.0, 15.0, 15.0)
  expect cut(:poppy, [bite_from(small)], small) is none

  frame = bite_from(rectangle(-41.0, -41.0, 41.0, 41.0), bites: [bite_from(small)])
  expect frame.contains(Point(30.0, 0.0)) and not frame.contains(Point(0.0, 0.0))
}

test "a cut that falls in two gives the larger part" {
  slot = bite_from(rectangle(-21.0, -51.0, -9.0, 51.0))
  bite = bite_from(rectangle(-51.0, -21.0, 51.0, 21.0), bites: [slot])
  expect bite.contains(Point(20.0, 0.0)) and not bite.contains(Point(-40.0, 0.0))
}

test "each pattern gives a wide piece of each flower" {
  bounds = snip(Flower.all[each(0..4)], Pattern.all[each(0..3)]).shape.bounds()
  expect bounds.right - bounds.left > 170.0
}

test "any scribble's piece is inside both the scribble and the flower" (
  from: Flower,
  corners: [(i8, i8); 6],
) {
  set_time_limit(120s)
  stroke = corners.map(((x, y)) => Point(F64(x), F64(y)))
  bite = (cut(from, [], stroke) else return).bite()
  lasso = Lasso(closed(stroke, Remains { flower: from, holes: [] }))
  for y in -110..=110 by 10 {
    for x in -110..=110 by 10 {
      spot = Point(F64(x), F64(y))
      if bite.contains(spot) { expect lasso.surrounds(spot) and from.contains(spot) }
    }
  }
}

test "a bowl is hollow above its middle" {
  bite = snip(Flower.all[each(0..4)], :bowl).bite()
  expect bite.contains(Point(0.0, 55.0)) and not bite.contains(Point(0.0, 30.0))
}

test "a circle that runs past its start gives the whole disc" {
  disc = bite_either_way(:poppy, circle(60.0, each(1.25, 1.5, 2.0)))
  expect measures(disc, 120.0, 120.0)
  expect through([(0, 0), (38, -38), (30, 30)]).all(spot => disc.contains(spot))
  expect mistakes(disc, spot => spot.length() < 60.0) == []
}

test "twice round in a widening spiral leaves no hole" {
  disc = bite_either_way(:daisy, spiral(60.0, 70.0, 2.0))
  expect disc.rings.size == 1
  expect all_over.all(spot => spot.length() > 60.0 or disc.contains(spot))
}

const star = through([(0, -75), (44, 61), (-71, -23), (71, -23), (-44, 61), (0, -75)])

test "a star in one stroke gives the whole star" {
  bite = bite_either_way(:poppy, star)
  expect measures(bite, 142.0, 136.0)
  expect star.all(tip => bite.contains(tip * 0.9))
  expect bite.contains(Point(0.0, 0.0)) and not bite.contains(Point(0.0, 50.0))
}

test "a loop round the whole flower takes all of it, whether it's short of its start or far past" {
  bite = bite_either_way(:poppy, circle(115.0, each(0.9, 0.96, 1.3, 2.0)))
  expect mistakes(bite, spot => Flower.poppy.contains(spot)) == []
}

// The corners of a jagged outline, each of which can be reached straight from the heart.
fn jagged(edit dice: Rng) -> List<Point> {
  (count, turn) = (5 + dice.below(6), dice.float() * 360.0)
  List.filled_by(
    count,
    at => polar(25.0 + dice.float() * 95.0, turn + F64(at) * 360.0 / F64(count)),
  )
}

type Detour = round_again | back_round | across_the_inside

test "an outline gives all that's in it, however the stroke goes round and over it" (
  from: Flower,
  seed: u64,
  detours: [Detour; 3],
) {
  set_time_limit(120s)
  var dice = random.new(seed)
  ring = jagged(edit dice)
  lap = ring + [ring[0]]
  stroke = lap + detours.flat_map(detour => match detour {
    :round_again => lap
    :back_round => lap.reversed()
    :across_the_inside => [Point {}] + lap[dice.below(lap.size)..]
  })

  meant = Shape { rings: [ring] }
  bite = bite_either_way(from, stroke)
  expect mistakes(bite, spot => meant.contains(spot) and from.contains(spot)) == []
}

fn wedge_keeps_its_tip(seed: u64) -> Bool {
  var dice = random.new(seed)
  (tip, turn) = (Point(dice.float(), dice.float()) * 8.0, dice.float() * 360.0)
  wedge = bite_from([tip + polar(60.0, turn), tip, tip + polar(60.0, turn + 36.0)])
  wedge.rings[0].any(corner => corner.distance_to(tip) < 2.0)
}

test "a sharp tip comes away too, wherever it is and whichever way it points" (seed: u64) {
  set_time_limit(120s)
  expect wedge_keeps_its_tip(seed)
}

test "a tip whose side grazes a dot still comes away" {
  expect wedge_keeps_its_tip(10004104853672484569)
}

test "a knot at a tip doesn't bring in a spot that's outside the stroke" {
  knotted = through([(22, 21), (22, 18), (18, 22), (21, 16), (0, -18), (1, 0)])
  expect not bite_from(knotted).contains(Point(20.0, 20.0))
}

test "going on round a star doesn't fill in between its tips" {
  bite = bite_either_way(:poppy, star + star[1..=2])
  expect bite.contains(Point(0.0, 0.0)) and not bite.contains(Point(-28.0, -38.0))
}

test "a bowl stays hollow if the stroke runs on beside its start, and never touches its own line" {
  lip = through([(-70, 10), (-70, -30), (-35, -30), (-35, 30), (35, 30), (35, -30), (70, -30)])
  lip_again = through([(-64, -24), (-41, -24), (-41, 36), (41, 36), (41, -10)])
  bite = bite_either_way(:poppy, lip + through([(70, 55), (-64, 55)]) + lip_again)
  expect measures(bite, 140.0, 85.0) and bite.contains(Point(-67.0, 0.0))
  expect bite.contains(Point(0.0, 45.0)) and not bite.contains(Point(0.0, 15.0))
}

test "a loop that's left open is closed by a straight line, even if it has a curl" {
  open = circle(70.0, 0.75)
  at = each(0, 20, open.size - 1)
  middle = open[at] * 0.8
  curl = List.filled_by(25, step => middle + polar(14.0, middle.degrees() + F64(step) * 15.0))
  has_curl = each(false, true)
  bite = bite_either_way(:poppy, if has_curl { open[..at] + curl + open[at..] } else { open })

  // A curl at an end meets the line where it first comes within 2, which is 7 degrees sooner.
  start = polar(70.0, if has_curl and at == 0 { -83.0 } else { -90.0 })
  end = polar(70.0, if has_curl and at == open.size - 1 { 173.0 } else { 180.0 })
  wrong = mistakes(bite, spot => {
    is_in_curl = has_curl and spot.distance_to(middle) < 14.0
    is_in_curl or (spot.length() < 70.0 and cross(start - end, spot - end) > 0.0)
  })

  expect wrong == []
}

test "a star that stops short of its start still has all its tips" {
  stop = star[4] + (star[5] - star[4]) * each(0.2, 0.5, 0.65, 0.8, 0.95)
  bite = bite_either_way(:poppy, star[..5] + [stop])
  expect star.all(tip => bite.contains(tip * 0.9))
}

test "a curved scratch that's retraced cuts nothing" {
  expect cut(:poppy, [], circle(60.0, 0.5) + circle(60.0, 0.5).reversed()) is none
}

test "a closed loop gives just what's in it, wherever the stroke begins and stops going round" (
  from: Flower,
  seed: u64,
) {
  set_time_limit(120s)
  var dice = random.new(seed)
  ring = jagged(edit dice)
  lap = in_steps(ring + [ring[0]])
  start = dice.below(lap.size)
  stroke = List.filled_by(lap.size + dice.below(lap.size * 2), at => lap[(start + at) % lap.size])

  meant = Shape { rings: [ring] }
  bite = bite_either_way(from, stroke)
  expect mistakes(bite, spot => meant.contains(spot) and from.contains(spot)) == []
}

// What a shaky hand would have cut by stopping soon after one lap, but doesn't by stopping later.
fn lost_by_going_on(seed: u64) -> List<Point> {
  var dice = random.new(seed)
  ring = jagged(edit dice)
  lap = in_steps(ring + [ring[0]])
  shake = 2.0 + dice.float() * 6.0
  shaky = List.filled_by(lap.size * 3, at => lap[at % lap.size] + polar(3.0, F64(at) * shake))

  stop = lap.size + dice.below(lap.size)
  sooner = Stencil(bite_from(shaky[..stop]))
  later = bite_from(shaky[..stop + dice.below(lap.size)])
  mistakes(later, spot => sooner.contains(spot)).filter(spot => sooner.contains(spot))
}

test "going on round a loop with a shaky hand never loses any of the piece" (seed: u64) {
  set_time_limit(120s)
  expect lost_by_going_on(seed) == []
}

test "a corner stays on when a shaky second lap stops just short of it" {
  expect lost_by_going_on(12884901892) == []
}

test "a corner stays on when a third lap passes nearer to the start than the second did" {
  expect lost_by_going_on(6703713623388782115) == []
}

test "a long lead-in adds nothing to a small loop, however far the stroke goes on round it" {
  bite = bite_either_way(:poppy, [Point(-90.0, -13.0)] + circle(13.0, each(1.0, 1.25, 1.5, 2.6)))
  expect mistakes(bite, spot => spot.length() < 13.0) == []
}

test "the tails of a loop whose ends cross aren't joined to each other" {
  shift = Point(each(0.0, 0.3, 1.0), 1.0)
  fish = through([(-30, -70), (50, 10), (0, 60), (-50, 10), (30, -70)])
  expect measures(bite_either_way(:poppy, fish.map(corner => corner + shift)), 100.0, 100.0)
}

test "a closed bowl stays hollow if the stroke goes on to scribble in it, or bulges out of it" {
  lip = through([(-70, -30), (-20, -30), (-20, 20), (20, 20), (20, -30), (80, -30)])
  bowl = lip + through([(80, 55), (-70, 55), (-70, -30)])
  scribble = through([(40, -10), (62, 35), (38, 35), (62, -10)])
  bulge = through([(99, -10), (80, 10), (80, 20)])
  bite = bite_either_way(:poppy, bowl + lip + each(scribble, bulge))
  expect bite.contains(Point(0.0, 40.0)) and not bite.contains(Point(0.0, 10.0))
}

test "a line from gap to gap takes a petal's tip, as a longer line does" {
  tip = bite_either_way(:buttercup, through([(-54, -74), (54, -74)]))
  longer = bite_either_way(:buttercup, through([(-80, -74), (80, -74)]))
  expect measures(tip, 90.0, 34.0) and mistakes(tip, spot => longer.contains(spot)) == []
}

test "a V from gap to gap takes the petal, with its round tip" {
  petal = bite_either_way(:buttercup, through([(-54, -74), (0, -20), (54, -74)]))
  expect measures(petal, 92.0, 88.0)
  expect petal.contains(Point(0.0, -30.0)) and petal.contains(Point(0.0, -100.0))
}

test "a snip across a narrow petal isn't taken for a loop" {
  expect measures(bite_either_way(:daisy, through([(-19, -89), (19, -89)])), 32.0, 19.0)
}

test "a stroke can begin on the bare paper where a petal has been plucked" {
  plucked = bite_either_way(:buttercup, through([(-88, -108), (0, -20), (88, -108)]))
  next = bite_either_way(:buttercup, through([(20, -60), (30, -10), (88, 28)]), bites: [plucked])
  expect next.contains(Point(40.0, -15.0)) and next.contains(Point(98.0, -32.0))
}

test "a stroke that never comes out, or only into a hole, cuts nothing off" {
  expect cut(:buttercup, [], through([(-54, -74), (20, -74)])) is none
  holes = [-40.0, 20.0].map(left => bite_from(rectangle(left, -50.0, left + 20.0, -30.0)))
  expect cut(:poppy, holes, through([(-30, -40), (30, -40)])) is none
}

// A spot of bare paper between this petal and the next, anywhere from the bottom of the gap
// outward.
fn in_gap(from: Flower, petal: Int, edit dice: Rng) -> Point {
  angle = (from.petal_angle(petal) + from.petal_angle(petal + 1)) / 2.0 + dice.float() * 4.0 - 2.0
  var depth = 0.0
  while from.contains(polar(depth, angle)) { depth += 1.0 }
  polar(depth + dice.float() * 25.0, angle)
}

test "a stroke from any gap to another takes all that lies beyond it" (from: Flower, seed: u64) {
  set_time_limit(120s)
  var dice = random.new(seed)
  petal = dice.below(from.petal_count)
  way_in = in_gap(from, petal, edit dice)
  way_out = in_gap(from, petal + 1 + dice.below(from.petal_count / 2), edit dice)
  sweep = turn_between(way_in.degrees(), way_out.degrees())
  stroke = [way_in]
    + [0.25, 0.5, 0.75].map(along => {
      polar(20.0 + dice.float() * 45.0, way_in.degrees() + sweep * along)
    })
    + [way_out]

  meant = Shape { rings: [[way_in * 100.0] + stroke + [way_out * 100.0]] }
  bite = bite_either_way(from, stroke)
  expect mistakes(bite, spot => meant.contains(spot) and from.contains(spot)) == []
}

test "a loop that begins in one gap and runs on to another takes no petal's tip" {
  stroke = circle(90.0, 1.0 + F64(each(0, 5, 10)) / 15.0).map(spot => spot.turned(12.0))
  bite = bite_either_way(:daisy, stroke)
  expect mistakes(bite, spot => spot.length() < 90.0 and Flower.daisy.contains(spot)) == []
}

test "a snip that overshoots onto the next petals still takes the tip that it cut off" {
  tip = bite_either_way(:daisy, through([(each(-19, -28), -89), (28, -89)]))
  expect measures(tip, 32.0, 19.0)
}

test "a loop left open on the flower is closed by a straight line, even if it crosses gaps" {
  bite = bite_either_way(:daisy, circle(90.0, 0.75))
  expect bite.contains(Point(-40.0, -40.0)) and not bite.contains(Point(-50.0, -50.0))
}

test "a snip takes the same tip of any petal, however far it runs on at either end" (seed: u64) {
  set_time_limit(120s)
  var dice = random.new(seed)
  turn = F64(dice.below(15)) * 24.0
  snip_across = through([(-19, -89), (19, -89)]).map(spot => spot.turned(turn))
  along = polar(30.0, turn)
  longer = [snip_across[0] - along * dice.float(), snip_across[1] + along * dice.float()]
  tip = Stencil((cut(:daisy, [], snip_across) else panic("nothing was cut")).bite())
  expect mistakes(bite_either_way(:daisy, longer), spot => tip.contains(spot)) == []
}

// From one side of the poppy toward the far corner of a wide window, which is 27 moves away.
fn straying(moves: Int) -> List<Point> {
  List.filled_by(moves + 1, at => Point(-120.0, -10.0) + Point(55.0, -22.0) * F64(at))
}

test "a line to the far corner of a wide window takes the slab that it cuts off" {
  bite = bite_from(straying(27))
  expect bite.rings.map(ring => ring.size) == [250]
  expect bite.bounds()
    == Bounds { left: -103.1875, top: -108.0625, right: 52.9375, bottom: -18.0625 }
}

// A test can't read a real clock, so this strays so far that visiting the paper would take minutes.
test "a line that strays takes no time for the paper that it spans" {
  set_time_limit(30s)
  expect measures(bite_from(straying(1500)), 156.0, 90.0)
}
