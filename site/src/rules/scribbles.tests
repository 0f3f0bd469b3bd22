// Judges the scissors by a slow model of README.md's rules, which closes a stroke for itself.
import random { Rng }
import ./flower { Flower }
import ./helpers { anywhere, cross, loops_of }
import ./line { in_steps }
import ./point { Point, polar }
import ./scissors { cut }
import ./shape { Shape }
import ./stencil { Stencil }

// The model looks at spots that are 2 apart, which it knows by number.
const width = 115

const spots =
  List.filled_by(width * width, at => Point(F64(at % width - 57), F64(at / width - 57)) * 2.0)

fn around(at: Int) -> [Int; 5] { [at, at - 1, at + 1, at - width, at + width] }

fn shrunk(region: [Bool]) -> List<Bool> {
  List.filled_by(region.size, at => around(at).all(near => region.get(near) == true))
}

fn grown(region: [Bool]) -> List<Bool> {
  List.filled_by(region.size, at => around(at).any(near => region.get(near) == true))
}

fn parts_of(take region: List<Bool>) -> List<List<Int>> {
  var parts = List<List<Int>>()
  while region.find(true) is some(start) {
    var part = List<Int>(), waiting: List<Int> = [start]
    while waiting.pop() is some(at) {
      if region.get(at) != true { continue }
      region[at] = false
      part.push(at)
      waiting.extend(around(at))
    }

    parts.push(part)
  }

  parts
}

// A flower that has had some bites taken out of it.
data Bitten { flower: Flower, bites: List<Shape> = [], holes: List<Stencil> = [] }

fn Bitten.new(flower: Flower, edit dice: Rng) -> Bitten {
  var bitten = Bitten { flower }
  for _ in 0..dice.below(4) {
    (middle, size) = (anywhere(edit dice) * 0.7, 12.0 + dice.float() * 30.0)
    ring = List.filled_by(7, at => middle + polar(size, F64(at) * 60.0))
    bite = (cut(flower, bitten.bites, ring) else continue).bite()
    bitten.holes.push(Stencil(bite))
    bitten.bites.push(bite)
  }

  bitten
}

fn Bitten.has(self, spot: Point) -> Bool {
  @flower.contains(spot) and @holes.all(hole => not hole.contains(spot))
}

type Fault = nothing_came_away | is_a_crumb | left_some_behind | is_not_the_largest | took_too_much

// The stroke surrounds all of `least` and no more than `most`. Any fault is by more than 2.
fn fault_in(
  from: Bitten,
  stroke: [Point],
  least: fn(Point) -> Bool,
  most: fn(Point) -> Bool,
) -> Fault? {
  owed = parts_of(shrunk(spots.map(spot => least(spot) and from.has(spot))))
  largest = owed.map(part => part.size).max() else 0
  piece = cut(from.flower, from.bites, stroke) else {
    return if largest >= 50 { Fault.nothing_came_away } else { none }
  }

  bite = Stencil(piece.bite())
  is_taken = spots.map(spot => bite.contains(spot))
  size = is_taken.count(taken => taken)
  if size < 50 { return :is_a_crumb }
  if size < largest { return :is_not_the_largest }

  // A spot that's under the pen may go either way, as at the tip of a sharp notch.
  for part in owed {
    clear = part.filter(at => not is_under_the_pen(spots[at], stroke))
    if 0 < clear.count(at => is_taken[at]) < clear.size { return :left_some_behind }
  }

  // A crack that's thinner than the pen may count as closed.
  allowed = spots.map(spot => from.has(spot) and (most(spot) or is_under_the_pen(spot, stroke)))
  if parts_of(grown(allowed)).all(part => part.count(at => is_taken[at]) < size) {
    return :took_too_much
  }

  none
}

fn is_under_the_pen(spot: Point, stroke: [Point]) -> Bool { distance(spot, stroke) < 1.0 }

fn distance(spot: Point, drawn: [Point]) -> F64 {
  var nearest = F64.max_value()
  for at in 1..drawn.size {
    (way, offset) = (drawn[at] - drawn[at - 1], spot - drawn[at - 1])
    along = (way.x * offset.x + way.y * offset.y) / max(way.x * way.x + way.y * way.y, 1e-9)
    nearest = min(nearest, offset.distance_to(way * along.clamp(0.0, 1.0)))
  }

  nearest
}

fn length(drawn: [Point]) -> F64 {
  List.filled_by(drawn.size - 1, at => drawn[at].distance_to(drawn[at + 1])).sum()
}

fn is_in(loops: [Shape], spot: Point) -> Bool { loops.any(ring => ring.contains(spot)) }

// Whether a rubber band round the corners would hold the spot.
fn is_among(corners: [Point], spot: Point) -> Bool {
  corners.all(one => corners.any(other => cross(one - spot, other - spot) > 0.0))
}

// From the stroke's end to its start, by the shorter way round the outside of the flower.
fn way_round(stroke: [Point]) -> List<Point> {
  (out, back) = (polar(400.0, stroke[stroke.size - 1].degrees()), polar(400.0, stroke[0].degrees()))
  [out, polar(400.0, (out + back).degrees()), back]
}

// How much flower is on the way straight outward from a spot.
fn Bitten.thickness_beyond(self, spot: Point) -> F64 {
  way_out = List.filled_by(440, step => polar(spot.length() + F64(step) / 4.0, spot.degrees()))
  F64(way_out.count(further => @has(further))) / 4.0
}

// The loops that the stroke makes once it's closed. It's none if the stroke is too near the border
// between two rules to say.
fn loops_meant_by(stroke: [Point], from: Bitten) -> List<Shape>? {
  for at, corner in stroke {
    if min(distance(corner, stroke[..at]), distance(corner, stroke[at + 1..])) < 25.0 {
      return none
    }
  }

  ends = [stroke[0], stroke[stroke.size - 1]]
  gap = ends[0].distance_to(ends[1])
  is_on_bare_paper = ends.all(end => from.thickness_beyond(end) == 0.0)
  if is_on_bare_paper or (gap >= 40.0 and ends.all(end => end.length() > 97.2)) {
    return joined(stroke + way_round(stroke))
  }

  if ends.all(end => from.thickness_beyond(end) < 6.0) or gap > length(stroke) * 0.85 {
    return none
  }

  match loops_of(stroke) {
    [] => joined(stroke)
    [only] => {
      share = length(only.rings[0] + [only.rings[0][0]]) / length(stroke)
      if share > 0.55 { [only] } else if share < 0.4 { joined(stroke) } else { none }
    }
    else => none
  }
}

fn joined(drawn: [Point]) -> List<Shape> {
  loops_of(drawn + [drawn[0]]) + [Shape { rings: [drawn] }]
}

fn fault_in_a_clear_stroke(flower: Flower, seed: u64) -> Fault? {
  var dice = random.new(seed)
  (from, corners) = (Bitten(flower, edit dice), 2 + dice.below(5))
  loop {
    stroke = List.filled_by(corners, _ => anywhere(edit dice))
    meant = loops_meant_by(stroke, from) else continue
    return fault_in(from, stroke, spot => is_in(meant, spot), spot => is_in(meant, spot))
  }
}

test "a stroke that can only be read one way gives the largest part of just what it means" (
  flower: Flower,
  seed: u64,
) {
  set_time_limit(240s)
  expect fault_in_a_clear_stroke(flower, seed) == none
}

// An end that's beside the line may count from somewhere else, and so may that of a straight snip.
fn may_cut_off(stroke: [Point], from: Bitten) -> Bool {
  is_deep = in_steps(stroke).map(spot => from.has(spot) and spot.length() < 97.0)
  if is_deep.all(deep => deep) { return false }
  last = stroke.size - 1
  not (is_deep[0] or is_deep[is_deep.size - 1])
    or min(distance(stroke[0], stroke[1..]), distance(stroke[last], stroke[..last])) <= 15.0
    or stroke[0].distance_to(stroke[last]) > length(stroke) * 0.9
}

fn fault_in_a_scribble(from: Bitten, corners: [(i8, i8)]) -> Fault? {
  stroke = corners.map(((x, y)) => Point(F64(x), F64(y)))
  (own_loops, may_reach_out) = (loops_of(stroke), may_cut_off(stroke, from))
  fault_in(
    from,
    stroke,
    spot => is_in(own_loops, spot),
    spot => may_reach_out or is_among(stroke, spot),
  )
}

test "any scribble on a bitten flower takes what its own loops surround, and nothing far off" (
  flower: Flower,
  corners: [(i8, i8); 6],
  seed: u64,
) {
  set_time_limit(240s)
  var dice = random.new(seed)
  expect fault_in_a_scribble(Bitten(flower, edit dice), corners) == none
}

test "after a loop, an end that doubles back from the edge still counts from the edge" {
  corners: [(i8, i8); 6] = [(-98, 0), (66, 30), (0, 0), (85, 0), (20, 114), (55, 40)]
  expect fault_in_a_scribble(Bitten { flower: :poppy }, corners) == none
  stroke = corners[..each(5, 6)].map(((x, y)) => Point(F64(x), F64(y)))
  expect cut(:poppy, [], stroke)?.bite().contains(Point(-55.0, 80.0)) == true
}
