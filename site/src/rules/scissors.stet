// Turns a stroke that someone drew into a piece of a flower.
import ./dots { Dot, Marks }
import ./flower { Flower }
import ./islands { is_in_reach, is_largest_island }
import ./lasso { Lasso }
import ./line
import ./loops
import ./outline
import ./point { Point, polar, turn_between }
import ./shape { Shape }
import ./stencil { Stencil }

// A stroke whose ends are this close was meant as a loop, unless both are on bare paper.
const closing_gap = 40.0

// The shape is centered on the origin, and `source` is where that was on the flower.
pub data Piece { flower: Flower, shape: Shape, source: Point }

// The hole that the piece left in its flower.
pub fn Piece.bite(self) -> Shape { @shape.moved(@source) }

// What earlier bites have left of a flower.
data Remains { flower: Flower, holes: List<Stencil> }

fn Remains.contains(self, spot: Point) -> Bool {
  @flower.contains(spot) and not @holes.any(hole => hole.contains(spot))
}

// Bare paper has a clear way outward, which a hole in the middle of the flower hasn't.
fn Remains.is_bare_at(self, spot: Point) -> Bool {
  if @contains(spot) { return false }
  way_out = line.in_steps([spot, past_the_tips(spot.degrees())])

  // A bite's outline can miss a hair of the flower's edge.
  way_out.count(further => @contains(further)) <= 1
}

// Cuts out whatever the stroke surrounds or cuts off, apart from the earlier bites. If that falls
// into several parts, the piece is the largest.
pub fn cut(from: Flower, bites: [Shape], stroke: [Point]) -> Piece? {
  claim if result is some(piece) { piece.flower == from }

  // Something comes away just if the closed stroke surrounds 50 joined dots of unbitten flower.
  claim any inside: Marks {
    rest = Remains { flower: from, holes: bites.map(earlier => Stencil(earlier)) }
    (every dot: Dot {
      inside.has(dot)
        == (is_in_reach(dot, flower.radius)
          and Lasso(closed(stroke, rest)).surrounds(dot.point())
          and from.contains(dot.point())
          and every hole in rest.holes { not hole.contains(dot.point()) })
    })
      and any island: List<Dot> {
        is_largest_island(island, inside) and (result is none) == (island.size < 50)
      }
  }

  remains = Remains { flower: from, holes: bites.map(earlier => Stencil(earlier)) }
  lasso = Lasso(closed(stroke, remains))
  blunt = try outline.largest_part(flower.radius, spot => {
    lasso.surrounds(spot) and remains.contains(spot)
  })

  corners = stroke.filter(corner => remains.contains(corner))
  bite = outline.sharpened(blunt, corners, spot => lasso.surrounds(spot) and remains.contains(spot))
  source = bite.bounds().middle()
  Piece { flower: from, shape: bite.moved(-source), source }
}

// The stroke, and the lines that close it. One that goes in at the flower's edge and out somewhere
// else is closed round the outside, and any other by a straight line. An end that has run on round
// a loop counts from where the loop closed, so running on never moves that line.
fn closed(stroke: [Point], remains: Remains) -> List<List<Point>> {
  if stroke.is_empty() { return [] }
  drawn = without_overshoot(line.in_steps(stroke), remains)
  once_round = loops.without_overruns(drawn)
  (first, last) = line.ends(once_round)
  closing: List<Point> = if is_right_across(first, last, remains) {
    round_the_outside(first, last)
  } else {
    (from, to) = line.ends(loops.without_tails(once_round))
    [from, to]
  }

  // An end that this leaves out is tied to the line beside it, if there is one.
  loops.ties(drawn).filter(tie => not closing.has(tie[0])) + [drawn, closing]
}

// A snip may begin or end on the next petal. If it's too straight to be an open loop, this is the
// part of it from bare paper to bare paper.
fn without_overshoot(drawn: [Point], remains: Remains) -> List<Point> {
  (first, last) = line.ends(drawn)
  is_straight = first.distance_to(last) > line.length(drawn) * 0.9
  if not is_straight or is_right_across(first, last, remains) { return drawn }
  from = drawn.find_where(spot => remains.is_bare_at(spot)) else return drawn
  to = drawn.find_last_where(spot => remains.is_bare_at(spot)) else return drawn
  if drawn[from..=to].any(spot => remains.contains(spot)) { drawn[from..=to] } else { drawn }
}

fn is_right_across(first: Point, last: Point, remains: Remains) -> Bool {
  if remains.is_bare_at(first) and remains.is_bare_at(last) { return true }

  // A long line still counts if it stops just short of the petals' tips.
  is_near_the_tips = min(first.length(), last.length()) > flower.radius * 0.9
  is_near_the_tips and first.distance_to(last) >= closing_gap
}

// Carries both ends outward, and joins them by the shorter way round.
fn round_the_outside(first: Point, last: Point) -> List<Point> {
  sweep = turn_between(last.degrees(), first.degrees())
  way_round = List.filled_by(13, step => past_the_tips(last.degrees() + sweep * F64(step) / 12.0))
  [last] + way_round + [first]
}

fn past_the_tips(degrees: F64) -> Point { polar(flower.radius * 1.1, degrees) }

// Ready-made strokes, for someone who can't draw one or would rather not.
pub type Pattern = roof | gutter | bowl

pub fn Pattern.stroke(self) -> List<Point> {
  match self {
    :roof => curve(-120.0, 120.0, -4.0, -40.0)
    :gutter => curve(-120.0, 120.0, -32.0, -26.0) + curve(120.0, -120.0, -16.0, 6.0)
    :bowl => curve(-120.0, 120.0, -30.0, 38.0) + curve(120.0, -120.0, -18.0, 76.0)
  }
}

// A stroke from side to side, which bends from the height of its ends to that of its middle.
fn curve(from_x: F64, to_x: F64, end_y: F64, middle_y: F64) -> List<Point> {
  List.filled_by(25, step => {
    along = F64(step) / 24.0
    bend = 4.0 * along * (1.0 - along)
    Point(from_x + (to_x - from_x) * along, end_y + (middle_y - end_y) * bend)
  })
}

pub fn snip(from: Flower, pattern: Pattern) -> Piece {
  cut(from, [], pattern.stroke()) else panic("every pattern takes a piece from a whole flower")
}
