// Finds where a stroke has closed a loop by itself, so that the scissors don't close it again along
// a line that nobody drew. Each stroke here has at least one point, and comes from `line.in_steps`.
import ./lasso { Lasso }
import ./line { longest_step }
import ./outline { least_area }
import ./point { Point }

// How far a hand may stray from a line that it means to follow.
const stray = 15.0

// Any less of a stroke would be too short to go round more than a crumb.
const shortest_loop = 50.0

// The stroke's points at these two positions touch.
data Loop { from: Int, to: Int }

// Leaves off, at each end, whatever only goes on round a loop that's already closed.
pub fn without_overruns(stroke: [Point]) -> List<Point> {
  without_overrun(without_overrun(stroke).reversed()).reversed()
}

fn without_overrun(stroke: [Point]) -> List<Point> {
  loops = loops_in(stroke)
  if return_to_start(stroke) is some(back) {
    lap = stroke[..=back]
    is_loop = not loops.is_empty() or area(lap) >= least_area
    if is_loop and keeps_to(lap, stroke[stroke.size - 1..]) { return lap }
  }

  // A loop that has a lead-in is closed by the first touch after which nothing is new.
  last_new = last_new_ground(stroke)
  closed = loops.first_where(found => found.to >= last_new) else return stroke
  stroke[..=closed.to] + [stroke[closed.from]]
}

// After this position, the stroke stays close to what had already been drawn.
fn last_new_ground(stroke: [Point]) -> Int {
  var last = 0, near = 0
  for spot in stroke {
    // Searching is slow, and a point is usually near the same part of the stroke as the one before.
    near = min(near + 1, last)
    if stroke[near].distance_to(spot) <= stray { continue }
    near = first_within(stray, spot, stroke) else panic("a point is near itself")
    last = max(last, near)
  }

  last
}

// Whether every spot is beside the lap or inside it.
fn keeps_to(lap: [Point], spots: [Point]) -> Bool {
  strays = spots.filter(spot => first_within(stray, spot, lap) is none)
  if strays.is_empty() { return true }
  inside = Lasso([lap + [lap[0]]])
  strays.all(spot => inside.surrounds(spot))
}

// If the stroke is one loop, with loose ends that are shorter than it, this is the loop alone.
pub fn without_tails(stroke: [Point]) -> List<Point> {
  loops = loops_in(stroke)
  from = loops.map(found => found.from).min() else return stroke
  middle = stroke[from..=loops[loops.size - 1].to]
  once_round = without_overrun(middle)
  (first, last) = line.ends(once_round)
  is_one_loop = first.distance_to(last) <= longest_step and keeps_to(once_round, middle)
  if is_one_loop and line.length(middle) > line.length(stroke) / 2.0 { once_round } else { stroke }
}

// A short line from each end that lies beside another part of the stroke, to that part.
pub fn ties(stroke: [Point]) -> List<List<Point>> {
  [tie_start(stroke), tie_start(stroke.reversed())].filter_map(tie => tie)
}

fn tie_start(stroke: [Point]) -> List<Point>? { [stroke[0], stroke[try return_to_start(stroke)]] }

// Where the stroke passes nearest to its start, if it goes well away and then comes back.
fn return_to_start(stroke: [Point]) -> Int? {
  gaps = stroke.map(spot => spot.distance_to(stroke[0]))
  away = try gaps.find_where(gap => gap > stray * 2.0)
  if gaps[away..].all(gap => gap > stray) { return none }

  last_new = last_new_ground(stroke)
  var nearest = away
  for at in away + 1..gaps.size {
    if gaps[at] < gaps[nearest] { nearest = at }

    // A later lap may come nearer still, but the loop stays closed where this one closed it.
    if at > last_new and gaps[at - 1] <= stray < gaps[at] { break }
  }

  nearest
}

// Each place where the stroke comes back to its own line, from the first that surrounds anything.
fn loops_in(stroke: [Point]) -> List<Loop> {
  var loops = List<Loop>(), drawn: List<F64> = [0.0]
  for to in 1..stroke.size {
    drawn.push(drawn[to - 1] + stroke[to - 1].distance_to(stroke[to]))
    from = first_within(longest_step, stroke[to], stroke[..to]) else continue
    if drawn[to] - drawn[from] < shortest_loop { continue }
    if not loops.is_empty() or area(stroke[from..=to]) >= least_area {
      loops.push(Loop { from, to })
    }
  }

  loops
}

fn first_within(reach: F64, spot: Point, stroke: [Point]) -> Int? {
  var at = 0
  while at < stroke.size {
    too_far_by = stroke[at].distance_to(spot) - reach
    if too_far_by <= 0.0 { return at }

    // It would take at least this many steps to come within reach.
    at += (too_far_by / longest_step).ceil().to_int_clamped()
  }

  none
}

// Parts that are gone round in opposite directions cancel, so a line that's retraced has none.
fn area(ring: [Point]) -> F64 {
  var doubled = 0.0
  for at, from in ring {
    to = ring[(at + 1) % ring.size]
    doubled += from.x * to.y - to.x * from.y
  }

  doubled.abs() / 2.0
}
