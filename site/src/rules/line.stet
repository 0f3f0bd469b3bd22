// A line is a list of points, each joined straight to the next.
import ./point { Point }

pub const longest_step = 2.0

pub fn ends(line: [Point]) -> (Point, Point) { (line[0], line[line.size - 1]) }

pub fn length(line: [Point]) -> F64 {
  var total = 0.0
  for at in 1..line.size { total += line[at - 1].distance_to(line[at]) }
  total
}

// The same line, with points added so that none is more than `longest_step` from the next.
pub fn in_steps(line: [Point]) -> List<Point> {
  var spots = List<Point>()
  for at, to in line {
    if at > 0 {
      from = line[at - 1]
      count = (from.distance_to(to) / longest_step).ceil().to_int_clamped()
      for step in 1..count { spots.push(from + (to - from) * (F64(step) / F64(count))) }
    }

    spots.push(to)
  }

  spots
}
