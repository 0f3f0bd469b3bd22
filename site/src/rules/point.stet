// A place in the picture, or a move across it. The y axis points down.
pub data Point { x: F64 = 0.0, y: F64 = 0.0 }
pub Point is vector

pub fn Point.new(x: F64, y: F64) -> Point { Point { x, y } }

// Angles are in degrees, and go clockwise from the right.
pub fn polar(length: F64, degrees: F64) -> Point { Point(length, 0.0).turned(degrees) }

pub fn Point.length(self) -> F64 { (@x * @x + @y * @y).sqrt() }
pub fn Point.degrees(self) -> F64 { @y.atan2(@x).to_degrees() }
pub fn Point.distance_to(self, other: Point) -> F64 { (other - self).length() }

pub fn Point.turned(self, degrees: F64) -> Point {
  (sine, cosine) = (degrees.to_radians().sin(), degrees.to_radians().cos())
  Point(@x * cosine - @y * sine, @x * sine + @y * cosine)
}

// The shorter way round from one angle to another, between -180 and 180.
pub fn turn_between(from: F64, to: F64) -> F64 { (to - from + 180.0).floor_mod(360.0) - 180.0 }

pub fn approach(from: F64, to: F64, most: F64) -> F64 {
  // On anything like the picture's scale, it gets nearer by up to `most` and never overshoots.
  claim if from.abs() <= 1e6 and to.abs() <= 1e6 and 1.0 <= most <= 1e6 {
    (from < result < to or to < result < from or result == to)
      and from - most <= result <= from + most
  }

  to.clamp(from - most, from + most)
}

expect polar(2.0, 90.0).distance_to(Point(0.0, 2.0)) < 1e-9
expect turn_between(170.0, -170.0) == 20.0 and turn_between(10.0, 350.0) == -20.0
