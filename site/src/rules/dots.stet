// The fine grid of dots on which the scissors work.
import ./point { Point }

pub const dot_spacing = 2.0

pub data Dot { x: Int, y: Int }

pub const sides = [Dot { x: 1, y: 0 }, Dot { x: 0, y: 1 }, Dot { x: -1, y: 0 }, Dot { x: 0, y: -1 }]

pub fn Dot.plus(self, side: Dot) -> Dot { Dot { x: @x + side.x, y: @y + side.y } }
pub fn Dot.point(self) -> Point { Point(F64(@x) * dot_spacing, F64(@y) * dot_spacing) }

pub spec fn Dot.is_beside(self, other: Dot) -> Bool {
  (@x == other.x and (@y == other.y + 1 or @y == other.y - 1))
    or (@y == other.y and (@x == other.x + 1 or @x == other.x - 1))
}

// Some of the dots in a rectangle. A Set<Dot> is too slow to fill at each move of the pointer.
pub type Marks { first: Dot, last: Dot, width: Int, is_marked: List<Bool> }
  claim @width == @last.x - @first.x + 1 and @is_marked.size == @width * (@last.y - @first.y + 1)

// There's room for the dots from the top left one to the bottom right one.
pub fn Marks.new(first: Dot, last: Dot) -> Marks {
  claim every dot: Dot { not result.has(dot) }
  claim every dot: Dot {
    result.has_room_for(dot) == (first.x <= dot.x <= last.x and first.y <= dot.y <= last.y)
  }

  (width, height) = (last.x - first.x + 1, last.y - first.y + 1)
  Marks { first, last, width, is_marked: List.filled(width * height, false) }
}

// There's room for the same dots, and none is marked.
pub fn Marks.cleared(self) -> Marks {
  claim every dot: Dot { not result.has(dot) }

  Marks { ..self, is_marked: List.filled(@is_marked.size, false) }
}

pub fn Marks.has_room_for(self, dot: Dot) -> Bool {
  @first.x <= dot.x <= @last.x and @first.y <= dot.y <= @last.y
}

// Each dot that there's room for has a number of its own.
fn Marks.number_of(self, dot: Dot) -> Int { (dot.y - @first.y) * @width + (dot.x - @first.x) }

pub fn Marks.has(self, dot: Dot) -> Bool { @has_room_for(dot) and @is_marked[@number_of(dot)] }

pub fn Marks.add(edit self, dot: Dot) {
  require @has_room_for(dot)

  claim every other: Dot { @has(other) == (other == dot or (old self).has(other)) }
  claim every other: Dot { @has_room_for(other) == (old self).has_room_for(other) }

  @is_marked[@number_of(dot)] = true
}
