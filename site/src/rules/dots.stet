// The fine grid of dots on which the scissors work.
import ./point { Point }

pub const dot_spacing = 2.0

pub data Dot { x: Int, y: Int }

pub const sides = [Dot { x: 1, y: 0 }, Dot { x: 0, y: 1 }, Dot { x: -1, y: 0 }, Dot { x: 0, y: -1 }]

pub fn Dot.plus(self, side: Dot) -> Dot { Dot { x: @x + side.x, y: @y + side.y } }
pub fn Dot.point(self) -> Point { Point(F64(@x) * dot_spacing, F64(@y) * dot_spacing) }

// Some of the dots in a rectangle. A Set<Dot> is too slow to fill at each move of the pointer.
pub type Marks { first: Dot, width: Int, height: Int, is_marked: List<Bool> }

// There's room for the dots from the top left one to the bottom right one.
pub fn Marks.new(first: Dot, last: Dot) -> Marks {
  (width, height) = (last.x - first.x + 1, last.y - first.y + 1)
  Marks { first, width, height, is_marked: List.filled(width * height, false) }
}

pub fn Marks.has_room_for(self, dot: Dot) -> Bool {
  0 <= dot.x - @first.x < @width and 0 <= dot.y - @first.y < @height
}

// Each dot that there's room for has a number of its own.
pub fn Marks.number_of(self, dot: Dot) -> Int { (dot.y - @first.y) * @width + dot.x - @first.x }

pub fn Marks.has(self, dot: Dot) -> Bool { @has_room_for(dot) and @is_marked[@number_of(dot)] }

pub fn Marks.add(edit self, dot: Dot) {
  require @has_room_for(dot)

  @is_marked[@number_of(dot)] = true
}
