// The parts of an ant that can be dyed, and where they are.
import ./field { Cell, cell_size, columns, ground_row, rows }
import ./point { Point }

pub const ground_y = F64(ground_row) * cell_size

// A garment has several patches, which are its stripes or spots. A colored drip adds `dose` to one,
// and a clear drip takes 1 from each. Wide garments catch more rain, so their dose is larger.
pub table Garment | patches: Int | dose: Int | x: F64 | y: F64 | half_width: F64
    | half_height: F64 {
  feelers   | 3 | 20 | 36.0  | -121.0 | 24.0 | 13.0
  cap       | 5 | 20 | 17.0  | -90.0  | 21.0 | 18.0
  vest      | 2 | 12 | 3.0   | -58.0  | 12.0 | 16.0
  skirt     | 4 | 25 | -34.0 | -52.0  | 27.0 | 19.0
  stockings | 4 | 40 | -3.0  | -16.0  | 46.0 | 16.0
}

// Where an ant stands on the path. A garment's place is measured from her feet, as she faces right.
pub data Stance { x: F64, is_facing_back: Bool = false, scale: F64 = 1.0 }

// All of her shows, from her skirt to her feelers.
pub spec fn Stance.is_in_the_picture(self) -> Bool {
  0.0 < @scale <= 1.0 and 64.0 <= @x <= F64(columns) * cell_size - 64.0
}

pub fn Stance.facing(self) -> F64 {
  if @is_facing_back { -1.0 } else { 1.0 }
}

pub fn Stance.to_scene(self, spot: Point) -> Point {
  Point(@x + spot.x * @scale * @facing(), ground_y + spot.y * @scale)
}

pub fn Stance.from_scene(self, spot: Point) -> Point {
  Point((spot.x - @x) * @facing(), spot.y - ground_y) / @scale
}

pub fn Stance.garment_at(self, spot: Point) -> Garment? {
  local = @from_scene(spot)
  Garment.all.first_where(garment => {
    across = (local.x - garment.x) / garment.half_width
    down = (local.y - garment.y) / garment.half_height
    across * across + down * down <= 1.0
  })
}

test "garments turn and shrink with their ant" {
  head = Point(117.0, ground_y - 90.0)
  expect Stance { x: 100.0 }.garment_at(head) == :cap
  expect Stance { x: 100.0, is_facing_back: true }.garment_at(head) is none
  expect Stance { x: 134.0, is_facing_back: true }.garment_at(head) == :cap
  expect Stance { x: 100.0, scale: 0.5 }.garment_at(head) is none
  expect Stance { x: 100.0, scale: 0.5 }.garment_at(Point(83.0, ground_y - 26.0)) == :skirt
}

test "no garment reaches up into the grid, where drips aren't looked for" {
  wearer = Stance { x: each(100.0, 101.0, 102.0, 103.0) }
  for row in 0..rows {
    for column in 0..columns {
      expect wearer.garment_at(Cell { column, row }.middle()) is none
    }
  }
}
