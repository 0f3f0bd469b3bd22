import random
import ./album { Album }
import ./column { sisters }
import ./drip { Drip }
import ./field { Field, Surface, cell_size, rows }
import ./figure { Garment, Stance, ground_y }
import ./flower { Flower }
import ./outfit { Outfit, Stain }
import ./parade { Parade, ticks_per_second }
import ./point { Point }
import ./scissors { Piece, cut, snip }
import ./shape { Shape }
import ./wish { Wish, flowers_for, wish_of }

pub fn rectangle(left: F64, top: F64, right: F64, bottom: F64) -> List<Point> {
  [Point(left, top), Point(right, top), Point(right, bottom), Point(left, bottom)]
}

// A thin, straight strip from one point to another.
pub fn plank(from_x: F64, from_y: F64, to_x: F64, to_y: F64) -> List<Point> {
  [Point(from_x, from_y), Point(to_x, to_y), Point(to_x, to_y + 0.5), Point(from_x, from_y + 0.5)]
}

// A square cup whose hollow is columns 26 to 30 of rows 25 to 27, so it holds 15 drips. Its right
// wall is the lower one.
pub fn cup() -> List<Point> {
  corners = [
    (101, 81), (103, 81), (103, 113), (125, 113), (125, 101), (127, 101), (127, 115), (101, 115),
  ]
  corners.map(((x, y)) => Point(F64(x), F64(y)))
}

// Each petal's bearer is its position in the list.
pub fn field_with(petals: [(Flower, List<Point>)]) -> Field {
  var built = Field()
  for bearer, petal in petals {
    built.add_petal(Shape { rings: [petal.1] }, Surface { bearer, flower: petal.0 })
  }

  built
}

// A drip that has crossed these flowers in order, and has fallen on as far as the row `down_to`.
// Unless that's given, it's just below the grid, where it can splash an ant.
pub fn drip_across(flowers: [Flower], id: Int = 0, column: Int = 5, down_to: Int = rows) -> Drip {
  var drop = Drip(id, column)
  for flower in flowers {
    top = F64(drop.cell.row + 1) * cell_size
    x = drop.cell.middle().x
    roof = field_with([(flower, rectangle(x - 1.0, top + 1.0, x + 1.0, top + 3.0))])
    while not drop.crossed.has(flower) or drop.ticks_still > 0 { drop.flow(roof, false) }
  }

  open_air = Field()
  while drop.cell.row < down_to { drop.flow(open_air, false) }
  drop
}

// Where to stand, so that the drip is in the middle of this garment. She's scaled to reach it.
pub fn stance_for(garment: Garment, drop: Drip) -> Stance {
  spot = drop.cell.middle()
  scale = (spot.y - ground_y) / garment.y
  Stance { x: spot.x - garment.x * scale, scale }
}

// Lets `count` drips like this one land on the garment, one after another.
pub fn splash_on(edit outfit: Outfit, garment: Garment, drop: Drip, count: Int) {
  wearer = stance_for(garment, drop)
  for _ in 0..count {
    outfit.stand_in([drop], wearer)
    outfit.stand_in([], wearer)
  }
}

pub fn dressed_for(wish: Wish) -> Outfit {
  var outfit = Outfit()
  splash_on(edit outfit, wish.garment, drip_across(flowers_for(wish.hue)), 3 * wish.garment.patches)
  outfit
}

// An album with the first `count` wishes granted, and each full page sealed.
pub fn with_granted(count: Int) -> Album {
  var album = Album()
  for at in 0..count {
    _ = album.behold(at % sisters, dressed_for(wish_of(at / sisters, at % sisters)), 0)
    if album.has_granted_all() { album.seal() }
  }

  album
}

pub fn newest(outfit: Outfit, garment: Garment) -> Stain? {
  outfit.stains.last_where(stain => stain.garment == garment)
}

// A piece of this shape, whether or not a flower is large enough to give it.
pub fn piece_of(flower: Flower, ring: [Point]) -> Piece {
  Piece { flower, shape: Shape { rings: [ring] }, source: Point {} }
}

pub fn strip_of(flower: Flower) -> Piece { piece_of(flower, rectangle(-99.0, -5.0, 99.0, 5.0)) }

pub fn whole(flower: Flower) -> Piece {
  cut(flower, [], rectangle(-120.0, -120.0, 120.0, 120.0)) else panic("it wasn't cut")
}

pub fn run_for(edit march: Parade, seconds: Int) {
  for _ in 0..seconds * ticks_per_second { march.tick() }
}

// Returns false if it isn't done within half a minute.
pub fn run_until(edit march: Parade, is_done: fn(Parade) -> Bool) -> Bool {
  for _ in 0..30 * ticks_per_second {
    if is_done(march) { return true }
    march.tick()
  }

  false
}

// In a pause, the ants go where they're put and the rain hangs still.
pub fn settle(edit march: Parade) {
  for _ in 0..50 { march.tick_in_a_pause() }
}

pub fn roof_with_bowls(edit march: Parade) {
  for id in 0..sisters { march.column.hand(id, snip(:poppy, :bowl)) }
}

// Dot has held a cornflower bowl through a long downpour, and Clover is helping her.
pub fn with_a_full_bowl() -> Parade {
  var march = Parade(1)
  march.weather = :downpour
  march.column.hand(2, snip(:cornflower, :bowl))
  run_for(edit march, 40)
  march
}

pub fn puddle_of(march: Parade, id: Int) -> List<Int> {
  march.water.drips.filter(drip => march.water.bearer_of(drip) == id).map(drip => drip.id)
}

// A slow model: a line surrounds just what's inside the loops from each crossing back to itself.
pub fn loops_of(drawn: [Point]) -> List<Shape> {
  var found = List<Shape>()
  for late in 2..drawn.size - 1 {
    for early in 0..late - 1 {
      (one, other) = (drawn[early + 1] - drawn[early], drawn[late + 1] - drawn[late])
      apart = drawn[late] - drawn[early]
      along_one = cross(apart, other) / cross(one, other)
      along_other = cross(apart, one) / cross(one, other)
      if 0.0 < along_one < 1.0 and 0.0 < along_other < 1.0 {
        found.push(Shape { rings: [drawn[early + 1..=late] + [drawn[early] + one * along_one]] })
      }
    }
  }

  found
}

// A slow model: whether the line through these spots crosses any edge of the shape.
pub fn crosses(shape: Shape, spots: [Point]) -> Bool {
  for at in 1..spots.size {
    for ring in shape.rings {
      for index, corner in ring {
        (step, edge) = (spots[at] - spots[at - 1], ring[(index + 1) % ring.size] - corner)
        apart = corner - spots[at - 1]
        along_step = cross(apart, edge) / cross(step, edge)
        along_edge = cross(apart, step) / cross(step, edge)
        if 0.0 < along_step < 1.0 and 1e-9 < along_edge < 1.0 - 1e-9 { return true }
      }
    }
  }

  false
}

pub fn cross(one: Point, other: Point) -> F64 { one.x * other.y - one.y * other.x }

pub fn anywhere(edit dice: random.Rng) -> Point {
  Point(dice.float() - 0.5, dice.float() - 0.5) * 260.0
}
