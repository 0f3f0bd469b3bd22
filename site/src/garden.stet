// The flowers as they're being cut: the stroke so far, the piece that's in hand, and the bites.
import ./narrator
import ./rules/bed { Plot }
import ./rules/flower { Flower }
import ./rules/point { Point }
import ./rules/scissors { Pattern, Piece }

// views/flower_bed.css fades a bite over the same time.
const time_to_regrow = 12s

pub data Stroke { flower: Flower, pointer: Int, is_by_finger: Bool, points: List<Point> }
pub data Bite { key id: Int, piece: Frozen<Piece> }

pub var stroke: Stroke? = none
pub var in_hand: Frozen<Piece>? = none
pub var healing: List<Bite> = []
var bites_taken = 0

pub live is_untouched = @bites_taken == 0 and @in_hand is none and @stroke is none

// What would come away if the stroke ended now.
pub live promised: Piece? = if @stroke is some(drawn) { piece_cut_by(drawn) } else { none }

// A second finger doesn't take the scissors from the first. While there's a piece in hand no finger
// has them at all, since it may only mean to scroll.
pub fn begin_stroke(flower: Flower, pointer: Int, is_by_finger: Bool, spot: Point) {
  if is_by_finger and @in_hand is not none { return }
  if @stroke is none or @stroke?.pointer == pointer {
    @stroke = Stroke { flower, pointer, is_by_finger, points: [spot] }
  }
}

// `spot` and `plots` are measured from the heart of the stroke's flower, which this may change.
pub fn extend_stroke(spot: Point, plots: [Plot]) {
  if edit @stroke is some(drawn) {
    if drawn.points[drawn.points.size - 1].distance_to(spot) < 2.0 { return }
    drawn.points.push(spot)
    if bed.meant_by(drawn.points, plots) is some(meant) and meant.flower != drawn.flower {
      drawn.flower = meant.flower
      drawn.points = drawn.points.map(point => point - meant.heart)
    }
  }
}

pub fn cancel_stroke(pointer: Int) {
  if @stroke?.pointer == pointer { @stroke = none }
}

// If this cuts a piece, any that was already in hand goes back on its flower.
pub fn finish_stroke(pointer: Int) {
  if @stroke?.pointer != pointer { return }
  drawn = @stroke.take() else return
  match piece_cut_by(drawn) {
    some(piece) => pick_up(piece)
    none => narrator.announce(
      "Nothing came away. Draw a bigger loop on the flower, or a line right across it."
    )
  }
}

fn piece_cut_by(drawn: Stroke) -> Piece? {
  var missing = @healing.map(bite => bite.piece)
  if @in_hand is some(piece) { missing.push(piece) }
  holes = missing.filter(piece => piece.flower == drawn.flower).map(piece => piece.bite())
  scissors.cut(drawn.flower, holes, drawn.points)
}

// A pattern needs a whole flower, so this one grows back at once.
pub fn snip(flower: Flower, pattern: Pattern) {
  @healing.retain(bite => bite.piece.flower != flower)
  pick_up(scissors.snip(flower, pattern))
}

fn pick_up(piece: Piece) {
  if @stroke?.is_by_finger == true { @stroke = none }
  @in_hand = Frozen.of(piece)
  narrator.hush()
}

pub fn put_back() {
  @stroke = none
  @in_hand = none
}

pub fn give_away() -> Frozen<Piece>? {
  piece = try @in_hand.take()
  @bites_taken += 1
  regrow(Bite { id: @bites_taken, piece })
  piece
}

// Returns false if the hand is full. Otherwise the piece is as it was before it was given away, so
// putting it back leaves no bite.
pub fn take_back(piece: Frozen<Piece>) -> Bool {
  if @in_hand is not none { return false }
  @healing.retain(bite => bite.piece != piece)
  @in_hand = piece
  true
}

action regrow(bite: Bite) {
  overlap if running

  @healing.push(bite)
  await sleep(time_to_regrow)
  @healing.retain(other => other.id != bite.id)
}
