// A piece of flower that an ant is holding up on a grass stalk.
import ./field { cell_size, columns, rows }
import ./point { Point, approach, turn_between }
import ./scissors { Piece }
import ./shape { Shape }

pub const most_tilt = 180
pub const most_lean = 60
pub const least_height = 20
pub const most_height = 250

// Petals stay between the cloud and the ants' feelers.
const ceiling_y = 36.0
pub const eaves_y = F64(rows - 1) * cell_size

// They also stay far enough inside the picture for a drip to run off either end.
const left_x = 2.0 * cell_size
const right_x = F64(columns - 2) * cell_size

// How she has been asked to hold it: turned clockwise, leaning ahead of her, and above the eaves.
pub data Grip { tilt: Int = 0, lean: Int = 0, height: Int = 80 }

// Where its middle is now, and how far it has turned.
pub data Pose { middle: Point, tilt: F64 }

pub fn Pose.to_scene(self, spot: Point) -> Point { spot.turned(@tilt) + @middle }

pub type Petal {
  pub readonly piece: Frozen<Piece>,
  pub readonly grip: Grip,
  pub readonly pose: Pose,
  // Where it would be if the cloud, the feelers and the picture's sides weren't in the way.
  free_pose: Pose,
}
  claim @grip.is_within_reach()

pub spec fn Grip.is_within_reach(self) -> Bool {
  -most_tilt <= @tilt <= most_tilt
    and -most_lean <= @lean <= most_lean
    and least_height <= @height <= most_height
}

// It begins low, so that she's seen to hoist it.
pub fn Petal.new(piece: Piece, grip: Grip, place: Int) -> Petal {
  proved require grip.is_within_reach()

  free_pose = Pose { middle: Point(F64(place), eaves_y), tilt: F64(grip.tilt) }
  Petal { piece: Frozen.of(piece), grip, pose: fitted(piece.shape, free_pose), free_pose }
}

pub fn Petal.hold(edit self, grip: Grip) {
  @grip = Grip {
    tilt: grip.tilt.clamp(-most_tilt, most_tilt),
    lean: grip.lean.clamp(-most_lean, most_lean),
    height: grip.height.clamp(least_height, most_height),
  }
}

pub fn Petal.outline(self) -> Shape { @piece.shape.turned(@pose.tilt).moved(@pose.middle) }

// Moves one tick's worth toward where an ant at `place` would hold it. Going by small steps lets
// the water on it keep up.
pub fn Petal.glide(edit self, place: Int) {
  still_to_turn = turn_between(@free_pose.tilt, F64(@grip.tilt))
  next = Pose {
    middle: Point(
      approach(@free_pose.middle.x, F64(place + @grip.lean), 12.0),
      approach(@free_pose.middle.y, eaves_y - F64(@grip.height), 8.0),
    ),
    tilt: F64(@grip.tilt) - approach(still_to_turn, 0.0, 5.0),
  }

  if next == @free_pose { return }
  @free_pose = next
  @pose = fitted(@piece.shape, next)
}

// Keeps the shape in the open air. Its middle moves by whole cells, as a puddle on it has to.
fn fitted(shape: Shape, pose: Pose) -> Pose {
  bounds = shape.turned(pose.tilt).bounds()
  x = min(max(pose.middle.x, left_x - bounds.left), right_x - bounds.right)
  y = min(max(pose.middle.y, ceiling_y - bounds.top), eaves_y - bounds.bottom)
  Pose { middle: Point(snapped(x), snapped(y)), tilt: pose.tilt }
}

fn snapped(position: F64) -> F64 { (position / cell_size).round() * cell_size }
