// Pip, who is too little to carry anything. She walks at the back, and goes forward wherever it's
// dry.
import ./ant { Ant, foremost, rearmost }
import ./column { Column, sisters }
import ./drip { Drip }
import ./figure { Stance }
import ./ground { Ground }
import ./outfit { Outfit }
import ./point { approach }

const scale = 0.42
const half_width = 26.0
const ticks_to_greet = 45

// From this far in front of a sister, their feelers just meet.
const greeting_distance = 66.0

pub type Activity =
  | waiting
  | trotting
  | greeting(id: Int, ticks: Int)
  | leading
  | fleeing
  | going_back

pub type Smallest {
  pub readonly stance: Stance,
  pub readonly outfit: Outfit = Outfit(),
  pub readonly activity: Activity = :waiting,
  // The ids of those she has touched feelers with on this trip.
  pub readonly greeted: List<Int> = [],
}
  // She isn't washed away either, and never strays far beyond the column's limits.
  claim is_near_the_column(@stance.x) and @stance.is_in_the_picture()

spec fn is_near_the_column(x: F64) -> Bool { F64(rearmost - 80) <= x <= F64(foremost + 80) }

pub fn Smallest.new(column: Column) -> Smallest {
  Smallest { stance: Stance { x: back_of(column), scale } }
}

fn back_of(column: Column) -> F64 { F64(column.places[0]) - 80.0 }
fn front_of(column: Column) -> F64 { column.ants[sisters - 1].stance.x + greeting_distance }

fn is_dry_at(ground: Ground, x: F64) -> Bool {
  ground.is_dry_between(x - half_width, x + half_width)
}

pub fn Smallest.is_sheltered(self, ground: Ground) -> Bool { is_dry_at(ground, @stance.x) }

pub fn Smallest.stand_in(edit self, drips: [Drip]) { @outfit.stand_in(drips, @stance) }
pub fn Smallest.send_back(edit self) { @activity = :going_back }

pub fn Smallest.next_to_greet(self, column: Column) -> read Ant? {
  column.ants.first_where(ant => not @greeted.has(ant.id))
}

pub fn Smallest.tick(edit self, column: Column, ground: Ground) {
  // She never moves faster than she can run.
  claim old @stance.x - 4.0 <= @stance.x <= old @stance.x + 4.0

  // Apart from keeping up with the back of the column, she never steps forward into the wet.
  claim if @stance.x > old @stance.x and @stance.x > back_of(column) {
    is_dry_at(ground, @stance.x)
  }

  // She doesn't lead until she has touched feelers with everyone.
  claim if @activity is :leading {
    every ant in column.ants { @greeted.has(ant.id) }
  }

  if @activity is :going_back or not @is_sheltered(ground) {
    @scamper_back(column)
  } else if @next_to_greet(column) is some(sister) {
    @visit(sister, ground)
  } else if @trot_to(front_of(column), ground) {
    @stance.is_facing_back = false
    @activity = :leading
  }
}

// She'll greet each sister that she passes all over again.
fn Smallest.scamper_back(edit self, column: Column) {
  x = approach(@stance.x, back_of(column), 4.0)
  @stance = Stance { x, is_facing_back: x < @stance.x, scale }
  @greeted.retain(id => column.ants.any(ant => ant.id == id and ant.stance.x < x))
  if x == back_of(column) {
    @activity = :waiting
  } else if @activity is not :going_back {
    @activity = :fleeing
  }
}

fn Smallest.visit(edit self, sister: Ant, ground: Ground) {
  proved require F64(rearmost) <= sister.stance.x <= F64(foremost)

  if not @trot_to(sister.stance.x + greeting_distance * sister.stance.facing(), ground) { return }

  @stance.is_facing_back = not sister.stance.is_facing_back
  ticks = if @activity is :greeting(id, so_far) and id == sister.id { so_far + 1 } else { 0 }
  @activity = :greeting(sister.id, ticks)
  if ticks == ticks_to_greet { @greeted.push(sister.id) }
}

// Takes a step toward `goal` if that's dry. Returns true if she's there already.
fn Smallest.trot_to(edit self, goal: F64, ground: Ground) -> Bool {
  proved require is_near_the_column(goal)

  if @stance.x == goal { return true }

  x = approach(@stance.x, goal, 2.0)
  @stance.is_facing_back = x < @stance.x
  if is_dry_at(ground, x) {
    @stance.x = x
    @activity = :trotting
  } else {
    @activity = :waiting
  }

  false
}
