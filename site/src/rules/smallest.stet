// Pip, who is too little to carry anything. She walks at the back, and goes forward wherever it's
// dry.
import ./ant { Ant, foremost, rearmost }
import ./column { Column, sisters }
import ./drip { Drip }
import ./figure { Stance }
import ./ground { Ground }
import ./outfit { Outfit }
import ./point { approach }

const scale = 0.42
const half_width = 26.0
const ticks_to_greet = 45

// From this far in front of a sister, their feelers just meet.
const greeting_distance = 66.0

pub type Activity =
  | waiting
  | trotting
  | greeting(id: Int, ticks: Int)
  | leading
  | fleeing
  | going_back

pub type Smallest {
  pub readonly stance: Stance,
  pub readonly outfit: Outfit = Outfit(),
  pub readonly activity: Activity = :waiting,
  // The ids of those she has touched feelers with on this trip.
  pub readonly greeted: List<Int> = [],
}
  // She isn't washed away either, and never strays far beyond the column's limits.
  claim is_near_the_column(@stance.x) and @stance.is_in_the_picture()
  // She counts no sister twice.
  claim every later, id in @greeted {
    0 <= id < sisters and every earlier in 0..later { @greeted[earlier] != id }
  }

spec fn is_near_the_column(x: F64) -> Bool { F64(rearmost - 80) <= x <= F64(foremost + 80) }

pub fn Smallest.new(column: Column) -> Smallest {
  claim result.greeted.is_empty() and result.activity is :waiting

  Smallest { stance: Stance { x: back_of(column), scale } }
}

fn back_of(column: Column) -> F64 { F64(column.places[0]) - 80.0 }
fn front_of(column: Column) -> F64 { column.ants[sisters - 1].stance.x + greeting_distance }

fn is_dry_at(ground: Ground, x: F64) -> Bool {
  ground.is_dry_between(x - half_width, x + half_width)
}

pub fn Smallest.is_sheltered(self, ground: Ground) -> Bool { is_dry_at(ground, @stance.x) }

// The wet ground that she's waiting for, on her or within her next step. Open sky isn't a leak.
pub fn Smallest.leaks(self, ground: Ground) -> List<(F64, F64)> {
  if @activity is not :waiting { return [] }

  next = @stance.x + 2.0 * @stance.facing()
  (left, right) = (min(@stance.x, next) - half_width, max(@stance.x, next) + half_width)
  ground.wet_stretches(left - half_width, right + half_width)
    .filter(((from, to)) => { from <= right and to > left and (from > left or to <= right) })
}

pub fn Smallest.stand_in(edit self, drips: [Drip]) { @outfit.stand_in(drips, @stance) }

pub fn Smallest.send_back(edit self) {
  claim identical(self, Smallest { ..old self, activity: :going_back })

  @activity = :going_back
}

// She goes to the back, and no greeting so far counts.
pub fn Smallest.start_afresh(edit self) {
  claim identical(self, Smallest { ..old self, activity: :going_back, greeted: [] })

  @activity = :going_back
  @greeted = []
}

pub fn Smallest.next_to_greet(self, column: Column) -> read Ant? {
  column.ants.first_where(ant => not @greeted.has(ant.id))
}

pub fn Smallest.tick(edit self, column: Column, ground: Ground) {
  // She never moves faster than she can run.
  claim old @stance.x - 4.0 <= @stance.x <= old @stance.x + 4.0

  claim has_kept_dry(old self, self, column, ground)
  claim has_greeted_truly(old self, self, column)

  // She doesn't dawdle. She only waits at the back or a step from the wet, and only flees the wet.
  claim match @activity {
    :waiting => @stance.x == back_of(column) or is_a_step_from_the_wet(ground, @stance.x)
    :trotting => @stance.x != old @stance.x
    :fleeing => not (old self).is_sheltered(ground)
    :going_back => old @activity is :going_back
    :greeting(_, _) | :leading => true
  }

  if @activity is :going_back or not @is_sheltered(ground) {
    @scamper_back(column)
  } else if @next_to_greet(column) is some(sister) {
    @visit(sister, ground)
  } else if @trot_to(front_of(column), ground) {
    @stance.is_facing_back = false
    @activity = :leading
  }
}

spec fn is_a_step_from_the_wet(ground: Ground, x: F64) -> Bool {
  any next: F64 { x - 2.0 <= next <= x + 2.0 and not is_dry_at(ground, next) }
}

// Apart from keeping up with the back of the column, she never steps forward into the wet.
pub spec fn has_kept_dry(was: Smallest, now: Smallest, column: Column, ground: Ground) -> Bool {
  if now.stance.x > was.stance.x and now.stance.x > back_of(column) {
    is_dry_at(ground, now.stance.x)
  }
}

// She only greets a sister, or begins to count her as greeted, while their feelers touch. And she
// only leads from the front, having greeted everyone.
pub spec fn has_greeted_truly(was: Smallest, now: Smallest, column: Column) -> Bool {
  (every id in now.greeted { was.greeted.has(id) or now.is_touching(id, column) })
    and (if now.activity is :greeting(id, _) { now.is_touching(id, column) })
    and (if now.activity is :leading {
      now.stance.x > column.ants[sisters - 1].stance.x
        and every ant in column.ants { now.greeted.has(ant.id) }
    })
}

spec fn Smallest.is_touching(self, id: Int, column: Column) -> Bool {
  any sister in column.ants { sister.id == id and is_face_to_face(@stance, sister.stance) }
}

// A sister's feelers reach 60 ahead of her.
spec fn is_face_to_face(pip: Stance, sister: Stance) -> Bool {
  ahead = if sister.is_facing_back { sister.x - pip.x } else { pip.x - sister.x }
  60.0 <= ahead <= 70.0 and pip.is_facing_back != sister.is_facing_back
}

// She'll greet each sister that she passes all over again.
fn Smallest.scamper_back(edit self, column: Column) {
  x = approach(@stance.x, back_of(column), 4.0)
  @stance = Stance { x, is_facing_back: x < @stance.x, scale }
  @greeted.retain(id => column.ants.any(ant => ant.id == id and ant.stance.x < x))
  if x == back_of(column) {
    @activity = :waiting
  } else if @activity is not :going_back {
    @activity = :fleeing
  }
}

fn Smallest.visit(edit self, sister: Ant, ground: Ground) {
  proved require F64(rearmost) <= sister.stance.x <= F64(foremost)
  proved require 0 <= sister.id < sisters and not @greeted.has(sister.id)

  claim if @activity is :greeting(id, _) {
    id == sister.id and is_face_to_face(@stance, sister.stance)
  } else {
    @activity is :trotting | :waiting and @greeted == old @greeted
  }

  if not @trot_to(sister.stance.x + greeting_distance * sister.stance.facing(), ground) { return }

  @stance.is_facing_back = not sister.stance.is_facing_back
  ticks = if @activity is :greeting(id, so_far) and id == sister.id { so_far + 1 } else { 0 }
  @activity = :greeting(sister.id, ticks)
  if ticks == ticks_to_greet { @greeted.push(sister.id) }
}

// Takes a step toward `goal` if that's dry. Returns true if she's there already.
fn Smallest.trot_to(edit self, goal: F64, ground: Ground) -> Bool {
  proved require is_near_the_column(goal)

  if @stance.x == goal { return true }

  x = approach(@stance.x, goal, 2.0)
  @stance.is_facing_back = x < @stance.x
  if is_dry_at(ground, x) {
    @stance.x = x
    @activity = :trotting
  } else {
    @activity = :waiting
  }

  false
}
