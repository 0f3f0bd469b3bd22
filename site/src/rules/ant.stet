// One of the six sisters who carry petals.
import ./effort { Effort }
import ./figure { Stance }
import ./outfit { Outfit }
import ./petal { Grip, Petal }
import ./point { approach }
import ./scissors { Piece }

pub const names: List<Text> = ["Fern", "Edie", "Dot", "Clover", "Bea", "Ada"]
const arms_length = 88.0

// The limits of a sister's place, and how far it has to be from the next.
pub const rearmost = 184
pub const foremost = 1040
pub const elbow_room = 104

// How many drips her petal held, and how many times she had hoisted a piece by then.
pub data Weighing { drips: Int = 0, hoists: Int = 0 }

pub data Ant {
  key id: Int,
  stance: Stance,
  petal: Petal? = none,
  // How many times she has hoisted a piece, whether it was handed to her or Undo brought it back.
  // This tells her petal from an earlier one that was cut just the same.
  hoists: Int = 0,
  last_weighing: Weighing = Weighing {},
  outfit: Outfit = Outfit(),
  effort: Effort = :easy,
  is_helping: Bool = false,
  // She's on her way back after an Undo, so she doesn't slow down even to help.
  is_hurrying: Bool = false,
}

pub fn Ant.name(self) -> Text { names[@id] }

pub fn Ant.is_holding_up(self, sister: Ant) -> Bool {
  @is_helping and (@stance.x - sister.stance.x).abs() <= arms_length + 1.0
}

pub fn Ant.held(self) -> (Frozen<Piece>, Grip)? { @petal.map(petal => (petal.piece, petal.grip)) }

pub fn Ant.hoist(edit self, piece: Piece, grip: Grip, place: Int) {
  proved require grip.is_within_reach()

  @petal = Petal(piece, grip, place)
  @hoists += 1
}

// A piece that she still has glides back with its puddle. Any other is hoisted afresh.
pub fn Ant.sent_back(self, place: Int, held: (Frozen<Piece>, Grip)?) -> Ant {
  proved require if held is some((_, grip)) { grip.is_within_reach() }

  var ant = Ant { ..self, is_hurrying: true }
  match held {
    some((piece, grip)) => if edit ant.petal is some(petal) and petal.piece == piece {
      petal.hold(grip)
    } else {
      ant.hoist(piece.value, grip, place)
    }
    none => ant.put_down()
  }

  ant
}

// Lets one tick pass. She keeps to her place unless her partner needs her, and either way her petal
// stays where it was put, since its stalk bends.
pub fn Ant.march(edit self, place: Int, partner_place: Int, partner_effort: Effort) {
  proved require rearmost <= place <= foremost and rearmost <= partner_place <= foremost
  proved require (place - partner_place).abs() >= elbow_room
  proved require F64(rearmost) <= @stance.x <= F64(foremost)

  claim F64(rearmost) <= @stance.x <= F64(foremost)
  claim old @stance.x - 12.0 <= @stance.x <= old @stance.x + 12.0

  if edit @petal is some(petal) { petal.glide(place) }
  @is_helping = partner_effort.calls_for_help()
  @stance.is_facing_back = @is_helping and partner_place < place
  goal = if @is_helping {
    // Two who need each other meet halfway.
    gap = F64(partner_place - place) - arms_length * @stance.facing()
    F64(place) + gap * if @effort.calls_for_help() { 0.5 } else { 1.0 }
  } else {
    F64(place)
  }

  @stance.x = approach(@stance.x, goal, if @is_helping and not @is_hurrying { 2.0 } else { 12.0 })
  if @stance.x == goal { @is_hurrying = false }
}

// The rest of this file is about her load, which goes with its piece. Puddles are only weighed now
// and then, so her piece may have changed since the last weighing:
// - With empty hands she bears nothing, and is at ease at once.
// - In the rain she bears the old load until the next weighing, since a new bowl may catch it.
// - In a pause nobody is weighed, so a new piece counts as empty until the rain goes on.

pub fn Ant.weigh(edit self, drips: Int) { @last_weighing = Weighing { drips, hoists: @hoists } }

pub fn Ant.has_a_new_piece(self) -> Bool { @hoists != @last_weighing.hoists }

pub fn Ant.load(self) -> Int {
  if @petal is none { 0 } else { @last_weighing.drips }
}

pub fn Ant.put_down(edit self) {
  @petal = none
  @effort = :easy
}

pub fn Ant.bear_in_the_rain(edit self, has_help: Bool) {
  @effort = @effort.after_tick(@load(), has_help)
}

pub fn Ant.bear_in_a_pause(edit self) {
  if not @has_a_new_piece() { return }
  @last_weighing.drips = 0
  @effort = :easy
}
