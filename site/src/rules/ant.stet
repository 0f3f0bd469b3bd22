// One of the six sisters who carry petals.
import ./effort { Effort }
import ./figure { Stance }
import ./outfit { Outfit }
import ./petal { Grip, Petal }
import ./point { approach }
import ./scissors { Piece }

pub const names: List<Text> = ["Fern", "Edie", "Dot", "Clover", "Bea", "Ada"]
const arms_length = 88.0

// The limits of a sister's place, and how far it has to be from the next.
pub const rearmost = 184
pub const foremost = 1040
pub const elbow_room = 104

pub data Ant {
  key id: Int,
  stance: Stance,
  petal: Petal? = none,
  // This tells her petal from an earlier one that was cut just the same.
  pieces_handed: Int = 0,
  outfit: Outfit = Outfit(),
  effort: Effort = :easy,
  is_helping: Bool = false,
  // She's on her way back after an Undo, so she doesn't slow down even to help.
  is_hurrying: Bool = false,
}

pub fn Ant.name(self) -> Text { names[@id] }

pub fn Ant.is_holding_up(self, sister: Ant) -> Bool {
  @is_helping and (@stance.x - sister.stance.x).abs() <= arms_length + 1.0
}

pub fn Ant.held(self) -> (Frozen<Piece>, Grip)? { @petal.map(petal => (petal.piece, petal.grip)) }

pub fn Ant.empty_handed(self) -> Ant { Ant { ..self, petal: none, effort: :easy } }

// The last weighing may be of a piece that she has since put down.
pub fn Ant.load_in(self, loads: [Int]) -> Int {
  if @petal is none { 0 } else { loads[@id] }
}

// A piece that she still has glides back with its puddle. Any other is hoisted afresh.
pub fn Ant.sent_back(self, place: Int, held: (Frozen<Piece>, Grip)?) -> Ant {
  proved require if held is some((_, grip)) { grip.is_within_reach() }

  var ant = Ant { ..self, is_hurrying: true }
  if held is not some((piece, grip)) { return ant.empty_handed() }
  if edit ant.petal is some(petal) and petal.piece == piece {
    petal.hold(grip)
  } else {
    ant.petal = Petal(piece.value, grip, place)
    ant.pieces_handed += 1
  }

  ant
}

// Lets one tick pass. She keeps to her place unless her partner needs her, and either way her petal
// stays where it was put, since its stalk bends.
pub fn Ant.march(edit self, place: Int, partner_place: Int, partner_effort: Effort) {
  proved require rearmost <= place <= foremost and rearmost <= partner_place <= foremost
  proved require (place - partner_place).abs() >= elbow_room
  proved require F64(rearmost) <= @stance.x <= F64(foremost)

  claim F64(rearmost) <= @stance.x <= F64(foremost)
  claim old @stance.x - 12.0 <= @stance.x <= old @stance.x + 12.0

  if edit @petal is some(petal) { petal.glide(place) }
  @is_helping = partner_effort.calls_for_help()
  @stance.is_facing_back = @is_helping and partner_place < place
  goal = if @is_helping {
    // Two who need each other meet halfway.
    gap = F64(partner_place - place) - arms_length * @stance.facing()
    F64(place) + gap * if @effort.calls_for_help() { 0.5 } else { 1.0 }
  } else {
    F64(place)
  }

  @stance.x = approach(@stance.x, goal, if @is_helping and not @is_hurrying { 2.0 } else { 12.0 })
  if @stance.x == goal { @is_hurrying = false }
}
