// Choosing an ant, handing her a piece, dragging things about in the picture, and undoing it.
import browser
import page
import extra/sortable/dragging
import ./garden
import ./narrator
import ./play
import ./rules/ant { Ant }
import ./rules/field { cell_size, columns }
import ./rules/flower
import ./rules/history { Deed, Setting }
import ./rules/petal { Grip }
import ./rules/point { Point, turn_between }

// What can be dragged. The last three are the chosen ant's.
pub type Handle = piece | ant | petal | knob

// Who the controls are for.
pub type Choice = sister(id: Int) | pip

pub var chosen = Choice.sister(2)

// Where a drag began, and how the chosen ant was then. She isn't at her place while she's helping.
data Press { spot: Point, ant: Ant, place: Int }

var press: Press? = none
pub var dragged: Handle? = none

pub live drag = dragging.drag<Handle>(
  on.lift: @dragged = value,
  on.follow: follow(),
  on.drop: let_go(),
  on.cancel: end_drag(),
)

// If there's a piece in hand, she's given it.
pub fn choose(id: Int) {
  @chosen = :sister(id)
  piece = garden.give_away() else return
  play.hand(id, piece)
  narrator.announce(
    "{play.sister(id).name()} hoists it. Drag it into place, and pull its knob to tilt it."
  )
}

// The area that takes a sister's clicks is wider than she is, and may cover part of her neighbor.
pub fn click_on(id: Int, event: PointerEvent) {
  if garden.in_hand is not none and ant_at(event.client_x, event.client_y) is some(:sister(seen)) {
    choose(seen)
  } else {
    choose(id)
  }
}

pub fn choose_pip() {
  @chosen = :pip
  if garden.in_hand is not none {
    narrator.announce("Pip is too little to carry that. Try one of her sisters.")
  }
}

pub fn grab_piece(event: PointerEvent) { @drag.begin(:piece, event.handle, on_handle: true) }

// While there's a piece in hand, a press on an ant is left to become the click that hands it over.
pub fn grab_from(id: Int, handle: Handle, event: PointerEvent) {
  if handle == :ant and garden.in_hand is not none { return }
  if not @drag.begin(handle, event.handle, on_handle: true) { return }
  @chosen = :sister(id)
  spot = in_scene(event.client_x, event.client_y)
  @press = Press { spot, ant: play.sister(id), place: play.place_of(id) }
}

// These two are for the panel, which may be used on a sister who's out of sight.
pub fn slide(id: Int, setting: Setting, grip: Grip) {
  play.slide(id, setting, grip)
  bring_into_view(id)
}

pub fn step(id: Int, is_forward: Bool) {
  play.step(id, is_forward)
  bring_into_view(id)
}

pub fn undo() {
  if is_busy() { return }
  undone = play.undo() else return
  @chosen = :sister(undone.id)
  fate = match undone.deed {
    :hand_over(piece) => if garden.take_back(piece) {
      " It’s back in your hand."
    } else {
      " It’s lost, since you’re holding another."
    }
    else => ""
  }

  narrator.announce("Undid {described(undone.deed, play.sister(undone.id).name())}.{fate}")
  bring_into_view(undone.id)
}

// Only the browser knows whether a slider is being dragged.
fn is_busy() -> Bool {
  @drag.is_pressed
    or garden.stroke is not none
    or not Window.find("dialog[open], .sliders :active", "").is_empty()
}

fn described(deed: Deed, name: Str) -> Text {
  match deed {
    :hand_over(piece) => "handing {name} a piece of {piece.flower.name}"
    :put_down => "putting down {name}’s petal"
    :step(is_forward) => "{name}’s step {if is_forward { "forward" } else { "back" }}"
    :slide(setting) => "the change to {name}’s {setting.label}"
    :drag(:ant) => "dragging {name}"
    :drag(:petal) => "dragging {name}’s petal"
    :drag(:knob) => "tilting {name}’s petal"
  }
}

// A narrow window only shows part of the picture. This scrolls it just enough to show her petal.
fn bring_into_view(id: Int) {
  frame = page.rect(".window") else panic("the picture is always drawn")
  scene = page.rect(".scene") else panic("the picture is always drawn")
  scale = scene.width / (F64(columns) * cell_size)
  middle = F64(play.place_of(id) + (play.sister(id).petal?.grip.lean else 0)) * scale
  reach = (flower.radius + 32.0) * scale
  scrolled = frame.x - scene.x
  wanted = min(max(scrolled, middle + reach - frame.width), middle - reach)
  if wanted != scrolled { Window.scroll("window", wanted.round().to_int_clamped(), 0) }
}

fn follow() {
  Press { spot: start, ant: held, place } = @press else return
  spot = in_scene(@drag.pointer.x, @drag.pointer.y)
  match (@dragged, held.petal) {
    (some(:ant), _) => play.move(held.id, place + (spot.x - start.x).round().to_int_clamped())
    (some(:petal), some(petal)) => play.carry_to(held.id, petal.pose.middle + spot - start)
    (some(:knob), some(petal)) => {
      turn = (spot - petal.pose.middle).degrees() - (start - petal.pose.middle).degrees()
      tilt = turn_between(0.0, petal.pose.tilt + turn).round().to_int_clamped()
      play.turn(held.id, Grip { ..petal.grip, tilt })
    }
    else => return
  }
}

fn end_drag() {
  @dragged = none
  play.end_drag()
}

// A piece goes to the sister that it's dropped on. From anywhere else in the picture it goes to the
// nearest, unless it's dropped on Pip or her glow.
fn let_go() {
  was_a_piece = @dragged == :piece
  end_drag()
  if not was_a_piece or not is_over(".window") { return }
  match ant_at(@drag.pointer.x, @drag.pointer.y) {
    some(:sister(id)) => return choose(id)
    some(:pip) => return choose_pip()
    none => if is_over(".pip .glow") { return choose_pip() }
  }

  spot = in_scene(@drag.pointer.x, @drag.pointer.y)
  nearest = play.march.column.ants.min_by(ant => (ant.stance.x - spot.x).abs())?.id else return
  choose(nearest)
}

// The ant who's drawn on top at this point of the window. Only the browser knows where a bow, a
// dance or a stride has put each part of her.
fn ant_at(client_x: F64, client_y: F64) -> Choice? {
  for element in document.elements_from_point(client_x, client_y) {
    if element.closest(".pip .body") is not none { return :pip }
    if element.closest("[data-body-of]")?.get_attribute("data-body-of")?.to_int() is some(id) {
      return :sister(id)
    }
  }

  none
}

fn is_over(selector: Literal) -> Bool {
  frame = page.rect(selector) else panic("the picture and Pip are always drawn")
  (x, y) = (@drag.pointer.x, @drag.pointer.y)
  0.0 <= x - frame.x <= frame.width and 0.0 <= y - frame.y <= frame.height
}

fn in_scene(client_x: F64, client_y: F64) -> Point {
  scene = page.rect(".scene") else panic("the picture is always drawn")
  Point(client_x - scene.x, client_y - scene.y) * (F64(columns) * cell_size / scene.width)
}
