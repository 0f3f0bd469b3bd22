// The march and the story that are on the page, and each way of changing them.
import ./celebrating
import ./following
import ./garden
import ./narrator
import ./rules/album { Album }
import ./rules/ant { Ant }
import ./rules/history { Change, Deed, History, Setting }
import ./rules/opening
import ./rules/outfit { Outfit }
import ./rules/parade { Parade, Weather }
import ./rules/petal { Grip }
import ./rules/point { Point }
import ./rules/scissors { Piece }
import ./rules/story { News, Story }

pub var march = opening.parade(Random.below(1_000_000))
pub var story = Story()
var history = History()

pub fn sister(id: Int) -> Ant { @march.column.ants[@march.column.rank_of(id)] }
pub fn place_of(id: Int) -> Int { @march.column.places[@march.column.rank_of(id)] }

pub live has_changes = not @history.is_empty()

// Every change to the column is made through this, so that it can be undone.
fn change(id: Int, deed: Deed, make: fn()) {
  before = @march.column.layout()
  make()
  @history.note(Change { id, deed, before }, @march.column.layout())
}

pub fn hand(id: Int, piece: Frozen<Piece>) {
  change(id, :hand_over(piece), () => @march.column.hand(id, piece.value))
}

pub fn slide(id: Int, setting: Setting, grip: Grip) {
  change(id, :slide(setting), () => @march.column.hold(id, grip))
}

pub fn step(id: Int, is_forward: Bool) {
  change(id, :step(is_forward), () => @march.column.step(id, is_forward))
}

pub fn put_down(id: Int) { change(id, :put_down, () => @march.column.put_down(id)) }

// These three are the moves of a drag.
pub fn move(id: Int, place: Int) { change(id, :drag(:ant), () => @march.column.move(id, place)) }
pub fn turn(id: Int, grip: Grip) { change(id, :drag(:knob), () => @march.column.hold(id, grip)) }

pub fn carry_to(id: Int, spot: Point) {
  change(id, :drag(:petal), () => @march.column.carry_to(id, spot))
}

pub fn end_drag() { @history.end_drag() }
pub fn undo() -> Change? { @history.undo(edit @march.column) }
pub fn send_pip_back() { @march.smallest.send_back() }
pub fn set_weather(weather: Weather) { @march.weather = weather }

pub fn start_over() {
  weather = copy @march.weather
  @march = Parade(Random.below(1_000_000))
  @march.weather = weather
  @history = History()
  garden.put_back()
  following.forget()
  narrator.hush()
  celebrating.calm_down()
}

// These four are for clock.stet.
pub fn tick() -> List<List<Outfit>> { @march.tick() }
pub fn tick_in_a_pause() { @march.tick_in_a_pause() }
pub fn tick_for_a_late_undo() { @march.tick_for_a_late_undo() }

pub fn advance_story(worn: [List<Outfit>]) -> News {
  @story.advance(@march.column, worn, edit @march.smallest, Clock.now().ms())
}

// These two are for keeping.stet. The first returns true if what's saved is a new album.
pub fn take_in(saved: Album?) -> Bool { @story.take_in(saved) }
pub fn empty_the_album() { @story.begin_anew() }
