// The march that's on the page, and the clock that drives it.
import ./celebrating
import ./following
import ./garden
import ./keeping
import ./narrator
import ./rules/ant { Ant }
import ./rules/column { sisters }
import ./rules/history { Change, Deed, History, Setting }
import ./rules/opening
import ./rules/outfit { Outfit }
import ./rules/parade { Parade, Weather, ticks_per_second }
import ./rules/petal { Grip }
import ./rules/point { Point }
import ./rules/scissors { Piece }
import ./rules/story { Story }

pub var march = opening.parade(Random.below(1_000_000))
pub var story = Story()
var history = History()
pub var is_paused = Window.matches_media("(prefers-reduced-motion: reduce)")

pub fn sister(id: Int) -> Ant { @march.column.ants[@march.column.rank_of(id)] }
pub fn place_of(id: Int) -> Int { @march.column.places[@march.column.rank_of(id)] }

pub live has_changes = not @history.is_empty()

// Every change to the column is made through this, so that it can be undone.
fn change(id: Int, deed: Deed, make: fn()) {
  before = @march.column.layout()
  make()
  @history.note(Change { id, deed, before }, @march.column.layout())
}

pub fn hand(id: Int, piece: Frozen<Piece>) {
  change(id, :hand_over(piece), () => @march.column.hand(id, piece.value))
}

pub fn slide(id: Int, setting: Setting, grip: Grip) {
  change(id, :slide(setting), () => @march.column.hold(id, grip))
}

pub fn step(id: Int, is_forward: Bool) {
  change(id, :step(is_forward), () => @march.column.step(id, is_forward))
}

pub fn put_down(id: Int) { change(id, :put_down, () => @march.column.put_down(id)) }

// These three are the moves of a drag.
pub fn move(id: Int, place: Int) { change(id, :drag(:ant), () => @march.column.move(id, place)) }
pub fn turn(id: Int, grip: Grip) { change(id, :drag(:knob), () => @march.column.hold(id, grip)) }

pub fn carry_to(id: Int, spot: Point) {
  change(id, :drag(:petal), () => @march.column.carry_to(id, spot))
}

pub fn end_drag() { @history.end_drag() }
pub fn undo() -> Change? { @history.undo(edit @march.column) }
pub fn send_pip_back() { @march.smallest.send_back() }
pub fn set_weather(weather: Weather) { @march.weather = weather }
pub fn toggle_pause() { @is_paused = not @is_paused }

pub fn start_over() {
  weather = copy @march.weather
  @march = Parade(Random.below(1_000_000))
  @march.weather = weather
  @history = History()
  garden.put_back()
  following.forget()
  narrator.hush()
  celebrating.calm_down()
}

// It first catches up, so that the new album comes after any that another tab has begun.
pub fn begin_anew() {
  _ = catch_up()
  @story.begin_anew()
  keeping.save(@story.album)
  start_over()
}

// Takes in what other tabs have saved. Returns true if one has begun a new album.
fn catch_up() -> Bool {
  is_new = @story.take_in(keeping.newest())
  if is_new { start_over() }
  is_new
}

// Two tabs may save at the same moment, so whichever lost puts its portraits back.
pub fn hear_other_tab() {
  _ = catch_up()
  if keeping.newest() is not none { keeping.save(@story.album) }
}

// Saving at once finds out whether the browser will.
task open_the_album {
  _ = @story.take_in(keeping.newest())
  if not keeping.was_unreadable { keeping.save(@story.album) }
}

task try_saving_again {
  run while keeping.has_failed

  loop {
    await sleep(5s)
    _ = catch_up()
    keeping.save(@story.album)
  }
}

fn tick(is_late: Bool) {
  worn = match @march.next_tick(@is_paused, is_late) {
    :rain => @march.tick()
    :pause => {
      @march.tick_in_a_pause()
      List.filled(sisters, List<Outfit>())
    }
    :late_undo => return @march.tick_for_a_late_undo()
  }

  if not @story.is_due(@march.column, worn, @march.smallest) { return }
  if catch_up() { return }
  news = @story.follow(@march.column, worn, edit @march.smallest, Clock.now().ms())
  keeping.save(@story.album)
  celebrating.mark(news, @story.album)
}

task keep_time {
  tick_ms = 1000.0 / F64(ticks_per_second)

  // Beginning half a tick ahead keeps a frame that's slightly early from missing its tick.
  var owed_ms = tick_ms / 2.0
  var last_frame = await Window.next_frame()
  loop {
    now = await Window.next_frame()

    // A hidden tab gets no frames, so a long gap counts as a short one.
    owed_ms += min(now - last_frame, 100.0)
    last_frame = now
    began = Clock.monotonic()
    while owed_ms >= tick_ms {
      owed_ms -= tick_ms
      tick(Clock.monotonic() - began > 1s / ticks_per_second)
    }
  }
}
