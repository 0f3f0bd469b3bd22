import json
import test_tabs { BoundingBox, BrowserTab, becomes_true, css, open_blank_tab, role }
import ./rules/album { Album }
import ./rules/point { polar }

// The sisters as they first stand, from the back to the front.
pub const sister_names: List<Text> = ["Fern", "Edie", "Dot", "Clover", "Bea", "Ada"]

// `saved` is what the browser has for an album. At ten frames a second the march keeps time, and a
// test has less to draw.
pub fn open_page(
  window: (Int, Int)? = none,
  has_touch: Bool = false,
  saved: Text? = none,
  is_storage_full: Bool = false,
  is_motion_reduced: Bool = false,
) -> BrowserTab {
  tab = open_blank_tab()
  if has_touch { tab.add_touch_screen() }
  if window is some((width, height)) { tab.resize(width, height) }
  if saved is some(album) { tab.store(:local, "album", album) }
  if is_storage_full { tab.set_storage_full(true) }
  if is_motion_reduced { tab.set_reduced_motion(true) }
  tab.visit("/")
  tab.set_frame_rate(10)
  tab
}

pub fn saved_album(tab: BrowserTab) -> Album {
  json.try_decode<Album>(tab.stored(:local, "album") else "") else panic("no album is saved")
}

// Presses at the first point and drags through the rest, without letting go.
pub fn trace_over(tab: BrowserTab, target: Str, points: [(F64, F64)]) {
  for index, point in points {
    tab.point_at(target, point.0, point.1)
    if index == 0 { tab.pointer_down() }
  }
}

pub fn drag_over(tab: BrowserTab, target: Str, points: [(F64, F64)]) {
  trace_over(tab, target, points)
  tab.pointer_up()
}

// The outline of a star round a flower's heart.
pub fn five_pointed_star() -> List<(F64, F64)> {
  List
    .filled_by(11, at => polar(if at % 2 == 0 { 85.0 } else { 38.0 }, F64(at * 36 - 90)))
    .map(spot => (spot.x, spot.y))
}

pub fn is_within(part: BoundingBox, whole: BoundingBox) -> Bool {
  whole.x <= part.x
    and part.x + part.width <= whole.x + whole.width
    and whole.y <= part.y
    and part.y + part.height <= whole.y + whole.height
}

pub fn mat(flower: Str) -> Text { role(:img, "A {flower} to draw on") }
pub fn caption(tab: BrowserTab) -> Text { tab.texts(css(".caption")).join("") }

// The chosen sister's name, with her Tilt, Height and Lean if she has a petal.
pub fn panel(tab: BrowserTab) -> Text {
  name = tab.texts(css(".panel h2"))[0]
  if tab.count(css(".sliders")) == 0 { return name }
  "{name} {tab.value("Tilt")} {tab.value("Height")} {tab.value("Lean")}"
}

// The numbers in an attribute such as a path or a transform.
pub fn numbers_in(tab: BrowserTab, selector: Str, attribute: Str) -> List<F64> {
  var spaced = ""
  for letter in (tab.attribute(css(selector), attribute) else "").chars {
    spaced.push_char(if letter is '0'..='9' | '.' | '-' { letter } else { ' ' })
  }

  spaced.words().list().filter_map(word => word.to_float())
}

pub fn x_of(tab: BrowserTab, name: Str) -> F64 {
  numbers_in(tab, ".sister[data-name={name}]", "transform")[0]
}

// Waits until she has left her place and got to `x`, beside her partner.
pub fn wait_for_helper(tab: BrowserTab, name: Str, x: F64) {
  expect becomes_true(20s, () => x_of(tab, name) == x)
}

// The x, the y and the tilt of an ant's petal, as it's drawn.
pub fn pose_of(tab: BrowserTab, name: Str) -> List<F64> {
  numbers_in(tab, ".petal[data-name={name}]", "transform")
}

pub fn start_over(tab: BrowserTab) {
  tab.click("Start over")
  tab.click("Rinse everyone")
}

// A first visit that's paused, and has started over.
pub fn with_an_empty_sky() -> BrowserTab {
  tab = open_page()
  tab.click("Pause")
  start_over(tab)
  tab
}

// `piece` is a ready-made one, such as "poppy bowl".
pub fn hand(tab: BrowserTab, name: Str, piece: Str) {
  tab.click("Cut a {piece}")
  tab.click("Hand it to {name}")
}

pub fn hand_gutter(tab: BrowserTab, name: Str, flower: Str, tilt: Int, height: Int, lean: Int) {
  hand(tab, name, "{flower} gutter")
  tab.type("Tilt", "{tilt}")
  tab.type("Height", "{height}")
  tab.type("Lean", "{lean}")
}

pub fn pour_red_on_clover(tab: BrowserTab) { hand_gutter(tab, "Dot", "poppy", 20, 80, 24) }

pub fn is_granted(tab: BrowserTab, name: Str) -> Bool {
  tab.count(css(".bubble[data-name={name}] .check")) == 1
}

// What a screen reader says of each wish in the picture, from Fern's to Ada's.
pub fn wishes_shown(tab: BrowserTab) -> List<Text> {
  sister_names.map(name => tab.name_of(css(".bubble[data-name={name}]")))
}

pub fn pour_red_on_fern(tab: BrowserTab) { hand_gutter(tab, "Fern", "poppy", -20, 80, 60) }

pub fn roof_with_bowls(tab: BrowserTab) {
  for name in sister_names { hand(tab, name, "poppy bowl") }
}
