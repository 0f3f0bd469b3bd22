import json
import test_tabs { BoundingBox, BrowserTab, css, open_blank_tab, open_tab, role }
import ./rules/album { Album }

// At ten frames a second the march keeps time, and a test has less to draw.
pub fn open_page() -> BrowserTab {
  tab = open_tab("/")
  tab.set_frame_rate(10)
  tab
}

pub fn open_on_a_touch_screen(width: Int, height: Int) -> BrowserTab {
  tab = open_blank_tab()
  tab.add_touch_screen()
  tab.resize(width, height)
  tab.visit("/")
  tab.set_frame_rate(10)
  tab
}

pub fn open_with(saved: Str) -> BrowserTab {
  tab = open_blank_tab()
  tab.store(:local, "album", saved)
  tab.visit("/")
  tab.set_frame_rate(10)
  tab
}

pub fn saved_album(tab: BrowserTab) -> Album {
  json.try_decode<Album>(tab.stored(:local, "album") else "") else panic("no album is saved")
}

// Presses at the first point and drags through the rest, without letting go.
pub fn trace_over(tab: BrowserTab, target: Str, points: [(F64, F64)]) {
  for index, point in points {
    tab.point_at(target, point.0, point.1)
    if index == 0 { tab.pointer_down() }
  }
}

pub fn is_within(part: BoundingBox, whole: BoundingBox) -> Bool {
  whole.x <= part.x
    and part.x + part.width <= whole.x + whole.width
    and whole.y <= part.y
    and part.y + part.height <= whole.y + whole.height
}

pub fn mat(flower: Str) -> Text { role(:img, "A {flower} to draw on") }
pub fn caption(tab: BrowserTab) -> Text { tab.texts(css(".caption")).join("") }

// The numbers in an attribute such as a path or a transform.
pub fn numbers_in(tab: BrowserTab, selector: Str, attribute: Str) -> List<F64> {
  var spaced = ""
  for letter in (tab.attribute(css(selector), attribute) else "").chars {
    spaced.push_char(if letter is '0'..='9' | '.' | '-' { letter } else { ' ' })
  }

  spaced.words().list().filter_map(word => word.to_float())
}

pub fn x_of(tab: BrowserTab, name: Str) -> F64 {
  numbers_in(tab, ".sister[data-name={name}]", "transform")[0]
}

// The x, the y and the tilt of an ant's petal, as it's drawn.
pub fn pose_of(tab: BrowserTab, name: Str) -> List<F64> {
  numbers_in(tab, ".petal[data-name={name}]", "transform")
}

pub fn start_over(tab: BrowserTab) {
  tab.click("Start over")
  tab.click("Rinse everyone")
}

pub fn hand_gutter(tab: BrowserTab, name: Str, flower: Str, tilt: Int, height: Int, lean: Int) {
  tab.click("Cut a {flower} gutter")
  tab.click("Hand it to {name}")
  tab.type("Tilt", "{tilt}")
  tab.type("Height", "{height}")
  tab.type("Lean", "{lean}")
}

pub fn pour_red_on_clover(tab: BrowserTab) { hand_gutter(tab, "Dot", "poppy", 20, 80, 24) }

pub fn is_granted(tab: BrowserTab, name: Str) -> Bool {
  tab.count(css(".bubble[data-name={name}] .check")) == 1
}

// What a screen reader says of each wish in the picture, from Fern's to Ada's.
pub fn wishes_shown(tab: BrowserTab) -> List<Text> {
  names = ["Fern", "Edie", "Dot", "Clover", "Bea", "Ada"]
  names.map(name => tab.name_of(css(".bubble[data-name={name}]")))
}

pub fn pour_red_on_fern(tab: BrowserTab) { hand_gutter(tab, "Fern", "poppy", -20, 80, 60) }

pub fn roof_with_bowls(tab: BrowserTab) {
  for name in ["Fern", "Edie", "Dot", "Clover", "Bea", "Ada"] {
    tab.click("Cut a poppy bowl")
    tab.click("Hand it to {name}")
  }
}
