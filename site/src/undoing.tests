import test_tabs { BrowserTab, becomes_true, css, wait }
import ./helpers { caption, mat, numbers_in, open_page, pose_of, start_over, trace_over, x_of }
import ./rules/point { polar }

with test_tabs

const sisters: List<Text> = ["Fern", "Edie", "Dot", "Clover", "Bea", "Ada"]
const first_places: List<F64> = [248.0, 396.0, 544.0, 692.0, 840.0, 988.0]

fn with_an_empty_sky() -> BrowserTab {
  tab = open_page()
  tab.click("Pause")
  start_over(tab)
  tab
}

// The chosen sister's name, with her Tilt, Height and Lean if she has a petal.
fn panel(tab: BrowserTab) -> Text {
  name = tab.texts(css(".panel h2"))[0]
  if tab.count(css(".sliders")) == 0 { return name }
  "{name} {tab.value("Tilt")} {tab.value("Height")} {tab.value("Lean")}"
}

// Where everyone is drawn after two seconds, from Fern to Ada.
fn places(tab: BrowserTab) -> List<F64> {
  wait(2s)
  sisters.map(name => x_of(tab, name))
}

fn outline_of(tab: BrowserTab, name: Str, flower: Str) -> Text {
  tab.attribute(css(".petal[data-name={name}] .{flower} .cut-edge"), "d") else panic("it has none")
}

test "a star that was replaced comes back as it was, and the bowl returns to an empty hand" {
  set_time_limit(120s)
  tab = with_an_empty_sky()
  star = List.filled_by(11, at => polar(if at % 2 == 0 { 85.0 } else { 38.0 }, F64(at * 36 - 90)))
  trace_over(tab, mat("buttercup"), star.map(spot => (spot.x, spot.y)))
  tab.pointer_up()
  tab.click("Hand it to Dot")
  for (slider, amount) in [("Tilt", "20"), ("Height", "140"), ("Lean", "24")] {
    tab.type(slider, amount)
  }

  wait(1s)
  (outline, pose) = (outline_of(tab, "Dot", "buttercup"), pose_of(tab, "Dot"))
  tab.click("Cut a poppy bowl")
  tab.click("Hand it to Dot")
  bowl = outline_of(tab, "Dot", "poppy")
  has_cut_another = each(false, true)
  if has_cut_another { tab.click("Cut a daisy roof") }

  tab.click("Undo")
  wait(2s)
  expect panel(tab) == "Dot 20 140 24"
  expect outline_of(tab, "Dot", "buttercup") == outline and pose_of(tab, "Dot") == pose
  if has_cut_another {
    expect caption(tab)
      == "Undid handing Dot a piece of poppy. It’s lost, since you’re holding another."
    expect tab.count(css(".lifted")) == 1 and tab.count(css(".lifted .daisy")) > 0
  } else {
    expect caption(tab) == "Undid handing Dot a piece of poppy. It’s back in your hand."
    tab.click("Hand it to Clover")
    expect outline_of(tab, "Clover", "poppy") == bowl
  }
}

test "a piece that's back in hand can be put back on its flower, and leaves no bite" {
  tab = with_an_empty_sky()
  tab.click("Cut a poppy bowl")
  tab.drag(css(".lifted .cut-edge"), css(".sister[data-name=Ada]"))
  tab.click("Undo")
  expect tab.count(css(".bite")) == 1 and tab.count(css(".petal")) == 0 and tab.is_disabled("Undo")
  tab.press_in("Hand it to Ada", "escape")
  expect tab.count(css(".bite, .lifted")) == 0
}

test "a run of moves of one slider is one change, and choosing and the weather are none" {
  set_time_limit(120s)
  tab = with_an_empty_sky()
  tab.click("Cut a poppy gutter")
  expect tab.is_disabled("Undo")
  tab.click("Hand it to Dot")
  for _ in 0..10 { tab.press_in("Tilt", "right") }
  tab.type("Height", "120")
  tab.type("Tilt", "30")
  tab.click("Little Pip")
  tab.click("Send her to the back")
  tab.click("Ada")
  tab.click("Downpour")
  for (slider, left) in [("Tilt", "10 120 0"), ("Height", "10 80 0"), ("Tilt", "0 80 0")] {
    tab.click("Undo")
    expect panel(tab) == "Dot {left}" and caption(tab) == "Undid the change to Dot’s {slider}."
  }

  expect tab.attribute("Downpour", "aria-pressed") == "true" and tab.is_visible("March on")
  tab.click("Undo")
  expect panel(tab) == "Dot" and tab.count(css(".petal")) == 0 and tab.is_disabled("Undo")
}

test "one Undo takes back a whole drag past two sisters, and a press is no change" {
  set_time_limit(120s)
  tab = with_an_empty_sky()
  trace_over(tab, css(".scene"), [248.0, 280.0, 400.0, 500.0, 570.0].map(x => (x, 390.0)))
  tab.pointer_up()
  expect places(tab) != first_places and tab.texts(css(".name"))[..3] == ["Edie", "Dot", "Fern"]
  tab.click("Undo")
  expect places(tab) == first_places and tab.texts(css(".name")) == sisters
  expect caption(tab) == "Undid dragging Fern." and panel(tab) == "Fern"

  for xs in [[248.0, 248.0, 248.0], [248.0, 280.0, 248.0]] {
    trace_over(tab, css(".scene"), xs.map(x => (x, 390.0)))
    tab.pointer_up()
    expect tab.is_disabled("Undo")
  }
}

test "each drag of a petal or a knob is one change, even if it's interrupted" {
  set_time_limit(120s)
  tab = open_page()
  tab.click("Pause")
  (handle, words) = each((".petal[data-name=Dot]", "dragging"), (".knob", "tilting"))
  var earlier = List<(Text, List<F64>)>()
  for is_interrupted in [true, false, false] {
    earlier.push((panel(tab), pose_of(tab, "Dot")))
    spot = numbers_in(tab, handle, "transform")
    tab.finger_down(css(".scene"), spot[0], spot[1])
    tab.finger_move(css(".scene"), spot[0] + 60.0, spot[1] - 20.0)
    if is_interrupted { tab.cancel_touch() } else { tab.finger_up() }
    wait(1s)
  }

  for before in reverse earlier {
    tab.click("Undo")
    wait(1s)
    expect (panel(tab), pose_of(tab, "Dot")) == before
    expect caption(tab) == "Undid {words} Dot’s petal."
  }

  expect tab.is_disabled("Undo")
}

test "steps past a sister are undone one at a time" {
  set_time_limit(120s)
  tab = with_an_empty_sky()
  for _ in 0..4 { tab.click("Step forward") }
  expect places(tab)[2..4] == [692.0, 588.0]
  tab.click("Undo")
  expect places(tab)[2..4] == [588.0, 692.0] and caption(tab) == "Undid Dot’s step forward."
  for _ in 0..3 { tab.click("Undo") }
  expect places(tab) == first_places and tab.is_disabled("Undo")
}

test "only the last 20 changes can be undone" {
  set_time_limit(120s)
  tab = with_an_empty_sky()
  tab.click("Bea")
  for at in 0..21 {
    tab.click(if at % 2 == 0 { "Step forward" } else { "Step back" })
  }

  for _ in 0..20 { tab.click("Undo") }
  expect places(tab)[4] == 840.0 + 16.0 and tab.is_disabled("Undo")
  expect caption(tab) == "Undid Bea’s step back."
}

test "a helper who was dragged to the far end is back within two seconds, in a pause" {
  set_time_limit(120s)
  tab = open_page()
  tab.click("Cut a daisy bowl")
  tab.click("Hand it to Bea")
  expect becomes_true(20s, () => x_of(tab, "Ada") == 840.0 + 88.0)
  tab.click("Pause")
  before = places(tab)
  trace_over(tab, css(".scene"), [(928.0, 390.0), (900.0, 390.0), (50.0, 390.0)])
  tab.pointer_up()
  expect places(tab)[5] == 184.0
  tab.click("Undo")
  expect places(tab) == before
}
