import test_tabs { BrowserTab, becomes_true, css, wait }
import ./helpers {
  caption, drag_over, five_pointed_star, hand, hand_gutter, is_granted, mat, numbers_in, open_page,
  panel, pose_of, sister_names, start_over, trace_over, wait_for_helper, with_an_empty_sky, x_of,
}

with test_tabs

const first_places: List<F64> = [248.0, 396.0, 544.0, 692.0, 840.0, 988.0]

// Where everyone is drawn after two seconds, from Fern to Ada.
fn places(tab: BrowserTab) -> List<F64> {
  wait(2s)
  sister_names.map(name => x_of(tab, name))
}

fn outline_of(tab: BrowserTab, name: Str, flower: Str) -> Text {
  tab.attribute(css(".petal[data-name={name}] .{flower} .cut-edge"), "d") else panic("it has none")
}

test "a star that was replaced comes back as it was, and the bowl returns to an empty hand" {
  set_time_limit(120s)
  tab = with_an_empty_sky()
  drag_over(tab, mat("buttercup"), five_pointed_star())
  tab.click("Hand it to Dot")
  for (slider, amount) in [("Tilt", "20"), ("Height", "140"), ("Lean", "24")] {
    tab.type(slider, amount)
  }

  wait(1s)
  (outline, pose) = (outline_of(tab, "Dot", "buttercup"), pose_of(tab, "Dot"))
  hand(tab, "Dot", "poppy bowl")
  bowl = outline_of(tab, "Dot", "poppy")
  has_cut_another = each(false, true)
  if has_cut_another { tab.click("Cut a daisy roof") }

  tab.click("Undo")
  wait(2s)
  expect panel(tab) == "Dot 20 140 24"
  expect outline_of(tab, "Dot", "buttercup") == outline and pose_of(tab, "Dot") == pose
  if has_cut_another {
    expect caption(tab)
      == "Undid handing Dot a piece of poppy. It’s lost, since you’re holding another."
    expect tab.count(css(".lifted")) == 1 and tab.count(css(".lifted .daisy")) > 0
  } else {
    expect caption(tab) == "Undid handing Dot a piece of poppy. It’s back in your hand."
    tab.click("Hand it to Clover")
    expect outline_of(tab, "Clover", "poppy") == bowl
  }
}

test "a piece that's back in hand can be put back on its flower, and leaves no bite" {
  tab = with_an_empty_sky()
  tab.click("Cut a poppy bowl")
  tab.drag(css(".lifted .cut-edge"), css(".sister[data-name=Ada]"))
  tab.click("Undo")
  expect tab.count(css(".bite")) == 1 and tab.count(css(".petal")) == 0 and tab.is_disabled("Undo")
  tab.press_in("Hand it to Ada", "escape")
  expect tab.count(css(".bite, .lifted")) == 0
}

test "a run of moves of one slider is one change, and choosing and the weather are none" {
  set_time_limit(120s)
  tab = with_an_empty_sky()
  tab.click("Cut a poppy gutter")
  expect tab.is_disabled("Undo")
  tab.click("Hand it to Dot")
  for _ in 0..10 { tab.press_in("Tilt", "right") }
  tab.type("Height", "120")
  tab.type("Tilt", "30")
  tab.click("Little Pip")
  tab.click("Send her to the back")
  tab.click("Ada")
  tab.click("Downpour")
  for (slider, left) in [("Tilt", "10 120 0"), ("Height", "10 80 0"), ("Tilt", "0 80 0")] {
    tab.click("Undo")
    expect panel(tab) == "Dot {left}" and caption(tab) == "Undid the change to Dot’s {slider}."
  }

  expect tab.attribute("Downpour", "aria-pressed") == "true" and tab.is_visible("March on")
  tab.click("Undo")
  expect panel(tab) == "Dot" and tab.count(css(".petal")) == 0 and tab.is_disabled("Undo")
}

test "one Undo takes back a whole drag past two sisters, and a press is no change" {
  set_time_limit(120s)
  tab = with_an_empty_sky()
  drag_over(tab, css(".scene"), [248.0, 280.0, 400.0, 500.0, 570.0].map(x => (x, 390.0)))
  expect places(tab) != first_places and tab.texts(css(".name"))[..3] == ["Edie", "Dot", "Fern"]
  tab.click("Undo")
  expect places(tab) == first_places and tab.texts(css(".name")) == sister_names
  expect caption(tab) == "Undid dragging Fern." and panel(tab) == "Fern"

  for xs in [[248.0, 248.0, 248.0], [248.0, 280.0, 248.0]] {
    drag_over(tab, css(".scene"), xs.map(x => (x, 390.0)))
    expect tab.is_disabled("Undo")
  }
}

test "each drag of a petal or a knob is one change, even if it's interrupted" {
  set_time_limit(120s)
  tab = open_page()
  tab.click("Pause")
  (handle, words) = each((".petal[data-name=Dot]", "dragging"), (".knob", "tilting"))
  var earlier = List<(Text, List<F64>)>()
  for is_interrupted in [true, false, false] {
    earlier.push((panel(tab), pose_of(tab, "Dot")))
    spot = numbers_in(tab, handle, "transform")
    tab.finger_down(css(".scene"), spot[0], spot[1])
    tab.finger_move(css(".scene"), spot[0] + 60.0, spot[1] - 20.0)
    if is_interrupted { tab.cancel_touch() } else { tab.finger_up() }
    wait(1s)
  }

  for before in reverse earlier {
    tab.click("Undo")
    wait(1s)
    expect (panel(tab), pose_of(tab, "Dot")) == before
    expect caption(tab) == "Undid {words} Dot’s petal."
  }

  expect tab.is_disabled("Undo")
}

test "steps past a sister are undone one at a time" {
  set_time_limit(120s)
  tab = with_an_empty_sky()
  for _ in 0..4 { tab.click("Step forward") }
  expect places(tab)[2..4] == [692.0, 588.0]
  tab.click("Undo")
  expect places(tab)[2..4] == [588.0, 692.0] and caption(tab) == "Undid Dot’s step forward."
  for _ in 0..3 { tab.click("Undo") }
  expect places(tab) == first_places and tab.is_disabled("Undo")
}

test "only the last 20 changes can be undone" {
  set_time_limit(120s)
  tab = with_an_empty_sky()
  tab.click("Bea")
  for at in 0..21 {
    tab.click(if at % 2 == 0 { "Step forward" } else { "Step back" })
  }

  for _ in 0..20 { tab.click("Undo") }
  expect places(tab)[4] == 840.0 + 16.0 and tab.is_disabled("Undo")
  expect caption(tab) == "Undid Bea’s step back."
}

test "a helper who was dragged to the far end is back within two seconds, in a pause" {
  set_time_limit(120s)
  tab = open_page()
  hand(tab, "Bea", "daisy bowl")
  wait_for_helper(tab, "Ada", 840.0 + 88.0)
  tab.click("Pause")
  before = places(tab)
  drag_over(tab, css(".scene"), [(928.0, 390.0), (900.0, 390.0), (50.0, 390.0)])
  expect places(tab)[5] == 184.0
  tab.click("Undo")
  expect places(tab) == before
}

test "there's nothing to undo on a first visit, and then Ctrl+Z or Cmd+Z takes back a change" {
  tab = open_page()
  tab.click("Pause")
  keys = each("ctrl+z", "meta+z")
  tab.press(keys)
  expect tab.is_disabled("Undo") and tab.count(css(".petal")) == 3 and panel(tab) == "Dot 20 60 24"
  tab.type("Tilt", "5")
  for other in ["z", "ctrl+shift+z", "meta+shift+z", "ctrl+alt+z", "ctrl+y"] { tab.press(other) }
  expect tab.is_enabled("Undo") and panel(tab) == "Dot 5 60 24"
  tab.press(keys)
  expect tab.is_disabled("Undo") and panel(tab) == "Dot 20 60 24"
}

test "a petal that was put down comes back, but not while the album or a question is open" {
  set_time_limit(120s)
  tab = with_an_empty_sky()
  hand_gutter(tab, "Edie", "cornflower", -14, 50, -20)
  gutter = outline_of(tab, "Edie", "cornflower")
  tab.click("Put it down")
  for opener in ["Album", "Start over"] {
    tab.click(opener)
    tab.press("ctrl+z")

    // A press outside a question leaves it open, and may take the focus from it.
    if opener == "Start over" {
      tab.finger_down(css("dialog[open]"), -40.0, -40.0)
      tab.finger_up()
      tab.press("ctrl+z")
    }

    expect tab.count(css("dialog[open]")) == 1 and tab.count(css(".petal")) == 0
    tab.press("escape")
  }

  tab.press("ctrl+z")
  expect panel(tab) == "Edie -14 50 -20" and outline_of(tab, "Edie", "cornflower") == gutter
  expect caption(tab) == "Undid putting down Edie’s petal." and tab.is_enabled("Undo")
  start_over(tab)
  expect tab.is_disabled("Undo")
}

test "Undo does nothing during a drag or a stroke" {
  set_time_limit(180s)
  tab = open_page()
  tab.click("Pause")
  tab.click("Fern")
  tab.click("Put it down")
  hand(tab, "Ada", "daisy bowl")
  (target, points) = each(
    (css(".scene"), [(850.0, 390.0), (850.0, 390.0)]),
    (css(".scene"), [(850.0, 390.0), (820.0, 390.0)]),
    (mat("poppy"), [(0.0, 0.0), (10.0, 0.0)]),
    ("Tilt", [(100.0, 8.0), (20.0, -60.0)]),
  )
  trace_over(tab, target, points)
  tab.press("ctrl+z")
  expect not caption(tab).starts_with("Undid") and tab.count(css(".petal[data-name=Ada]")) == 1
  tab.pointer_up()
  tab.press("ctrl+z")
  expect caption(tab).starts_with("Undid")
}

test "Undo does nothing if its button is pressed during a drag" {
  tab = with_an_empty_sky()
  tab.click("Step forward")
  tab.finger_down(css(".scene"), 850.0, 390.0)
  tab.finger_move(css(".scene"), 820.0, 390.0)
  tab.click("Undo")
  tab.finger_up()
  expect places(tab)[2..5] == [560.0, 692.0, 810.0]
}

test "a slider that was last moved by a finger can be undone" {
  tab = open_page()
  tab.click("Pause")
  tab.finger_down("Tilt", 20.0, 8.0)
  tab.finger_move("Tilt", 60.0, 8.0)
  tab.finger_up()
  expect panel(tab) != "Dot 20 60 24"
  tab.tap("Undo")
  expect panel(tab) == "Dot 20 60 24"
}

test "a new album leaves nothing to undo in any tab" {
  set_time_limit(120s)
  (one, other) = (open_page(), open_page())
  for tab in [one, other] {
    tab.click("Pause")
    tab.click("Put it down")
    expect tab.is_enabled("Undo")
  }

  for button in ["Album", "Begin a new album", "Empty the album", "Close the album"] {
    one.click(button)
  }

  expect one.is_disabled("Undo") and other.is_disabled("Undo")
}

test "undoing the gutter that granted Clover's wish leaves her stains, and her wish granted" {
  set_time_limit(120s)
  tab = open_page()
  start_over(tab)
  hand(tab, "Dot", "poppy gutter")
  tab.type("Tilt", "20")
  tab.type("Lean", "24")
  expect becomes_true(10s, () => caption(tab) == "Clover’s wish for red stockings is granted!")
  for _ in 0..3 { tab.click("Undo") }
  expect panel(tab) == "Dot" and tab.count(css(".petal")) == 0 and tab.is_disabled("Undo")
  expect tab.count(css(".sister[data-name=Clover] .stain")) > 0 and is_granted(tab, "Clover")
}

test "a step that there's no room for is nothing to undo" {
  set_time_limit(120s)
  tab = with_an_empty_sky()
  tab.click("Fern")
  for _ in 0..4 { tab.click("Step back") }
  expect places(tab)[0] == 184.0
  tab.click("Step back")
  expect places(tab)[0] == 184.0
  tab.click("Undo")
  expect places(tab)[0] == 200.0 and caption(tab) == "Undid Fern’s step back."
}

test "undoing two hand-overs in a row keeps the newer piece, and loses the older" {
  set_time_limit(120s)
  tab = with_an_empty_sky()
  drag_over(tab, mat("buttercup"), five_pointed_star())
  tab.click("Hand it to Dot")
  hand(tab, "Dot", "poppy bowl")
  bowl = outline_of(tab, "Dot", "poppy")
  for _ in 0..2 { tab.click("Undo") }
  expect tab.count(css(".petal")) == 0 and tab.attribute(css(".lifted .cut-edge"), "d") == bowl
  expect caption(tab)
    == "Undid handing Dot a piece of buttercup. It’s lost, since you’re holding another."
}
