// Who takes the piece that's in hand, when an ant is picked or clicked, or the piece is dropped.
import test_tabs { BrowserTab, becomes_true, css, wait }
import ./helpers {
  caption, drag_over, hand, numbers_in, open_page, sister_names, start_over, wait_for_helper,
  with_an_empty_sky, x_of,
}

with test_tabs

test "a click on an ant herself hands her the piece" {
  tab = open_page()
  tab.click("Cut a daisy bowl")
  tab.click(css(".sister[data-name=Edie]"))
  expect tab.count(css(".petal[data-name=Edie] .cutting.daisy")) == 1
    and tab.count(css(".petal")) == 3
}

test "Pip can't be given a piece, which stays in hand" {
  tab = open_page()
  tab.click("Cut a poppy roof")
  tab.click("Little Pip")
  expect caption(tab).starts_with("Pip is too little") and tab.count(css(".lifted")) == 1
}

test "a piece can be dragged to an ant, and stays in hand if it's dropped elsewhere" {
  tab = open_page()
  tab.click("Cut a daisy gutter")
  tab.drag(css(".lifted .cut-edge"), css("h1"))
  expect tab.count(css(".lifted")) == 1 and tab.count(css(".petal")) == 3
  tab.drag(css(".lifted .cut-edge"), css(".sister[data-name=Ada]"))
  expect tab.count(css(".lifted")) == 0
  expect tab.count(css(".petal[data-name=Ada] .cutting.daisy")) == 1
}

test "a piece that's dropped on Pip stays in hand, and costs Fern nothing" {
  tab = open_page()
  tab.click("Pause")
  tab.click("Cut a daisy gutter")
  tab.drag(css(".lifted .cut-edge"), css(".pip"))
  expect tab.count(css(".petal[data-name=Fern] .cutting.buttercup")) == 1
  expect caption(tab).starts_with("Pip is too little") and tab.count(css(".lifted")) == 1
}

test "dropping a piece on any ant does what picking her does" {
  set_time_limit(120s)
  tab = open_page()
  tab.click("Pause")
  for ant in sister_names.map(name => css(".sister[data-name={name}]")) + [css(".pip")] {
    tab.click("Cut a daisy gutter")
    tab.click(ant)
    picked = (caption(tab), tab.texts(css(".panel h2")), tab.count(css(".lifted")))
    tab.click("Cut a daisy gutter")
    tab.drag(css(".lifted .cut-edge"), ant)
    expect (caption(tab), tab.texts(css(".panel h2")), tab.count(css(".lifted"))) == picked
  }
}

fn drop_a_daisy_bowl(tab: BrowserTab, x: F64, y: F64) {
  tab.click("Cut a daisy bowl")
  tab.hover(css(".lifted .cut-edge"))
  tab.pointer_down()
  tab.point_at(css(".scene"), 600.0, 480.0)
  tab.point_at(css(".scene"), x, y)
  tab.pointer_up()
}

fn holding(tab: BrowserTab, flower: Str) -> List<Text> {
  sister_names.filter(name => tab.count(css(".petal[data-name={name}] .{flower}")) > 0)
}

test "a piece goes to Clover from her skirt, and to the nearest sister from the sky or a petal" {
  set_time_limit(120s)
  tab = open_page()
  tab.click("Pause")
  (x, y, taker) = each((595.0, 396.0, "Clover"), (595.0, 100.0, "Dot"), (630.0, 262.0, "Clover"))
  drop_a_daisy_bowl(tab, x, y)
  expect holding(tab, "daisy") == [taker]
  if taker != "Dot" { expect holding(tab, "cornflower") == ["Dot"] }
}

test "a piece that's dropped on Edie's skirt goes to her, and not to Fern who's helping" {
  set_time_limit(120s)
  tab = open_page()
  start_over(tab)
  hand(tab, "Edie", "poppy bowl")
  wait_for_helper(tab, "Fern", 308.0)
  tab.click("Pause")
  drop_a_daisy_bowl(tab, 348.0, 396.0)
  expect holding(tab, "daisy") == ["Edie"] and tab.count(css(".petal")) == 1
  wait(2s)
  expect x_of(tab, "Fern") == 248.0
}

// Spots on a sister who stands at the origin and faces right.
const tail = (-57.0, -52.0)
const face = (33.0, -90.0)
const feeler_tip = (54.0, -118.0)

fn spot_on(tab: BrowserTab, name: Str, part: (F64, F64)) -> (F64, F64) {
  [x, y, facing, _] =
    numbers_in(tab, ".sister[data-name={name}]", "transform") else panic("she isn't drawn")
  (x + part.0 * facing, y + part.1)
}

fn taker(tab: BrowserTab) -> Text? {
  if tab.count(css(".lifted")) == 0 { tab.texts(css(".panel h2"))[0] } else { none }
}

test "a piece goes to the sister that it's dropped or clicked on, however she's standing" {
  set_time_limit(240s)
  tab = open_page()
  start_over(tab)
  tab.click("Clover")
  for _ in 0..3 { tab.click("Step back") }
  for name in ["Edie", "Bea"] { hand(tab, name, "poppy bowl") }

  // Fern helps from behind, Ada faces back to help, Clover is close to Dot, and Pip is by Fern.
  expect becomes_true(20s, () => x_of(tab, "Fern") == 308.0 and x_of(tab, "Ada") == 928.0)
  tab.click("Pause")
  is_dropped = each(true, false)
  for name in ["Fern", "Ada", "Edie", "Bea", "Dot", "Clover"] {
    // Ada's and Bea's feelers cross.
    for part in [tail, face, feeler_tip].filter(
      part => part != feeler_tip or name is not "Ada" | "Bea"
    ) {
      (x, y) = spot_on(tab, name, part)
      if is_dropped {
        drop_a_daisy_bowl(tab, x, y)
      } else {
        tab.click("Cut a daisy bowl")
        drag_over(tab, css(".scene"), [(x, y)])
      }

      expect taker(tab) == name
    }
  }
}

test "where one sister is passing another, the one who's drawn on top takes the piece" {
  set_time_limit(120s)
  tab = with_an_empty_sky()
  tab.set_frame_rate(60)
  for _ in 0..4 { tab.click("Step forward") }
  expect becomes_true(1s, () => x_of(tab, "Clover") - x_of(tab, "Dot") < 30.0)

  // Clover is now further back in the column, and so on top. Her tail is over Dot's skirt.
  (x, y) = spot_on(tab, "Clover", tail)
  drop_a_daisy_bowl(tab, x, y)
  expect 0.0 < x_of(tab, "Clover") - x_of(tab, "Dot") < 30.0
  expect taker(tab) == "Clover"
}

test "Pip takes nothing where she's drawn over a sister, and her glow shields nobody" {
  set_time_limit(120s)
  tab = open_page()
  tab.click("Pause")
  pip = numbers_in(tab, ".pip", "transform")[0]
  drag_over(tab, css(".scene"), [(236.0, 390.0), (220.0, 390.0), (100.0, 390.0)])
  wait(1s)
  expect x_of(tab, "Fern") == 184.0 and 140.0 < pip < 170.0

  drop_a_daisy_bowl(tab, pip + 7.0, 412.0)
  expect taker(tab) is none and caption(tab).starts_with("Pip is too little")
  drop_a_daisy_bowl(tab, pip - 10.0, 394.0)
  expect taker(tab) == "Fern"
}

test "a click on a petal hands nothing over, and the petal can still be dragged" {
  set_time_limit(120s)
  tab = open_page()
  tab.click("Pause")
  tab.click("Cut a daisy bowl")
  drag_over(tab, css(".scene"), [(630.0, 262.0)])
  expect holding(tab, "daisy").is_empty()
  drag_over(tab, css(".scene"), [(568.0, 248.0), (568.0, 218.0), (568.0, 188.0)])
  expect tab.value("Height") == "120" and holding(tab, "cornflower") == ["Dot"]
  expect tab.count(css(".lifted .cutting.daisy")) == 1
}
