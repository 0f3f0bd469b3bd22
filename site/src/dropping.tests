// Who takes a piece that's dropped in the picture.
import test_tabs { BrowserTab, becomes_true, css }
import ./helpers { open_page, start_over, x_of }

with test_tabs

const names: List<Text> = ["Fern", "Edie", "Dot", "Clover", "Bea", "Ada"]

fn drop_a_daisy_bowl(tab: BrowserTab, x: F64, y: F64) {
  tab.click("Cut a daisy bowl")
  tab.hover(css(".lifted .cut-edge"))
  tab.pointer_down()
  tab.point_at(css(".scene"), 600.0, 480.0)
  tab.point_at(css(".scene"), x, y)
  tab.pointer_up()
}

fn holding(tab: BrowserTab, flower: Str) -> List<Text> {
  names.filter(name => tab.count(css(".petal[data-name={name}] .{flower}")) > 0)
}

test "a piece goes to Clover from her skirt, and to the nearest sister from the sky or a petal" {
  set_time_limit(120s)
  tab = open_page()
  tab.click("Pause")
  (x, y, taker) = each((595.0, 396.0, "Clover"), (595.0, 100.0, "Dot"), (630.0, 262.0, "Clover"))
  drop_a_daisy_bowl(tab, x, y)
  expect holding(tab, "daisy") == [taker]
  if taker != "Dot" { expect holding(tab, "cornflower") == ["Dot"] }
}

test "a piece that's dropped on Edie's skirt goes to her, and not to Fern who's helping" {
  set_time_limit(120s)
  tab = open_page()
  start_over(tab)
  tab.click("Cut a poppy bowl")
  tab.click("Hand it to Edie")
  expect becomes_true(20s, () => x_of(tab, "Fern") == 308.0)
  tab.click("Pause")
  drop_a_daisy_bowl(tab, 348.0, 396.0)
  expect holding(tab, "daisy") == ["Edie"] and tab.count(css(".petal")) == 1
}
