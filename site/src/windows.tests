// The page in windows of every size.
import test_tabs { BoundingBox, BrowserTab, css, wait }
import ./helpers { is_within, open_on_a_touch_screen, pose_of }

with test_tabs

fn screen(width: Int, height: Int) -> BoundingBox {
  BoundingBox { x: 0.0, y: 0.0, width: F64(width), height: F64(height) }
}

fn expect_a_picture_to_play_in(tab: BrowserTab) {
  // The frame's border takes up to 5.
  frame = tab.bounding_box(css(".window"))
  expect frame.width >= 265.0 and not tab.overflows_horizontally(css("html"))
  if tab.is_visible(css(".swipe")) { expect is_within(tab.bounding_box(css(".swipe")), frame) }
}

test "in a small, wide window the ants can be seen, given a bowl, and tilted" {
  set_time_limit(120s)
  (width, height) = each((412, 400), (427, 267), (390, 380), (320, 200), (568, 320))
  tab = open_on_a_touch_screen(width, height)
  tab.tap("Pause")
  expect_a_picture_to_play_in(tab)
  tab.tap("Cut a poppy bowl")
  tab.tap("Hand it to Ada")
  tab.type("Tilt", "20")
  wait(500ms)
  expect pose_of(tab, "Ada")[2] == 20.0
  tab.tap("Undo")
  wait(500ms)
  expect pose_of(tab, "Ada")[2] == 0.0
  expect_a_picture_to_play_in(tab)
}

test "on a phone, either way up, the picture is large and stays in sight" {
  set_time_limit(120s)
  (width, height, shown, whole) = each((390, 800, 362.0, 740.0), (844, 390, 468.0, 715.2))
  tab = open_on_a_touch_screen(width, height)
  tab.tap("Pause")
  tab.scroll_by(css(".caption"), 0.0, 2000.0)
  frame = tab.bounding_box(css(".window"))
  expect frame.width == shown and tab.bounding_box(css(".scene")).width.is_near(whole, 0.1)
  expect is_within(frame, screen(width, height)) and tab.bounding_box(css("h1")).y < 0.0
}
