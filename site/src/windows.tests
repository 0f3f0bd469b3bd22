// The page in windows of every size.
import random
import test_tabs { BoundingBox, BrowserTab, css, wait }
import ./helpers { is_within, open_page, pose_of, start_over }

with test_tabs

fn screen(width: Int, height: Int) -> BoundingBox {
  BoundingBox { x: 0.0, y: 0.0, width: F64(width), height: F64(height) }
}

fn expect_a_picture_to_play_in(tab: BrowserTab) {
  // The frame's border takes up to 5.
  frame = tab.bounding_box(css(".window"))
  expect frame.width >= 265.0 and not tab.overflows_horizontally(css("html"))
  if tab.is_visible(css(".swipe")) { expect is_within(tab.bounding_box(css(".swipe")), frame) }
}

test "in a small, wide window the ants can be seen, given a bowl, and tilted" {
  set_time_limit(120s)
  (width, height) = each((412, 400), (427, 267), (390, 380), (320, 200), (568, 320))
  tab = open_page(window: (width, height), has_touch: true)
  tab.tap("Pause")
  expect_a_picture_to_play_in(tab)
  tab.tap("Cut a poppy bowl")
  tab.tap("Hand it to Ada")
  tab.type("Tilt", "20")
  wait(500ms)
  expect pose_of(tab, "Ada")[2] == 20.0
  tab.tap("Undo")
  wait(500ms)
  expect pose_of(tab, "Ada")[2] == 0.0
  expect_a_picture_to_play_in(tab)
}

test "on a phone, either way up, the picture is large and stays in sight" {
  set_time_limit(120s)
  (width, height, shown, whole) = each((390, 800, 362.0, 740.0), (844, 390, 468.0, 715.2))
  tab = open_page(window: (width, height), has_touch: true)
  tab.tap("Pause")
  tab.scroll_by(css(".caption"), 0.0, 2000.0)
  frame = tab.bounding_box(css(".window"))
  expect frame.width == shown and tab.bounding_box(css(".scene")).width.is_near(whole, 0.1)
  expect is_within(frame, screen(width, height)) and tab.bounding_box(css("h1")).y < 0.0
}

// None hides the middle of another.
fn are_apart(boxes: [BoundingBox]) -> Bool {
  boxes.all(box => {
    (x, y) = (box.x + box.width / 2.0, box.y + box.height / 2.0)
    boxes.count(other => other.overlaps(BoundingBox { x, y, width: 0.1, height: 0.1 })) == 1
  })
}

fn expect_all_to_be_in_reach(tab: BrowserTab, width: Int, height: Int) {
  tab.resize(width, height)
  expect_a_picture_to_play_in(tab)

  // Scrolling down brings each control into sight, and the picture slides to each name.
  controls = tab.bounding_boxes(css("button:not(.name), input"))
  expect controls.all(box => 0.0 <= box.x and box.x + box.width <= F64(width))
  expect are_apart(controls) and are_apart(tab.bounding_boxes(css(".name")))

  // A picture that stays in sight is all in sight, and leaves room for a whole flower.
  before = tab.bounding_box(css(".bench")).y - tab.bounding_box(css(".stage")).y
  tab.scroll_by(css("main"), 0.0, 5000.0)
  (stage, bench) = (tab.bounding_box(css(".stage")), tab.bounding_box(css(".bench")))
  has_stayed = bench.y - stage.y < before - 1.0
  if has_stayed {
    expect tab.bounding_box(css(".window")).height <= F64(height)
  }

  hidden = if has_stayed and stage.overlaps(bench) { stage.height } else { 0.0 }
  expect tab.bounding_boxes(css(".mat"))
    .all(mat => mat.height * 216.0 / 260.0 <= F64(height) - hidden)
  tab.scroll_by(css("main"), 0.0, -5000.0)
}

test "any window from 320 by 200 up has room for the picture, the flowers and the controls" {
  set_time_limit(180s)
  tab = open_page()
  tab.click("Pause")
  var dice = random.new(1)
  for _ in 0..20 {
    expect_all_to_be_in_reach(tab, 320 + dice.below(768), 200 + dice.below(512))
  }
}

test "so does a window on either side of each change in the layout" {
  set_time_limit(180s)
  tab = open_page(window: (1280, 800), has_touch: true)
  tab.tap("Pause")
  width = each(320, 447, 559, 639, 640, 699, 700, 1019, 1020)
  for height in [200, 400, 559, 560, width - 1, width, width * 5 / 4 + 1] {
    expect_all_to_be_in_reach(tab, width, height)
  }
}

test "in the smallest window, the album and the questions can be used" {
  set_time_limit(120s)
  tab = open_page(window: (320, 200), has_touch: true)
  for button in ["Pause", "Album", "Begin a new album", "Empty the album", "Close the album"] {
    tab.tap(button)
    wait(1s)  // Two quick taps on one spot count as one.
  }

  start_over(tab)
  expect tab.count(css("dialog[open], .petal")) == 0
}
