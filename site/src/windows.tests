// How the page is laid out, in windows of every size.
import json
import random
import test_tabs { BoundingBox, BrowserTab, css, wait }
import ./helpers { is_within, open_page, pose_of, sister_names, start_over }
import ./rules/helpers as rule_helpers { with_granted }

with test_tabs

fn screen(width: Int, height: Int) -> BoundingBox {
  BoundingBox { x: 0.0, y: 0.0, width: F64(width), height: F64(height) }
}

fn expect_a_picture_to_play_in(tab: BrowserTab) {
  // The frame's border takes up to 5.
  frame = tab.bounding_box(css(".window"))
  expect frame.width >= 265.0 and not tab.overflows_horizontally(css("html"))
  if tab.is_visible(css(".swipe")) { expect is_within(tab.bounding_box(css(".swipe")), frame) }
}

test "a window gets the layout that layouts.css names" {
  set_time_limit(120s)
  tab = open_page()
  tab.click("Pause")

  // Each has its size, its flowers in a row, whether they're under the picture, and if that stays.
  for (width, height, across, is_under, stays) in [
    (1020, 400, 4, true, false),  // Wide
    (700, 560, 4, true, false),   // Tall
    (699, 699, 2, true, true),    // Upright
    (400, 500, 2, true, true),    // Upright
    (640, 559, 2, false, true),   // Sideways
    (401, 500, 2, true, false),   // Cramped
    (699, 698, 2, true, false),   // Squarish
  ] {
    tab.resize(width, height)
    (mats, stage) = (tab.bounding_boxes(css(".mat")), tab.bounding_box(css(".stage")))
    expect mats.count(mat => mat.y == mats[0].y) == across
    expect (mats[0].y >= stage.y + stage.height) == is_under
    tab.scroll_by(css("main"), 0.0, 5000.0)
    expect (tab.bounding_box(css(".stage")).y > -1.0) == stays
    tab.scroll_by(css("main"), 0.0, -5000.0)
  }
}

test "in a small, wide window the ants can be seen, given a bowl, and tilted" {
  set_time_limit(120s)
  (width, height) = each((412, 400), (427, 267), (390, 380), (320, 200), (568, 320))
  tab = open_page(window: (width, height), has_touch: true)
  tab.tap("Pause")
  expect_a_picture_to_play_in(tab)
  tab.tap("Cut a poppy bowl")
  tab.tap("Hand it to Ada")
  tab.type("Tilt", "20")
  wait(500ms)
  expect pose_of(tab, "Ada")[2] == 20.0
  tab.tap("Undo")
  wait(500ms)
  expect pose_of(tab, "Ada")[2] == 0.0
  expect_a_picture_to_play_in(tab)
}

test "on a phone, either way up, the picture is large and stays in sight" {
  set_time_limit(120s)
  (width, height, shown, whole) = each((390, 800, 362.0, 740.0), (844, 390, 468.0, 715.2))
  tab = open_page(window: (width, height), has_touch: true)
  tab.tap("Pause")
  tab.scroll_by(css(".caption"), 0.0, 2000.0)
  frame = tab.bounding_box(css(".window"))
  expect frame.width == shown and tab.bounding_box(css(".scene")).width.is_near(whole, 0.1)
  expect is_within(frame, screen(width, height)) and tab.bounding_box(css("h1")).y < 0.0
}

// None hides the middle of another.
fn are_apart(boxes: [BoundingBox]) -> Bool {
  boxes.all(box => {
    (x, y) = (box.x + box.width / 2.0, box.y + box.height / 2.0)
    boxes.count(other => other.overlaps(BoundingBox { x, y, width: 0.1, height: 0.1 })) == 1
  })
}

fn expect_all_to_be_in_reach(tab: BrowserTab, width: Int, height: Int) {
  tab.resize(width, height)
  expect_a_picture_to_play_in(tab)

  // Scrolling down brings each control into sight, and the picture slides to each name.
  controls = tab.bounding_boxes(css("button:not(.name), input"))
  expect controls.all(box => 0.0 <= box.x and box.x + box.width <= F64(width))
  expect are_apart(controls) and are_apart(tab.bounding_boxes(css(".name")))

  // A picture that stays in sight is all in sight, and leaves room for a whole flower.
  before = tab.bounding_box(css(".bench")).y - tab.bounding_box(css(".stage")).y
  tab.scroll_by(css("main"), 0.0, 5000.0)
  (stage, bench) = (tab.bounding_box(css(".stage")), tab.bounding_box(css(".bench")))
  has_stayed = bench.y - stage.y < before - 1.0
  if has_stayed {
    expect tab.bounding_box(css(".window")).height <= F64(height)
  }

  hidden = if has_stayed and stage.overlaps(bench) { stage.height } else { 0.0 }
  expect tab.bounding_boxes(css(".mat"))
    .all(mat => mat.height * 216.0 / 260.0 <= F64(height) - hidden)
  tab.scroll_by(css("main"), 0.0, -5000.0)
}

test "any window from 320 by 200 up has room for the picture, the flowers and the controls" {
  set_time_limit(180s)
  tab = open_page()
  tab.click("Pause")
  var dice = random.new(1)
  for _ in 0..20 {
    expect_all_to_be_in_reach(tab, 320 + dice.below(768), 200 + dice.below(512))
  }
}

test "so does a window on either side of each change in the layout" {
  set_time_limit(180s)
  tab = open_page(window: (1280, 800), has_touch: true)
  tab.tap("Pause")
  width = each(320, 447, 559, 639, 640, 699, 700, 1019, 1020)
  for height in [200, 400, 559, 560, width - 1, width, width * 5 / 4 + 1] {
    expect_all_to_be_in_reach(tab, width, height)
  }
}

test "the page fits a phone" {
  tab = open_page()
  tab.resize(390, 800)
  expect not tab.overflows_horizontally(css("html"))
}

test "on a phone, a petal is in sight while its slider is moved" {
  set_time_limit(180s)
  tab = open_page()
  tab.click("Pause")
  (width, height) = each((390, 800), (390, 660), (320, 568), (844, 390))
  tab.resize(width, height)
  for name in ["Dot", "Fern"] {
    if name != "Dot" { tab.click(name) }
    tab.scroll_by(css(".caption"), 0.0, 2000.0)
    tab.type("Tilt", "-25")
    wait(500ms)
    expect pose_of(tab, name)[2] == -25.0
    (picture, sliders) = (tab.bounding_box(css(".window")), tab.bounding_box(css(".sliders")))
    expect is_within(picture, screen(width, height)) and is_within(sliders, screen(width, height))
    expect not sliders.overlaps(tab.bounding_box(css(".stage")))
    expect is_within(tab.bounding_box(css(".petal[data-name={name}] .cut-edge")), picture)
    expect not tab.overflows_horizontally(css("html"))
  }
}

test "on a phone, the words about swiping are whole until the picture slides, and then gone" {
  set_time_limit(120s)
  tab = open_page()
  tab.click("Pause")
  (width, height) = each((390, 800), (320, 568))
  tab.resize(width, height)
  for is_swiped in [false, true] {
    expect is_within(tab.bounding_box(css(".swipe")), tab.bounding_box(css(".window")))
    if is_swiped { tab.scroll_by(css(".window"), 30.0, 0.0) } else { tab.type("Tilt", "-25") }
    wait(500ms)
    expect not tab.is_visible(css(".swipe")) and tab.is_enabled("Undo")
    tab.scroll_by(css(".window"), -400.0, 0.0)
    wait(500ms)
  }
}

test "on a phone Undo fits beside Pause, and slides the picture to the sister" {
  set_time_limit(120s)
  tab = open_page(has_touch: each(false, true))
  tab.resize(390, 800)
  (undo, pause) = (tab.bounding_box("Undo"), tab.bounding_box("Pause"))
  expect undo.y == pause.y and 0.0 <= pause.x - (undo.x + undo.width) <= 8.0
  expect undo.y < tab.bounding_box("Downpour").y + 8.0
    and not tab.overflows_horizontally(css("html"))

  tab.click("Pause")
  tab.type("Tilt", "-25")
  tab.scroll_by(css(".window"), -400.0, 0.0)
  tab.click("Undo")
  wait(1s)
  petal = tab.bounding_box(css(".petal[data-name=Dot] .cut-edge"))
  expect 14.0 < petal.x and petal.x + petal.width < 376.0
}

test "\"Put it back\" is in the picture in any window, clear of the words about swiping" {
  set_time_limit(120s)
  tab = open_page(window: (1280, 800), has_touch: true)
  tab.tap("Pause")
  tab.tap("Cut a daisy bowl")
  for (width, height) in [(1280, 800), (390, 800), (320, 200), (640, 360), (1000, 200)] {
    tab.resize(width, height)
    button = tab.bounding_box("Put it back")
    expect is_within(button, tab.bounding_box(css(".window")))
    if width < 1020 { expect not button.overlaps(tab.bounding_box(css(".swipe"))) }
  }
}

test "the panel fits beside the flowers and on a phone, with room to press each stain" {
  set_time_limit(120s)

  // The look's own buttons are taller on a touch screen.
  (has_touch, tallest) = each((false, 220.0), (true, 230.0))
  tab = open_page(has_touch: has_touch)
  tab.click("Pause")
  for (width, height) in [(1280, 720), (390, 800), (320, 640)] {
    tab.resize(width, height)
    tab.click("Ada")
    when_plain = tab.bounding_boxes(css(".garments button"))
    tab.click("Clover")
    (panel, buttons) =
      (tab.bounding_box(css(".panel")), tab.bounding_boxes(css(".garments button")))
    expect buttons == when_plain and buttons.size == 18
    expect not tab.overflows_horizontally(css("html"))
    for at, box in buttons {
      expect box.width >= 24.0 and box.height >= 24.0
      expect panel.x < box.x and box.x + box.width < panel.x + panel.width
      expect not buttons[..at].any(other => other.overlaps(box))
    }

    if width == 1280 {
      flowers = tab.bounding_box(css(".flower-bed"))
      expect panel.y == flowers.y and panel.height < tallest
    }
  }
}

test "the panel has room for every wish, and its controls never move" {
  set_time_limit(240s)
  (width, height) = each((1280, 720), (360, 740), (320, 640))
  tab = open_page()
  tab.click("Pause")
  tab.resize(width, height)
  tab.click("Fern")
  panel = tab.bounding_box(css(".panel"))
  expect width < 1280 or panel.y + panel.height <= 720.0
  for count in [6, 12, 17, 18] {
    tab.store(:local, "album", json.encode(with_granted(count)))
    for name in sister_names {
      tab.press_in(name, "enter")
      expect tab.bounding_box(css(".panel")).height == panel.height
    }

    if count == 17 {
      expect tab.texts(css(".wish"))
        == ["She wishes for fawn feelers, from poppy, cornflower, buttercup and daisy. 0 of 3"]
    }
  }
}

test "the hint about stains stands clear of the garments' names" {
  set_time_limit(120s)
  tab = open_page()
  tab.click("Pause")
  for (width, height) in [(1280, 720), (390, 800)] {
    tab.resize(width, height)
    for (name, words) in [("Ada", "Plain, so far."), ("Clover", "Pick a stain")] {
      tab.press_in(name, "enter")
      hint = tab.bounding_box(css(".panel p span", showing: words))
      expect tab.bounding_boxes(css(".garment > span"))
        .all(box => box.y >= hint.y + hint.height + 5.0)
    }
  }
}

test "the album fits a phone" {
  set_time_limit(120s)
  tab = open_page(saved: json.encode(with_granted(18)))
  tab.click("Pause")
  tab.click("Album")
  for (width, height) in [(390, 800), (320, 640), (800, 360)] {
    tab.resize(width, height)
    box = tab.bounding_box(css(".album"))
    expect box.x >= 0.0
      and box.x + box.width <= F64(width)
      and box.y >= 0.0
      and box.y + box.height <= F64(height)
    expect not tab.overflows_horizontally(css("html, .album, .album li, [role=tablist]"))
  }

  tab.click("Begin a new album")
  expect tab.is_visible("Empty the album")
}

test "in the smallest window, the album and the questions can be used" {
  set_time_limit(120s)
  tab = open_page(window: (320, 200), has_touch: true)
  for button in ["Pause", "Album", "Begin a new album", "Empty the album", "Close the album"] {
    tab.tap(button)
    wait(1s)  // Two quick taps on one spot count as one.
  }

  start_over(tab)
  expect tab.count(css("dialog[open], .petal")) == 0
}
