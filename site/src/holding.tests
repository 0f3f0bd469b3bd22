// Holding a piece on a touch screen, and putting it back.
import random
import test_tabs { BrowserTab, css }
import ./helpers { caption, drag_over, five_pointed_star, mat, open_page }
import ./rules/point { polar }

with test_tabs

fn swipe(tab: BrowserTab, target: Str, points: [(F64, F64)]) {
  tab.finger_down(target, points[0].0, points[0].1)
  for (x, y) in points[1..] { tab.finger_move(target, x, y) }
  tab.finger_up()
}

fn with_a_star_in_hand() -> BrowserTab {
  tab = open_page(window: (390, 800), has_touch: true)
  tab.tap("Pause")
  swipe(tab, mat("buttercup"), five_pointed_star())
  tab
}

// The outline of the piece that's in hand.
fn in_hand(tab: BrowserTab, flower: Str) -> Text? {
  outline = css(".lifted .{flower} .cut-edge")
  if tab.count(outline) == 0 { none } else { tab.attribute(outline, "d") }
}

test "a swipe over the cornflower scrolls the page, and the star can still be dragged to Edie" {
  set_time_limit(120s)
  tab = with_a_star_in_hand()
  (star, top) = (in_hand(tab, "buttercup"), tab.bounding_box(css(".bench")).y)
  swipe(tab, mat("cornflower"), [(20.0, 105.0), (20.0, -125.0)])
  expect star is not none and in_hand(tab, "buttercup") == star
  expect tab.bounding_box(css(".bench")).y < top - 50.0
  expect tab.count(css("#mat-cornflower .bite")) == 0

  tab.finger_down(mat("buttercup"), 0.0, -12.0)
  tab.finger_move(css(".scene"), 396.0, 390.0)
  tab.finger_up()
  expect tab.attribute(css(".petal[data-name=Edie] .buttercup .cut-edge"), "d") == star
}

test "nothing that a finger draws on any flower costs the piece that's in hand" {
  set_time_limit(240s)
  tab = open_page(window: (1280, 800), has_touch: true)
  tab.tap("Pause")
  tab.tap("Cut a poppy gutter")
  gutter = in_hand(tab, "poppy")
  var dice = random.new(1)
  for flower in ["poppy", "cornflower", "buttercup", "daisy"] {
    // A tap, a line and a loop. None begins on the piece, and some begin before it's cut.
    for corners in [0, 1, 4] {
      for is_cut_meanwhile in [false, true] {
        if is_cut_meanwhile { tab.press_in("Hand it to Ada", "escape") }
        tab.finger_down(mat(flower), 0.0, 100.0)
        if is_cut_meanwhile { tab.press_in("Cut a poppy gutter", "enter") }
        for corner in 1..=corners {
          spot = polar(112.0, 60.0 + 360.0 * F64(corner) / F64(corners + 1) + dice.float() * 60.0)
          tab.finger_move(mat(flower), spot.x, spot.y)
          expect tab.count(css(".lasso, .cut-line")) == 0
        }

        tab.finger_up()
        expect gutter is not none and in_hand(tab, "poppy") == gutter
        expect tab.count(css(".bite")) == 1 and caption(tab).starts_with("Who will carry")
      }
    }
  }
}

test "\"Put it back\" empties the hand, shifts no flower, and is nothing to undo" {
  set_time_limit(120s)
  tab = with_a_star_in_hand()
  flowers = tab.bounding_boxes(css(".mat"))
  tab.tap("Put it back")
  expect tab.count(css(".lifted, .bite")) == 0 and not tab.is_visible("Put it back")
  expect tab.is_disabled("Undo") and tab.bounding_boxes(css(".mat")) == flowers

  swipe(tab, mat("cornflower"), [(20.0, 105.0), (20.0, -125.0)])
  expect in_hand(tab, "cornflower") is not none and tab.is_visible("Put it back")
  expect tab.bounding_boxes(css(".mat")) == flowers
}

test "a mouse or a ready-made button still cuts a second piece in place of the first" {
  set_time_limit(120s)
  tab = with_a_star_in_hand()
  drag_over(tab, mat("cornflower"), [(20.0, 105.0), (20.0, -125.0)])
  expect in_hand(tab, "cornflower") is not none and tab.count(css(".lifted")) == 1
  tab.tap("Cut a poppy bowl")
  expect in_hand(tab, "poppy") is not none and tab.count(css(".lifted")) == 1
}
