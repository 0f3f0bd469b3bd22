import random
import test_tabs { css, wait }
import ./helpers { caption, drag_over, mat, numbers_in, open_page }
import ./rules/point { polar }

with test_tabs

const box = [(-60.0, -20.0), (40.0, -20.0), (40.0, 20.0), (-60.0, 20.0)]

test "an ant hoists the very shape that was drawn, and the flower grows back" {
  set_time_limit(120s)
  tab = open_page()
  drag_over(tab, mat("poppy"), box)
  expect caption(tab).starts_with("Who will carry this piece of poppy?")
  tab.click("Hand it to Bea")

  corners = numbers_in(tab, ".petal[data-name=Bea] .poppy .cut-edge", "d").chunks(2)
  expect (corners.map(corner => corner[0]).max() else 0.0).is_near(50.0, 1.5)
  expect (corners.map(corner => corner[1]).max() else 0.0).is_near(20.0, 1.5)

  // There was only one piece, so the next ant gets nothing.
  tab.click("Ada")
  expect tab.count(css(".petal")) == 4 and tab.count(css(".bite")) == 1
  tab.set_frame_rate(1)
  wait(12s)
  expect tab.count(css(".bite")) == 0
}

test "a click on a flower cuts nothing, and says what to do" {
  tab = open_page()
  tab.click(mat("buttercup"))
  expect caption(tab).starts_with("Nothing came away.") and tab.count(css(".lifted")) == 0
}

test "a second cut puts the first piece back, and so does Escape" {
  tab = open_page()
  tab.click("Cut a poppy roof")
  tab.click("Cut a daisy bowl")
  expect tab.count(css(".bite")) == 1 and tab.count(css(".lifted .cutting.daisy")) == 1
  tab.press_in("Hand it to Ada", "escape")
  expect tab.count(css(".bite, .lifted")) == 0
}

test "a stroke ignores a second finger, and cuts nothing if it's interrupted" {
  tab = open_page()
  tab.finger_down(mat("poppy"), -50.0, -50.0)
  tab.finger_move(mat("poppy"), 50.0, -50.0)
  tab.finger_down(mat("daisy"), 0.0, 0.0, finger: 2)
  tab.finger_up(finger: 2)
  tab.finger_move(mat("poppy"), 50.0, 50.0)
  expect tab.count(css(".mat:has(.poppy) .lasso")) == 1
  tab.cancel_touch()
  expect tab.count(css(".lasso, .lifted")) == 0
}

test "a stroke that begins beside one flower cuts the next one, which it crosses" {
  tab = open_page()
  drag_over(tab, mat("poppy"), [(125.0, -30.0), (200.0, -30.0), (380.0, -30.0), (450.0, -30.0)])
  expect caption(tab).starts_with("Who will carry this piece of cornflower?")
}

test "a loop round the whole poppy takes it, even if it brushes the cornflower on the way" {
  tab = open_page()
  corners = [(-120.0, -120.0), (120.0, -120.0), (170.0, -30.0), (120.0, 120.0), (-120.0, 120.0)]
  drag_over(tab, mat("poppy"), corners + [corners[0]])
  expect caption(tab).starts_with("Who will carry this piece of poppy?")
}

test "a quick line across the poppy cuts the poppy, even if it ends on the cornflower" {
  tab = open_page()
  drag_over(tab, mat("poppy"), [(-125.0, -40.0), (190.0, -40.0)])
  expect caption(tab).starts_with("Who will carry this piece of poppy?")
}

test "a loop round any one flower takes all of it, wherever it begins and however loose it is" {
  set_time_limit(240s)
  tab = open_page()
  tab.click("Pause")
  var dice = random.new(1)
  flowers = ["poppy", "cornflower", "buttercup", "daisy"]
  for at, flower in flowers {
    for begun_on in max(at - 1, 0)..=min(at + 1, 3) {
      // It begins in a gap between two flowers, where one's square ends at 130 and the next begins.
      start = if begun_on == at { 125.0 } else { 135.0 }
      facing = if begun_on > at { 0.0 } else { 180.0 }
      way = if dice.below(2) == 0 { 45.0 } else { -45.0 }
      ring =
        List.filled_by(7, step => polar(125.0 + dice.float() * 70.0, facing + way * F64(step + 1)))
      stroke = [polar(start, facing)] + ring + [polar(start + 40.0, facing)]
      shift = F64(at - begun_on) * 260.0
      drag_over(tab, mat(flowers[begun_on]), stroke.map(spot => (spot.x + shift, spot.y)))

      expect caption(tab).starts_with("Who will carry this piece of {flower}?")
      xs = numbers_in(tab, ".bite", "d").chunks(2).map(corner => corner[0])
      expect xs.any(x => x < -100.0) and xs.any(x => x > 100.0)
      tab.press_in("Hand it to Ada", "escape")
    }
  }
}
