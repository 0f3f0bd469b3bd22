import test_tabs { css, wait }
import ./helpers { hand, hand_gutter, open_page, panel, pose_of, with_an_empty_sky, x_of }

with test_tabs

test "the sliders and buttons move the chosen ant's petal, and nobody else's" {
  tab = open_page()
  neighbor = pose_of(tab, "Dot")
  tab.click("Edie")
  expect tab.value("Tilt") == "8"
  tab.type("Tilt", "-30")
  tab.type("Height", "120")
  tab.type("Lean", "40")
  tab.click("Step back")
  wait(1s)
  expect x_of(tab, "Edie") == 396.0 - 16.0
  expect pose_of(tab, "Edie") == [380.0 + 40.0, 308.0 - 120.0, -30.0]
  expect pose_of(tab, "Dot") == neighbor

  tab.click("Put it down")
  expect tab.count(css(".petal[data-name=Edie], .knob")) == 0 and tab.count(css(".petal")) == 2
}

test "once a petal is put down, the next is held afresh" {
  tab = with_an_empty_sky()
  hand_gutter(tab, "Dot", "poppy", 20, 140, 24)
  tab.click("Put it down")
  hand(tab, "Dot", "daisy roof")
  expect panel(tab) == "Dot 0 80 0"
}
