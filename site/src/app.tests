import test_tabs { css, wait }
import ./helpers { caption, open_page, pose_of, sister_names, start_over }

with test_tabs

test "the page opens on a poppy and a cornflower, which dye Clover's cap purple" {
  tab = open_page()
  wait(3s)
  expect tab.texts(css(".name")) == sister_names
  expect tab.count(css(".petal")) == 3
  expect tab.count(css(".sister[data-name=Clover] .cap [data-hue=purple]")) > 0
  expect tab.count(css(".sister[data-name=Ada] .stain")) == 0
}

test "a pause holds the rain still, but a petal can still be tilted" {
  tab = open_page()
  rain = css(".rain [data-hue=clear] .moving")
  tab.click("Pause")
  before = tab.attribute(rain, "d")
  wait(1s)
  expect tab.attribute(rain, "d") == before
  tab.type("Tilt", "-10")
  wait(1s)
  expect pose_of(tab, "Dot")[2] == -10.0

  tilted = tab.attribute(rain, "d")
  tab.click("March on")
  wait(1s)
  expect tab.attribute(rain, "d") != tilted
}

test "with reduced motion the page opens paused, and then says how to begin" {
  tab = open_page(is_motion_reduced: true)
  expect caption(tab)
    == "The rain is holding its breath. Arrange things as you like, and then march on."
  tab.click("March on")
  expect caption(tab) == "Draw a bite out of a flower, and hand the piece to an ant."
}

test "starting over asks first, leaves the ants plain, and keeps the weather" {
  tab = open_page()
  tab.click("Drizzle")
  tab.click("Start over")
  tab.click("Cancel")
  expect tab.count(css(".petal")) == 3
  tab.click("Cut a daisy roof")
  start_over(tab)
  wait(4s)
  expect tab.count(css(".petal, .stain, .lifted, .shelter")) == 0 and tab.count(css(".sister")) == 6

  // Eighteen drips land each second, and each splash lasts for a second and a half.
  expect 22 <= tab.count(css(".splashes path")) <= 32
}

test "the page survives random use on a phone" {
  set_time_limit(180s)
  tab = open_page()
  tab.resize(390, 800)
  tab.click("Pause")
  tab.run_random_steps(25)
}
