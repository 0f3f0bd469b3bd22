import test_tabs { BrowserTab, becomes_true, css, wait }
import ./helpers {
  drag_over, hand, mat, numbers_in, open_page, start_over, with_an_empty_sky, x_of,
}

with test_tabs

test "a piece shows the part of the flower that it was cut from" {
  tab = open_page()
  drag_over(tab, mat("poppy"), [(10.0, -60.0), (70.0, -60.0), (70.0, 0.0), (10.0, 0.0)])
  shift = numbers_in(tab, ".lifted g:has(> .blossom)", "transform")
  expect shift[0].is_near(-40.0, 1.5) and shift[1].is_near(30.0, 1.5)
}

test "drips and stains are drawn in their own colors, on the garments that were splashed" {
  tab = open_page()
  wait(1s)
  expect tab.attribute(css(".rain [data-hue=purple]"), "stroke") == "#8e3fc4"
  expect tab.attribute(css(".rain [data-hue=clear]"), "stroke") == "#a9cbd8"
  expect tab.count(css("[data-name=Edie] .skirt :is([fill='#f6c21a'], [fill='#f5821f'])")) == 4
  expect tab.count(css("[data-name=Edie] .stain")) == 4
}

test "the path glows under a lone petal, from one end of it to the other" {
  tab = open_page()
  start_over(tab)
  drag_over(tab, mat("daisy"), [(-50.0, -20.0), (50.0, -20.0), (50.0, 20.0), (-50.0, 20.0)])
  tab.click("Hand it to Bea")
  wait(2s)
  expect numbers_in(tab, ".shelter", "x")[0].is_near(840.0 - 50.0, 4.0)
  expect numbers_in(tab, ".shelter", "width")[0].is_near(100.0, 8.0)
}

fn is_glowing_at(tab: BrowserTab, x: F64) -> Bool {
  tab.count(css(".shelter")) == 1
    and 0.0 < x - numbers_in(tab, ".shelter", "x")[0] < numbers_in(tab, ".shelter", "width")[0]
}

test "the glow stands still in a pause" {
  set_time_limit(120s)
  tab = with_an_empty_sky()
  hand(tab, "Dot", "poppy bowl")
  wait(2s)
  expect tab.count(css(".shelter")) == 0
  tab.click("March on")
  wait(3s)
  expect is_glowing_at(tab, x_of(tab, "Dot"))

  tab.click("Pause")
  tab.click("Put it down")
  wait(3s)
  expect is_glowing_at(tab, x_of(tab, "Dot"))
  tab.click("March on")
  expect becomes_true(1s, () => tab.count(css(".shelter")) == 0)
}

test "a sister's petal is drawn over those of the sisters ahead of her, as the water has it" {
  tab = open_page()
  in_order = ".petal[data-name=Dot] ~ .petal[data-name=Edie] ~ .petal[data-name=Fern]"
  expect tab.count(css(in_order)) == 1
}
