import test_tabs { becomes_true, css, wait }
import ./helpers { caption, numbers_in, open_page, x_of }

with test_tabs

test "the page opens on a poppy and a cornflower, which dye Clover's cap purple" {
  tab = open_page()
  wait(3s)
  expect tab.texts(css(".name")) == ["Fern", "Edie", "Dot", "Clover", "Bea", "Ada"]
  expect tab.count(css(".petal")) == 3
  expect tab.count(css(".sister[data-name=Clover] .cap [data-hue=purple]")) > 0
  expect tab.count(css(".sister[data-name=Ada] .stain")) == 0
}

test "Bea wobbles under a full bowl until Ada steps in" {
  tab = open_page()
  tab.click("Cut a daisy bowl")
  tab.click("Hand it to Bea")
  expect becomes_true(
    15s,
    () => caption(tab) == "Bea’s puddle is too heavy! Here comes Ada to help.",
  )
  expect tab.count(css("[data-name=Bea] .wobbling")) == 1 and tab.count(css(".helping")) == 0
  wait(3s)
  expect tab.count(css(".wobbling")) == 0 and tab.count(css(".helping")) == 1
  expect x_of(tab, "Ada") == 840.0 + 88.0
}

test "Pip greets Fern, and then waits where the buttercup drips" {
  tab = open_page()
  tab.click("Cut a daisy roof")
  tab.click("Hand it to Ada")
  wait(7s)
  expect caption(tab).starts_with("Little Pip can’t get to Edie without a soaking.")
  expect 302.0 <= numbers_in(tab, ".pip", "transform")[0] < 320.0
  expect tab.count(css(".rainbow")) == 0
}
