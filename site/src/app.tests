import test_tabs { css, open_tab, wait }

with test_tabs

test "the page opens on a poppy and a cornflower, which dye Clover's cap purple" {
  tab = open_tab("/")
  wait(3s)
  expect tab.texts(css(".name")) == ["Fern", "Edie", "Dot", "Clover", "Bea", "Ada"]
  expect tab.count(css(".petal")) == 3
  expect tab.count(css(".sister[data-name=Clover] .cap [data-hue=purple]")) > 0
  expect tab.count(css(".sister[data-name=Ada] .stain")) == 0
}
