import test_tabs { css, wait }
import ./helpers {
  is_granted, numbers_in, open_page, pour_red_on_clover, start_over, wishes_shown, x_of,
}

with test_tabs

test "a first visit shows round 1's wishes, behind every ant and petal" {
  tab = open_page()
  expect wishes_shown(tab) == [
    "Fern wishes for a red skirt", "Edie wishes for a blue cap", "Dot wishes for a yellow vest",
    "Clover wishes for red stockings", "Bea wishes for blue feelers", "Ada wishes for a yellow cap",
  ]
  expect tab.count(css(".bubble[data-name=Dot] [data-garment=vest][fill='#f6c21a']")) == 1
  expect tab.count(css(".bubble .cloth")) == 6 and tab.count(css(".check")) == 0
  expect tab.count(css(".bubble ~ .sister")) == 6
  expect tab.count(css(":is(.sister, .petal, .stalk, .pip) ~ .bubble")) == 0
}

test "Clover's panel counts her red stripes, and her wish stays granted whatever happens next" {
  set_time_limit(180s)
  tab = open_page()
  start_over(tab)
  pour_red_on_clover(tab)
  tab.click("Clover")
  expect tab.texts(css(".wish")) == ["She wishes for red stockings, from poppy. 0 of 4"]
  var counts = List<Text>()
  for _ in 0..80 {
    count = tab.texts(css(".progress"))[0]
    if counts.last() != count { counts.push(count) }
    expect is_granted(tab, "Clover") == (count == "4 of 4")
    if count == "4 of 4" { break }
    wait(100ms)
  }

  expect counts == ["0 of 4", "1 of 4", "2 of 4", "3 of 4", "4 of 4"]
  expect wishes_shown(tab)[3] == "Clover’s wish for red stockings is granted"
  expect tab.count(css(".check")) == 1

  for _ in 0..4 { tab.click("Step forward") }
  wait(1s)
  expect tab.texts(css(".name")) == ["Fern", "Edie", "Dot", "Bea", "Clover", "Ada"]
  expect numbers_in(tab, ".bubble[data-name=Clover]", "transform")[0] == x_of(tab, "Clover") - 46.0
  expect is_granted(tab, "Clover") and not is_granted(tab, "Bea")

  start_over(tab)
  expect is_granted(tab, "Clover")
  expect tab.texts(css(".wish")) == ["Wish granted: red stockings, from poppy. 0 of 4"]
}
