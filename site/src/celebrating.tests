import json
import test_tabs { BrowserTab, becomes_true, css, wait }
import ./helpers {
  caption, is_granted, numbers_in, open_page, pour_red_on_clover, roof_with_bowls, saved_album,
  start_over, wishes_shown,
}
import ./rules/helpers as rule_helpers { dressed_for, with_granted }

with test_tabs

// Round 1, with every wish but Clover's.
fn all_but_clover() -> Album {
  var album = with_granted(3)
  for id in [4, 5] { expect album.behold(id, dressed_for(wish_of(0, id)), 0) }
  album
}

// Round 3 with all six granted, and a roof on its way up.
fn before_the_finale() -> BrowserTab {
  var album = with_granted(17)
  expect album.behold(5, dressed_for(wish_of(2, 5)), 0)
  tab = open_page(saved: json.encode(album))
  start_over(tab)
  roof_with_bowls(tab)
  tab
}

test "the caption names everyone whose wish is granted together" {
  expect words_for(false, [3, 0, 2], with_granted(4))
    == "Wishes are granted for Fern, Dot and Clover!"
  expect words_for(true, [2], with_granted(6))
    == "Pip leads, and page 1 is sealed! Dot’s wish for a pink skirt is granted!"
}

test "Clover celebrates her wish, and not again when her stockings are red again" {
  set_time_limit(180s)
  tab = open_page()
  start_over(tab)
  pour_red_on_clover(tab)
  expect becomes_true(10s, () => is_granted(tab, "Clover"))
  expect caption(tab) == "Clover’s wish for red stockings is granted!"
  expect tab.count(css("[data-name=Clover] .dancing")) == 1 and tab.count(css(".dancing")) == 1
  first = saved_album(tab)

  tab.reload()
  tab.set_frame_rate(10)
  start_over(tab)
  pour_red_on_clover(tab)
  tab.click("Clover")
  always(
    () => tab.count(css(".dancing")) == 0,
    () => {
      expect becomes_true(10s, () => tab.texts(css(".progress")) == ["4 of 4"])
    },
  )
  expect is_granted(tab, "Clover")
    and not caption(tab).contains("granted")
    and saved_album(tab) == first
}

test "the sixth wish asks for a roof, and Pip's trip under it begins round 2" {
  set_time_limit(240s)
  tab = open_page(saved: json.encode(all_but_clover()))
  start_over(tab)
  pour_red_on_clover(tab)
  expect becomes_true(10s, () => is_granted(tab, "Clover"))
  expect caption(tab) == "Clover’s wish for red stockings is granted! Now make a roof for Pip."
  wait(7s)
  expect caption(tab).contains("Make a roof for Pip") and tab.count(css(".dancing")) == 0

  tab.reload()
  tab.set_frame_rate(10)
  expect tab.count(css(".check")) == 6 and saved_album(tab).seals == 0
  expect caption(tab).contains("Make a roof for Pip")
  start_over(tab)
  roof_with_bowls(tab)
  expect becomes_true(20s, () => tab.count(css(".rainbow")) == 1)
  expect caption(tab) == "Pip leads, and page 1 is sealed! Her sisters have six new wishes."
  expect wishes_shown(tab)[0] == "Fern wishes for purple stockings" and saved_album(tab).seals == 1
  expect tab.count(css(".check")) == 0 and tab.count(css(".petal")) == 6
  expect numbers_in(tab, ".rain [data-hue=red] .pooled", "d").size > 24
}

test "round 3 ends in a finale, and play goes on without wishes" {
  set_time_limit(240s)
  tab = before_the_finale()
  expect becomes_true(20s, () => tab.count(css(".finale")) == 1)
  expect caption(tab).starts_with("All eighteen wishes have come true")
  expect tab.count(css(".card-on-string")) == 18 and tab.count(css(".dancing")) == 6
  expect tab.count(css(".bubble")) == 0 and saved_album(tab) == with_granted(18)

  tab.click("Little Pip")
  tab.click("Send her to the back")
  wait(21s)
  expect tab.count(css(".finale, .finale-meadow, .dancing")) == 0
  expect becomes_true(10s, () => caption(tab).ends_with("and now she leads the way!"))

  tab.reload()
  tab.click("Clover")
  expect tab.count(css(".bubble, .finale")) == 0 and tab.count(css("[data-name=Clover] .stain")) > 0
  expect tab.texts(css(".wish")) == ["All her wishes have come true."]
}

// A test's waits don't move CSS animations on, but one that's running has stars of several sizes.
test "with reduced motion, a celebration's stars show at rest" {
  set_time_limit(240s)
  tab = open_page()
  start_over(tab)
  pour_red_on_clover(tab)
  expect becomes_true(10s, () => is_granted(tab, "Clover"))
  for is_reduced in [false, true] {
    tab.set_reduced_motion(is_reduced)
    stars = tab.bounding_boxes(css(".stars .star"))
    expect (stars.size == 9 and stars.all(star => 21.0 < star.width < 32.0)) == is_reduced
  }
}
