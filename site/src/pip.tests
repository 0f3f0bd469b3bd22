// Pip's way to the front.
import test_tabs { becomes_true, css, wait }
import ./helpers { caption, hand, numbers_in, open_page, sister_names, x_of }

with test_tabs

test "Pip greets Fern, and then waits where the buttercup drips" {
  set_time_limit(120s)
  tab = open_page()
  hand(tab, "Ada", "daisy roof")
  wait(7s)
  expect caption(tab).starts_with("Little Pip can’t get to Edie without a soaking.")
  expect 302.0 <= numbers_in(tab, ".pip", "transform")[0] < 320.0
  expect tab.count(css(".rainbow")) == 0

  // The leak is between Fern and Edie, and is marked more widely than the drips that come through.
  expect tab.count(css(".leak")) == 1 and tab.name_of(css(".leak")) == "The leak that stops Pip"
  expect 328.0 <= numbers_in(tab, ".leak", "transform")[0] < 346.0
  expect numbers_in(tab, ".leak .shaft", "width")[0] >= 18.0
}

test "a whole roof brings Pip to the front under a rainbow, and she can go round again" {
  set_time_limit(180s)
  tab = open_page()
  for rank, name in sister_names {
    hand(tab, name, "poppy gutter")
    tab.type("Tilt", if rank < 3 { "-14" } else { "14" })
    tab.type("Height", "{[50, 110, 170, 150, 100, 50][rank]}")
    tab.type("Lean", "{[-24, -12, 0, 40, 0, 8][rank]}")
  }

  expect becomes_true(25s, () => tab.count(css(".rainbow")) == 1)
  expect caption(tab) == "Pip has touched feelers with everyone, and now she leads the way!"
  expect numbers_in(tab, ".pip", "transform")[0] > x_of(tab, "Ada")
  expect tab.count(css(".shelter")) == 1 and numbers_in(tab, ".shelter", "width")[0] > 950.0

  tab.click("Little Pip")
  expect tab.has_text(css(".panel"), "with 6 of her 6 sisters")
  tab.click("Send her to the back")
  wait(3800ms)
  expect tab.has_text(css(".panel"), "with 0 of her 6 sisters") and tab.count(css(".rainbow")) == 0
}
