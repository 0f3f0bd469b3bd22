import test_tabs { becomes_true, css, wait }
import ./helpers { caption, hand, numbers_in, open_page, pose_of, sister_names, x_of }

with test_tabs

test "the sliders and buttons move the chosen ant's petal, and nobody else's" {
  tab = open_page()
  neighbor = pose_of(tab, "Dot")
  tab.click("Edie")
  expect tab.value("Tilt") == "8"
  tab.type("Tilt", "-30")
  tab.type("Height", "120")
  tab.type("Lean", "40")
  tab.click("Step back")
  wait(1s)
  expect x_of(tab, "Edie") == 396.0 - 16.0
  expect pose_of(tab, "Edie") == [380.0 + 40.0, 308.0 - 120.0, -30.0]
  expect pose_of(tab, "Dot") == neighbor

  tab.click("Put it down")
  expect tab.count(css(".petal[data-name=Edie], .knob")) == 0 and tab.count(css(".petal")) == 2
}

test "Pip can't be given a piece, which stays in hand" {
  tab = open_page()
  tab.click("Cut a poppy roof")
  tab.click("Little Pip")
  expect caption(tab).starts_with("Pip is too little") and tab.count(css(".lifted")) == 1
}

test "a whole roof brings Pip to the front under a rainbow, and she can go round again" {
  set_time_limit(180s)
  tab = open_page()
  for rank, name in sister_names {
    hand(tab, name, "poppy gutter")
    tab.type("Tilt", if rank < 3 { "-14" } else { "14" })
    tab.type("Height", "{[50, 110, 170, 150, 100, 50][rank]}")
    tab.type("Lean", "{[-24, -12, 0, 40, 0, 8][rank]}")
  }

  expect becomes_true(25s, () => tab.count(css(".rainbow")) == 1)
  expect caption(tab) == "Pip has touched feelers with everyone, and now she leads the way!"
  expect numbers_in(tab, ".pip", "transform")[0] > x_of(tab, "Ada")
  expect tab.count(css(".shelter")) == 1 and numbers_in(tab, ".shelter", "width")[0] > 950.0

  tab.click("Little Pip")
  expect tab.has_text(css(".panel"), "with 6 of her 6 sisters")
  tab.click("Send her to the back")
  wait(3800ms)
  expect tab.has_text(css(".panel"), "with 0 of her 6 sisters") and tab.count(css(".rainbow")) == 0
}

test "a stain's drip can be followed from the cloud, over the petals, to the garment" {
  set_time_limit(120s)
  tab = open_page()
  tab.click("Clover")
  expect tab.count(css("[aria-label=skirt] button:disabled")) == 4

  // Blue drips land on her too.
  purple_spot = "Follow the drip on her cap, spot 2, purple"
  expect becomes_true(5s, () => tab.is_visible(purple_spot))
  tab.click(purple_spot)
  expect caption(tab)
    == "This drip fell clear, ran across poppy, then cornflower, and dyed Clover’s cap purple."

  wait(3s)
  expect numbers_in(tab, ".trail [data-hue=clear]", "d")[1] < 10.0
  expect tab.count(css(".trail [data-hue=clear] + [data-hue=red] + [data-hue=purple]")) == 1
  expect numbers_in(tab, ".trail circle", "cx")[0].is_near(652.0 + 17.0, 21.0)
  expect numbers_in(tab, ".trail circle", "cy")[0].is_near(448.0 - 99.0, 10.0)
  wait(4s)
  expect tab.count(css(".trail")) == 0
}
