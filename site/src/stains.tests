import test_tabs { BrowserTab, becomes_true, css, wait }
import ./helpers { caption, open_page }

with test_tabs

// The panel's buttons that offer a stain of this color on the garment.
fn offers(garment: Str, hue: Str) -> Text {
  ".panel button:enabled[aria-label*='her {garment}']:has([data-hue={hue}])"
}

fn controls(tab: BrowserTab) -> List<(F64, F64)> {
  tab.bounding_boxes(css(".panel button")).map(box => (box.x, box.y))
}

test "a red stain and a later blue one each have their own replay, until the red rinses out" {
  set_time_limit(180s)
  tab = open_page()
  tab.click("Start over")
  tab.click("Rinse everyone")
  tab.click("Clover")
  when_plain = controls(tab)

  (red, blue) = (css(offers("stockings", "red")), css(offers("stockings", "blue")))
  for (flower, stain) in [("poppy", red), ("cornflower", blue)] {
    tab.click("Cut a {flower} gutter")
    tab.click("Hand it to Dot")
    tab.type("Tilt", "20")
    tab.type("Lean", "24")
    tab.click("Clover")
    expect becomes_true(10s, () => tab.count(stain) > 0)
  }

  tab.click("Pause")
  expect tab.count(red) > 0 and controls(tab) == when_plain
  first_red = "Follow the drip on her stockings, stripe 1, red"
  tab.click(first_red)
  expect caption(tab) == "This drip fell clear, ran across poppy, and dyed Clover’s stockings red."
  tab.press_in(blue, "enter")
  expect caption(tab)
    == "This drip fell clear, ran across cornflower, and dyed Clover’s stockings blue."

  tab.click("Dot")
  tab.click("Put it down")
  tab.click("Clover")
  tab.click("Downpour")
  tab.click("March on")
  expect becomes_true(60s, () => tab.count(red) == 0)
  expect tab.is_disabled("Follow the drip on her stockings, stripe 1, plain")
  expect controls(tab) == when_plain
}
