// When a helper comes, and when she goes home.
import test_tabs { BrowserTab, becomes_true, css, wait }
import ./helpers { caption, hand, numbers_in, open_page, start_over, wait_for_helper, x_of }

with test_tabs

test "Bea wobbles under a full bowl until Ada steps in" {
  set_time_limit(120s)
  tab = open_page()
  hand(tab, "Bea", "daisy bowl")
  expect becomes_true(
    15s,
    () => caption(tab) == "Bea’s puddle is too heavy! Here comes Ada to help.",
  )
  expect tab.count(css("[data-name=Bea] .wobbling")) == 1 and tab.count(css(".helping")) == 0
  wait(3s)
  expect tab.count(css(".wobbling")) == 0 and tab.count(css(".helping")) == 1
  expect x_of(tab, "Ada") == 840.0 + 88.0
}

// Hands her these poppy pieces in turn, and pauses once her helper has got to `x`.
fn paused_with_help(name: Str, patterns: [Str], helper: Str, x: F64) -> BrowserTab {
  tab = open_page()
  start_over(tab)
  for pattern in patterns { hand(tab, name, "poppy {pattern}") }

  wait_for_helper(tab, helper, x)
  tab.click("Pause")
  tab
}

test "Ada goes on helping after a slider's Undo, and goes home when Bea's bowl goes" {
  set_time_limit(120s)
  tab = paused_with_help("Bea", ["bowl"], "Ada", 928.0)
  tab.type("Height", "120")
  tab.click("Undo")
  wait(2s)
  expect x_of(tab, "Ada") == 928.0 and tab.count(css(".helping")) == 1

  tab.click(each("Undo", "Put it down"))
  wait(2s)
  expect numbers_in(tab, ".sister[data-name=Ada]", "transform") == [988.0, 448.0, 1.0, 1.0]
  expect tab.count(css(".helping")) == 0
}

test "Edie goes home when Undo gives Fern back her roof" {
  set_time_limit(120s)
  tab = paused_with_help("Fern", ["roof", "bowl"], "Edie", 336.0)
  tab.click("Undo")
  wait(2s)
  expect x_of(tab, "Edie") == 396.0 and tab.count(css(".helping")) == 0

  // The bowl is in hand again, and the roof is Fern's.
  held = tab.attribute(css(".petal[data-name=Fern] .cut-edge"), "d")
  tab.click("Cut a poppy roof")
  expect tab.attribute(css(".lifted .cut-edge"), "d") == held
}

test "Fern goes home when Edie's bowl is replaced, and comes again once the new one is heavy" {
  set_time_limit(120s)
  tab = paused_with_help("Edie", ["bowl"], "Fern", 308.0)
  hand(tab, "Edie", "daisy bowl")
  wait(2s)
  expect x_of(tab, "Fern") == 248.0 and tab.count(css(".helping")) == 0
  tab.click("March on")
  wait_for_helper(tab, "Fern", 308.0)
}
