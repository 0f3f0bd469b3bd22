import test_tabs { BrowserTab, becomes_true, css, wait }
import ./helpers { caption, hand, numbers_in, open_page, sister_names, start_over }
import ./rules/figure { Garment }
import ./rules/ink { Hue }

with test_tabs

test "a stain's drip can be followed from the cloud, over the petals, to the garment" {
  set_time_limit(120s)
  tab = open_page()
  tab.click("Clover")
  expect tab.count(css("[aria-label=skirt] button:disabled")) == 4

  // Blue drips land on her too.
  purple_spot = "Follow the drip on her cap, spot 2, purple"
  expect becomes_true(5s, () => tab.is_visible(purple_spot))
  tab.click(purple_spot)
  expect caption(tab)
    == "This drip fell clear, ran across poppy, then cornflower, and dyed Clover’s cap purple."

  wait(3s)
  expect numbers_in(tab, ".trail [data-hue=clear]", "d")[1] < 10.0
  expect tab.count(css(".trail [data-hue=clear] + [data-hue=red] + [data-hue=purple]")) == 1
  expect numbers_in(tab, ".trail circle", "cx")[0].is_near(652.0 + 17.0, 21.0)
  expect numbers_in(tab, ".trail circle", "cy")[0].is_near(448.0 - 99.0, 10.0)
  wait(4s)
  expect tab.count(css(".trail")) == 0
}

// The panel's buttons that offer a stain of this color on the garment.
fn offers(garment: Str, hue: Str) -> Text {
  ".panel button:enabled[aria-label*='her {garment}']:has([data-hue={hue}])"
}

fn controls(tab: BrowserTab) -> List<(F64, F64)> {
  tab.bounding_boxes(css(".panel button")).map(box => (box.x, box.y))
}

test "a red stain and a later blue one each have their own replay, until the red rinses out" {
  set_time_limit(180s)
  tab = open_page()
  start_over(tab)
  tab.click("Drizzle")
  tab.click("Clover")
  when_plain = controls(tab)

  (red, blue) = (css(offers("stockings", "red")), css(offers("stockings", "blue")))
  for (flower, stain) in [("poppy", red), ("cornflower", blue)] {
    hand(tab, "Dot", "{flower} gutter")
    tab.type("Tilt", "20")
    tab.type("Lean", "24")
    tab.click("Clover")
    expect becomes_true(10s, () => tab.count(stain) > 0)
  }

  tab.click("Pause")
  expect tab.count(red) > 0 and controls(tab) == when_plain
  first_red = "Follow the drip on her stockings, stripe 1, red"
  tab.click(first_red)
  expect caption(tab) == "This drip fell clear, ran across poppy, and dyed Clover’s stockings red."
  tab.press_in(blue, "enter")
  expect caption(tab)
    == "This drip fell clear, ran across cornflower, and dyed Clover’s stockings blue."

  tab.click("Dot")
  tab.click("Put it down")
  tab.click("Clover")
  tab.click("March on")
  wait(2s)
  expect tab.is_enabled(first_red)
  tab.click("Downpour")
  expect becomes_true(60s, () => tab.count(red) == 0)
  expect tab.is_disabled("Follow the drip on her stockings, stripe 1, plain")
  expect controls(tab) == when_plain
}

// How many patches of this color the picture shows. Each leg and feeler repeats the same stripes.
fn count_worn(tab: BrowserTab, name: Str, garment: Garment, hue: Hue) -> Int {
  ant = if name == "Pip" { ".pip" } else { ".sister[data-name={name}]" }
  tab.count(css("{ant} .{garment.name} .stain[data-hue={hue.name}]")) / match garment {
    :stockings => 4
    :feelers => 2
    else => 1
  }
}

test "every stain on every ant has a button of its own, which replays a drip of its color" {
  set_time_limit(240s)
  tab = open_page()

  // Fern's buttercup is leaned forward, so that it pours on Pip.
  tab.click("Fern")
  tab.type("Lean", "30")
  wait(30s)
  tab.click("Pause")
  names = sister_names + ["Pip"]
  for name in names {
    tab.click(if name == "Pip" { "Little Pip" } else { name })
    for garment in Garment.all {
      expect Hue.all.map(hue => tab.count(css(offers(garment.name, hue.name))))
        == Hue.all.map(hue => count_worn(tab, name, garment, hue))
    }
  }

  var followed = List<Text>()
  for name in names {
    tab.click(if name == "Pip" { "Little Pip" } else { name })
    for garment in Garment.all {
      for patch in 1..=garment.patches {
        blot = css(".panel [aria-label={garment.name}] button:nth-of-type({patch}) .blot")
        hue = tab.attribute(blot, "data-hue") else continue
        kind = if garment == :cap { "spot" } else { "stripe" }
        label = "Follow the drip on her {garment.name}, {kind} {patch}, {hue}"
        if patch % 2 == 0 { tab.click(label) } else { tab.press_in(label, "enter") }
        expect caption(tab).ends_with("and dyed {name}’s {garment.name} {hue}.")
        followed.push(name)
      }
    }
  }

  expect followed.size >= 16 and followed.has("Pip")
}

test "starting over ends a replay, and not a pause" {
  tab = open_page()
  tab.click("Pause")
  tab.click("Clover")
  tab.click(css(".panel [aria-label=cap] button:first-of-type"))
  wait(1s)
  expect tab.count(css(".trail")) == 1 and caption(tab).starts_with("This drip fell clear")
  start_over(tab)
  wait(100ms)
  expect tab.count(css(".trail")) == 0 and tab.is_visible("March on")
  expect caption(tab).starts_with("The rain is holding its breath.")
}
