import json
import test_tabs { BrowserTab, becomes_true, css, role, wait }
import ./helpers {
  hand_gutter, is_granted, open_page, pour_red_on_clover, saved_album, start_over, wishes_shown,
}
import ./rules/helpers as rule_helpers { with_granted }

with test_tabs

fn turn_to(tab: BrowserTab, round: Int) { tab.click(css("[role=tab]:nth-of-type({round})")) }
fn frame_of(tab: BrowserTab, name: Str) -> Text { tab.texts(css("li[data-name={name}]"))[0] }

// How many stains are drawn on each garment, in the picture or a portrait.
fn stains_on(tab: BrowserTab, ant: Str) -> List<Int> {
  ["feelers", "cap", "vest", "skirt", "stockings"].map(
    garment => tab.count(css("{ant} .{garment} .stain"))
  )
}

test "a first visit's album has empty frames, and keeps later wishes secret" {
  tab = open_page()
  tab.press_in("Album", "enter")
  expect tab.count(css(".vacant")) == 6
    and tab.count(css(".portrait, .seal, .album [role=alert]")) == 0
  expect frame_of(tab, "Fern") == "Fern Still wishes for a red skirt."
  for round in [2, 3] {
    tab.press_in(css("[role=tab][aria-selected=true]"), "right")
    expect tab.has_text(css(".standing"), "until round {round - 1} has ended")
    expect tab.texts(css(".frames span")) == List.filled(6, "Her wish is a secret.")
  }

  tab.press("escape")
  expect tab.count(css(".album")) == 0 and tab.is_focused("Album")
}

test "Clover's portrait shows what she wore, after she's rinsed and after a reload" {
  set_time_limit(240s)
  tab = open_page()
  start_over(tab)
  pour_red_on_clover(tab)
  tab.set_frame_rate(60)
  expect becomes_true(10s, () => is_granted(tab, "Clover"))
  worn = stains_on(tab, ".sister[data-name=Clover]")
  tab.set_frame_rate(10)
  wait(2s)
  start_over(tab)
  for _ in 0..2 {
    tab.click("Album")
    expect tab.count(css(".portrait")) == 1 and stains_on(tab, "li[data-name=Clover]") == worn
    expect tab.count(css(".portrait .stockings .stain[data-hue=red]")) == 4 * 4
    expect tab.name_of(css(".portrait")).ends_with("on her stockings red, red, red and red")
    expect frame_of(tab, "Clover")
      == "Clover Wished for red stockings. The last drip crossed poppy."
    tab.click("Close the album")
    tab.reload()
  }
}

test "Fern's portrait names poppy, then cornflower" {
  set_time_limit(240s)
  tab = open_page(saved: json.encode(with_granted(6)))
  start_over(tab)
  hand_gutter(tab, "Edie", "cornflower", -14, 50, -20)
  hand_gutter(tab, "Dot", "poppy", -14, 140, -60)
  expect becomes_true(30s, () => is_granted(tab, "Fern"))
  tab.click("Album")
  expect frame_of(tab, "Fern")
    == "Fern Wished for purple stockings. The last drip crossed poppy, then cornflower."
  expect tab.count(css(".portrait .stockings .stain[data-hue=purple]")) == 4 * 4
  expect tab.count(css(".seal")) == 0
  turn_to(tab, 1)
  expect tab.count(css(".portrait")) == 6 and tab.is_visible(role(:img, "The seal of round 1"))
}

test "the album says if the earlier one couldn't be read, or this one can't be saved" {
  set_time_limit(240s)
  is_full = each(false, true)
  tab = if is_full { open_page(is_storage_full: true) } else { open_page(saved: "nonsense") }
  trouble = if is_full {
    "won’t save the album"
  } else {
    "earlier album that this browser had saved couldn’t be read"
  }

  for portraits in [0, 1] {
    tab.click("Album")
    expect tab.count(css(".portrait")) == portraits
    expect tab.count(css(".album [role=alert]")) == 1
      and tab.has_text(css(".album [role=alert]"), trouble)
    tab.click("Close the album")
    start_over(tab)
    pour_red_on_clover(tab)
    expect becomes_true(10s, () => is_granted(tab, "Clover"))
  }
}

test "a new album is asked about first, and then begins again in every tab" {
  set_time_limit(120s)
  tab = open_page(saved: json.encode(with_granted(18)))
  other = open_page()
  expect tab.count(css(".bubble")) == 0 and tab.count(css(".petal")) == 3
  tab.click("Album")
  tab.click("Begin a new album")
  tab.click("Cancel")
  for round in 1..=3 {
    turn_to(tab, round)
    expect tab.count(css(".portrait")) == 6 and tab.count(css(".seal")) == 1
  }

  expect saved_album(tab) == with_granted(18) and tab.count(css(".petal")) == 3
  tab.click("Begin a new album")
  tab.click("Empty the album")
  expect tab.count(css(".portrait, .seal")) == 0
    and frame_of(tab, "Ada") == "Ada Still wishes for a yellow cap."
  tab.click("Close the album")
  for one in [tab, other] {
    expect one.count(css(".petal, .stain, .check")) == 0
    expect wishes_shown(one)[0] == "Fern wishes for a red skirt"
  }

  // A tab that had missed it saves the old album again, and is overruled.
  tab.store(:local, "album", json.encode(with_granted(18)))
  tab.reload()
  expect tab.count(css(".bubble")) == 6
    and tab.count(css(".check")) == 0
    and tab.count(css(".petal")) == 3
}
