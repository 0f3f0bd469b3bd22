import json
import test_tabs { becomes_true, css, wait }
import ./helpers {
  is_granted, open_page, pour_red_on_clover, pour_red_on_fern, saved_album, start_over,
  wishes_shown,
}
import ./rules/helpers as rule_helpers { with_granted }

with test_tabs

test "two tabs keep each other's wishes, also after a reload" {
  set_time_limit(240s)
  (one, other) = (open_page(), open_page())
  start_over(one)
  pour_red_on_clover(one)
  expect becomes_true(10s, () => is_granted(one, "Clover") and is_granted(other, "Clover"))
  start_over(other)
  pour_red_on_fern(other)
  expect becomes_true(15s, () => is_granted(one, "Fern") and is_granted(other, "Fern"))
  for tab in [one, other] {
    for _ in 0..2 {
      expect is_granted(tab, "Clover") and is_granted(tab, "Fern") and tab.count(css(".check")) == 2
      tab.click("Album")
      expect tab.texts(css("li:has(.portrait) strong")) == ["Fern", "Clover"]
      tab.reload()
    }
  }
}

test "a tab puts back a portrait that another has saved over" {
  tab = open_page(saved: json.encode(with_granted(2)))
  tab.store(:local, "album", json.encode(with_granted(1)))
  expect saved_album(tab) == with_granted(2) and is_granted(tab, "Edie")
}

test "a tab catches up on what it missed while it was frozen" {
  tab = open_page()
  tab.hide()
  tab.store(:local, "album", json.encode(with_granted(2)), is_heard: false)
  tab.show()
  expect is_granted(tab, "Edie")
}

test "a tab that missed a save doesn't replace its portrait, even by a clock that's behind" {
  set_time_limit(120s)
  tab = open_page()
  start_over(tab)
  theirs = json.encode(with_granted(4)).replace(`"taken_ms":0`, `"taken_ms":9000000000000`)
  tab.store(:local, "album", theirs, is_heard: false)
  pour_red_on_clover(tab)
  expect becomes_true(10s, () => is_granted(tab, "Clover"))
  expect tab.stored(:local, "album") == theirs
}

test "a wish that couldn't be saved stays granted, and is saved once there's room" {
  set_time_limit(120s)
  tab = open_page()
  tab.set_storage_full(true)
  start_over(tab)
  pour_red_on_clover(tab)
  expect becomes_true(10s, () => is_granted(tab, "Clover"))
  start_over(tab)
  wait(6s)
  expect is_granted(tab, "Clover") and not saved_album(tab).has_granted(3)
  tab.set_storage_full(false)
  wait(6s)
  expect saved_album(tab).has_granted(3)
}

test "a tab that couldn't save doesn't save over what another has added since" {
  set_time_limit(120s)
  tab = open_page()
  tab.set_storage_full(true)
  start_over(tab)
  pour_red_on_clover(tab)
  expect becomes_true(10s, () => is_granted(tab, "Clover"))
  tab.set_storage_full(false)
  tab.store(:local, "album", json.encode(with_granted(1)), is_heard: each(true, false))
  wait(6s)
  expect saved_album(tab).has_granted(0) and saved_album(tab).has_granted(3)
}

test "a saved album that makes no sense leaves the page in round 1" {
  set_time_limit(120s)
  sound = json.encode(with_granted(7))
  tab = open_page(
    saved: each(
      "nonsense",
      "\{}",
      sound.replace(`"seals":1`, `"seals":2`),
      sound.replace(`"seals":1`, `"seals":0`),
      sound.replace(`"purple"`, `"pink"`),
      sound.replace(`"blots":[`, `"blots":[{"garment":"cap","patch":9,"hue":"red","strength":1},`),
      sound.replace(`"blots":[`, `"blots":[{"garment":"cap","patch":0,"hue":"red","strength":1},`),
    )
  )
  expect wishes_shown(tab)[0] == "Fern wishes for a red skirt" and tab.count(css(".check")) == 0
}

test "an open tab keeps its album if the saved one is spoiled, and later joins it to another's" {
  tab = open_page(saved: json.encode(with_granted(1)).replace(`"edition":0`, `"edition":2`))
  tab.store(:local, "album", each(some("nonsense"), none))
  expect is_granted(tab, "Fern")
  tab.store(:local, "album", json.encode(with_granted(2)))
  expect is_granted(tab, "Edie") and tab.count(css(".petal")) == 3
}

test "an album that was saved in this form still opens" {
  stripes =
    List.filled_by(4, patch => `{"garment":"skirt","hue":"red","strength":25,"patch":` + "{patch}}")
  portrait = `{"blots":[` + stripes.join(",") + `],"flowers":["poppy"],"taken_ms":5}`
  tab = open_page(saved: `{"edition":1,"seals":0,"frames":[` + portrait + ",null".repeat(17) + "]}")
  expect is_granted(tab, "Fern") and tab.count(css(".check")) == 1
}
