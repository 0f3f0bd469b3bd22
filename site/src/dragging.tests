import test_tabs { becomes_true, css, wait }
import ./helpers {
  drag_over, hand, numbers_in, open_page, pose_of, sister_names, start_over, wait_for_helper, x_of,
}

with test_tabs

test "an ant who's dragged past her sister changes places with her" {
  tab = open_page()
  drag_over(tab, css(".scene"), [(850.0, 390.0), (900.0, 390.0), (1030.0, 390.0)])
  wait(1s)
  expect tab.texts(css(".name")) == ["Fern", "Edie", "Dot", "Clover", "Ada", "Bea"]
  expect x_of(tab, "Bea").is_near(1020.0, 1.0)
}

test "a petal follows the pointer until it's let go, and takes its ant along" {
  tab = open_page()
  [x, y, tilt] = pose_of(tab, "Dot") else panic("Dot has no petal")
  drag_over(tab, css(".scene"), [(x, y), (x - 20.0, y), (460.0, 200.0)])
  tab.point_at(css(".scene"), 900.0, 100.0)
  wait(1s)
  expect pose_of(tab, "Dot") == [460.0, 200.0, tilt]
  expect x_of(tab, "Dot").is_near(520.0, 1.0)
}

test "a knob tilts the petal, and an interrupted touch leaves it there" {
  tab = open_page()
  pose = pose_of(tab, "Dot")
  knob = numbers_in(tab, ".knob", "transform")
  tab.finger_down(css(".scene"), knob[0], knob[1])
  tab.finger_move(css(".scene"), pose[0] + 100.0, pose[1] - 100.0)
  tab.cancel_touch()
  tab.point_at(css(".scene"), 900.0, 300.0)
  wait(1s)
  expect pose_of(tab, "Dot")[2].is_near(45.0, 1.0)
}

test "a helper's petal goes the way that she's dragged" {
  set_time_limit(120s)
  tab = open_page()
  hand(tab, "Bea", "daisy bowl")
  hand(tab, "Ada", "daisy roof")
  wait_for_helper(tab, "Ada", 840.0 + 88.0)
  drag_over(tab, css(".scene"), [(928.0, 390.0), (938.0, 390.0), (960.0, 390.0)])
  wait(1s)
  expect pose_of(tab, "Ada")[0] == 988.0 + 32.0
}

test "dragging any ant moves her petal just as far, wherever she's standing" {
  set_time_limit(180s)
  tab = open_page()
  start_over(tab)
  tab.click("Downpour")

  // Fern and Edie help each other, Dot helps Clover, and Ada helps Bea.
  for rank, name in sister_names {
    hand(tab, name, if rank is 2 | 5 { "poppy roof" } else { "poppy bowl" })
    if rank is 2 | 5 { tab.type("Height", "250") }
  }

  expect becomes_true(20s, () => tab.count(css(".helping")) == 4)
  tab.click("Pause")
  for rank, name in sister_names {
    (x, before) = (x_of(tab, name), pose_of(tab, name)[0])
    by = if rank % 2 == 0 { -12.0 } else { 12.0 }
    drag_over(tab, css(".scene"), [(x, 370.0), (x + by * 0.75, 370.0), (x + by, 370.0)])
    wait(500ms)
    expect pose_of(tab, name)[0] == before + by
  }
}
