import ./helpers { rectangle }

fn bite_from(stroke: [Point], bites: [Shape] = []) -> Shape {
  (cut(:poppy, bites, stroke) else panic("nothing was cut")).bite()
}

test "a loop inside the flower gives just the shape that was drawn" {
  bounds = bite_from(rectangle(-41.0, -21.0, 31.0, 11.0)).bounds()
  expect bounds.left.is_near(-41.0, 0.2) and bounds.right.is_near(31.0, 0.2)
  expect bounds.top.is_near(-21.0, 0.2) and bounds.bottom.is_near(11.0, 0.2)
}

test "a stroke right across takes the smaller side, whichever way it's drawn" {
  side = each(-130.0, 130.0)
  bite = bite_from([Point(side, -31.0), Point(-side, -31.0)])
  expect bite.contains(Point(0.0, -100.0)) and bite.contains(Point(0.0, -33.0))
  expect not bite.contains(Point(0.0, -29.0)) and not bite.contains(Point(0.0, -112.0))
}

test "a tap, a scratch, a crumb and a miss cut nothing" {
  expect cut(:poppy, [], []) is none
  expect cut(:poppy, [], [Point(5.0, 5.0)]) is none
  expect cut(:poppy, [], [Point(-40.0, 0.0), Point(40.0, 9.0)]) is none
  expect cut(:poppy, [], rectangle(0.0, 0.0, 9.0, 9.0)) is none
  expect cut(:poppy, [], rectangle(90.0, 90.0, 120.0, 120.0)) is none
}

test "what has been cut can't be cut again, and leaves a hole in a larger piece" {
  small = rectangle(-15.0, -15.0, 15.0, 15.0)
  expect cut(:poppy, [bite_from(small)], small) is none

  frame = bite_from(rectangle(-41.0, -41.0, 41.0, 41.0), bites: [bite_from(small)])
  expect frame.contains(Point(30.0, 0.0)) and not frame.contains(Point(0.0, 0.0))
}

test "a cut that falls in two gives the larger part" {
  slot = bite_from(rectangle(-21.0, -51.0, -9.0, 51.0))
  bite = bite_from(rectangle(-51.0, -21.0, 51.0, 21.0), bites: [slot])
  expect bite.contains(Point(20.0, 0.0)) and not bite.contains(Point(-40.0, 0.0))
}

test "each pattern gives a wide piece of each flower" {
  bounds = snip(Flower.all[each(0..4)], Pattern.all[each(0..3)]).shape.bounds()
  expect bounds.right - bounds.left > 170.0
}

test "any scribble's piece is inside both the scribble and the flower" (
  from: Flower,
  corners: [(i8, i8); 6],
) {
  set_time_limit(120s)
  stroke = corners.map(((x, y)) => Point(F64(x), F64(y)))
  bite = (cut(from, [], stroke) else return).bite()
  lasso = Shape { rings: [closed(stroke)] }
  for y in -110..=110 by 10 {
    for x in -110..=110 by 10 {
      spot = Point(F64(x), F64(y))
      if bite.contains(spot) { expect lasso.contains(spot) and from.contains(spot) }
    }
  }
}

test "a bowl is hollow above its middle" {
  bite = snip(Flower.all[each(0..4)], :bowl).bite()
  expect bite.contains(Point(0.0, 55.0)) and not bite.contains(Point(0.0, 30.0))
}
