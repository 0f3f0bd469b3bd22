import ./helpers { crosses }

test "a stencil holds the same points as its shape" (rings: [[(i8, i8); 5]; 2]) {
  plain = Shape { rings: rings.map(ring => ring.map(((x, y)) => Point(F64(x), F64(y)))) }
  quick = Stencil(plain)
  for y in -130..=130 by 5 {
    expect quick.crossings(F64(y)) == plain.crossings(F64(y))
    for x in -130..=130 by 13 {
      spot = Point(F64(x), F64(y))
      expect quick.contains(spot) == plain.contains(spot)
    }
  }
}

test "a line crosses a stencil just where it crosses the shape" (
  ring: [(i8, i8); 5],
  to: (i8, i8),
) {
  plain = Shape { rings: [ring.map(((x, y)) => Point(F64(x), F64(y)))] }
  (quick, end) = (Stencil(plain), Point(F64(to.0) + 0.3183, F64(to.1) + 0.1414))
  for y in -130..=130 by 20 {
    start = Point(7.5772, F64(y) + 0.6931)
    expect quick.is_crossed_by(start, end) == crosses(plain, [start, end])
  }
}

test "a line can't slip into a shape through a corner" {
  diamond = Shape {
    rings: [[Point(0.0, -8.0), Point(8.0, 0.0), Point(0.0, 8.0), Point(-8.0, 0.0)]],
  }

  for corner in diamond.rings[0] {
    expect Stencil(diamond).is_crossed_by(corner * 2.0, Point {})
  }
}
