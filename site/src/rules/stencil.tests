test "a stencil holds the same points as its shape" (rings: [[(i8, i8); 5]; 2]) {
  plain = Shape { rings: rings.map(ring => ring.map(((x, y)) => Point(F64(x), F64(y)))) }
  quick = Stencil(plain)
  for y in -130..=130 by 5 {
    for x in -130..=130 by 13 {
      spot = Point(F64(x), F64(y))
      expect quick.contains(spot) == plain.contains(spot)
    }
  }
}
