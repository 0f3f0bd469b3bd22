import ./point { Point }

pub fn rectangle(left: F64, top: F64, right: F64, bottom: F64) -> List<Point> {
  [Point(left, top), Point(right, top), Point(right, bottom), Point(left, bottom)]
}
