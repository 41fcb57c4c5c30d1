fn is_near(a: Point, b: Point) -> Bool { (a.x - b.x).abs() + (a.y - b.y).abs() < 0.001 }

test "a dancer sets off from one place and ends on the other, with no jump" {
  size: RingSize = each(8, 10, 12, 14, 16)
  for from in 0..size {
    for to in 0..size {
      path = curve((from, to), size, :as_called)
      expect is_near(path.at(eased(0.0)), spot(from, size))
      expect is_near(path.at(eased(1.0)), spot(to, size))
    }
  }
}

test "two who trade places pass each other" {
  expect curve((0, 4), 8, :as_called).at(eased(0.5)).svg() == "83.6 0.0"
  expect curve((4, 0), 8, :as_called).at(eased(0.5)).svg() == "-83.6 0.0"
}

test "a reversed figure retraces the called one's track" {
  (called, reversed) = (curve((1, 3), 10, :as_called), curve((3, 1), 10, :reversed))
  expect is_near(called.at(0.25), reversed.at(0.75))
}
