fn is_near(a: Point, b: Point) -> Bool { (a.x - b.x).abs() + (a.y - b.y).abs() < 0.001 }

test "a dancer sets off from one place and ends on the other, with no jump" {
  size: RingSize = each(8, 10, 12, 14, 16)
  for from in 0..size {
    for to in 0..size {
      path = curve((from, to), size, :as_called)
      expect is_near(path.at(eased(0.0)), spot(from, size))
      expect is_near(path.at(eased(1.0)), spot(to, size))
    }
  }
}

test "two who trade places pass each other" {
  expect curve((0, 4), 8, :as_called).at(eased(0.5)).svg() == "83.6 0.0"
  expect curve((4, 0), 8, :as_called).at(eased(0.5)).svg() == "-83.6 0.0"
}

test "a reversed figure retraces the called one's track" {
  (called, reversed) = (curve((1, 3), 10, :as_called), curve((3, 1), 10, :reversed))
  expect is_near(called.at(0.25), reversed.at(0.75))
}

fn distance(a: Point, b: Point) -> F64 { ((a.x - b.x).pow(2.0) + (a.y - b.y).pow(2.0)).sqrt() }

test "all through a Mirror, the guests keep clear of each other, and at most four are on its line" {
  size: RingSize = each(8, 10, 12, 14, 16)
  way = each(Way.all)
  curves = List.filled_by(size, place => mirror_curve((place, size - 1 - place), size, way))
  var before = List.filled_by(size, place => spot(place, size))
  for moment in 0..=200 {
    points = curves.map(path => path.position(F64(moment) / 200.0))
    for place, point in points {
      expect distance(point, before[place]) < if moment == 0 { 0.001 } else { 8.0 }
      expect distance(point, Point { x: 0.0, y: 0.0 }) < ring_radius + 15.0

      // A smock is 41 wide.
      for other in points[..place] { expect distance(point, other) > 45.0 * stature(size) }
    }

    // The mirror's line runs between the head and the last place.
    line = spot(0, size).toward(spot(size - 1, size), 0.5)
    width = distance(line, Point { x: 0.0, y: 0.0 })
    expect points.count(it => (it.x * line.y - it.y * line.x).abs() / width < 20.0) <= 4
    before = points
  }

  for place, point in before { expect is_near(point, spot(size - 1 - place, size)) }
}

test "a reversed Mirror is the called one, danced backward" {
  (place, progress) = (each(0..10), each(0.2, 0.5))
  called = mirror_curve((place, 9 - place), 10, :as_called)
  reversed = mirror_curve((9 - place, place), 10, :reversed)
  expect is_near(called.position(progress), reversed.position(1.0 - progress))
}
