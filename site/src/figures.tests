fn destinations(figure: Figure, way: Way, size: RingSize) -> List<Int> {
  List.filled_by(size, place => figure.destination(way, size, place))
}

test "each figure moves eight dancers as its description says" {
  expect destinations(:partners, :as_called, 8) == [1, 0, 3, 2, 5, 4, 7, 6]
  expect destinations(:cross, :as_called, 8) == [4, 5, 6, 7, 0, 1, 2, 3]
  expect destinations(:along, :as_called, 8) == [2, 3, 4, 5, 6, 7, 0, 1]
  expect destinations(:corners, :as_called, 8) == [7, 2, 1, 4, 3, 6, 5, 0]
  expect destinations(:chain, :as_called, 8) == [2, 7, 4, 1, 6, 3, 0, 5]
  expect destinations(:mirror, :as_called, 8) == [7, 6, 5, 4, 3, 2, 1, 0]
  expect destinations(:star, :as_called, 8) == [1, 7, 2, 3, 4, 5, 6, 0]
  expect destinations(:ends, :as_called, 8) == [4, 1, 2, 3, 0, 5, 6, 7]
  expect destinations(:cast, :as_called, 8) == [4, 0, 1, 2, 3, 5, 6, 7]
}

test "figures fit a ring that has an odd number of couples" {
  expect destinations(:cross, :as_called, 10) == [5, 6, 7, 8, 9, 0, 1, 2, 3, 4]
  expect destinations(:cast, :as_called, 10) == [5, 0, 1, 2, 3, 4, 6, 7, 8, 9]
}

test "a reversed figure travels the other way" {
  expect destinations(:along, :reversed, 8) == [6, 7, 0, 1, 2, 3, 4, 5]
  expect destinations(:cast, :reversed, 8) == [1, 2, 3, 4, 0, 5, 6, 7]
}

test "a trade of places is its own reverse" (size: RingSize) {
  figure = each(Figure.partners, Figure.cross, Figure.corners, Figure.mirror, Figure.ends)
  expect destinations(figure, :reversed, size) == destinations(figure, :as_called, size)
}
