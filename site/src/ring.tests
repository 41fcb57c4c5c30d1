test "the spotlight reads the melody clockwise from the head" {
  expect Ring.opening(8).melody() == [0, 1, 2, 3, 4, 5, 6, 7]
  expect Ring.opening(8).after(:along, none).melody() == [6, 7, 0, 1, 2, 3, 4, 5]
}

test "left feet reverse the figure after the one that brings them to the head, and no other" {
  arrived = Ring.opening(8).after(:along, 6)
  expect arrived.guests == [6, 7, 0, 1, 2, 3, 4, 5] and arrived.direction == :clockwise

  tripped = arrived.after(:cast, 6)
  expect tripped.guests == [2, 6, 7, 0, 1, 3, 4, 5]
  expect tripped.melody() == [2, 5, 4, 3, 1, 0, 7, 6]

  recovered = tripped.after(:along, 6)
  expect recovered.guests == [4, 5, 2, 6, 7, 0, 1, 3] and recovered.direction == :counterclockwise
}

test "the ring isn't home while the spotlight runs backward" {
  ring = Ring.opening(8).after(:partners, 0).after(:partners, 0)
  expect ring.is_everybody_in_place() and not ring.is_home()
}
