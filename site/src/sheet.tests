test "a full sheet takes no more calls" {
  sheet = Sheet(8, List.filled(13, Figure.star), none, :hill)
  expect sheet.is_full() and sheet.calls.size == 12
}

test "a new call's id is unlike the others', even after one is removed" {
  var sheet = Sheet(8, [:star, :star], none, :hill)
  sheet.remove_call(1)
  sheet.call(:star)
  expect sheet.calls.map(call => call.id) == [2, 3]
}

test "left feet stay through a resize unless their guest leaves" {
  var sheet = Sheet(12, [:along], 8, :hill)
  sheet.resize(10)
  expect sheet.dance() == Dance { size: 10, figures: [:along], left_footed: 8 }
  sheet.resize(8)
  expect sheet.left_footed is none
}
