fn tally_of_two() -> Tally {
  var tally = Tally(2, 3)
  tally.add(0, :streamed([1, 0, 2]))
  tally.add(1, :read_once([0, 10, 20]))
  tally
}

test "a file's counts can be taken back" {
  var tally = tally_of_two()
  expect tally.counts == [1, 10, 22]
  tally.take_back(1, () => none)
  expect tally.counts == [1, 0, 2]
  tally.take_back(0, () => [1, 0, 2])
  expect tally.counts == [0, 0, 0]
}

test "an input that has changed or gone isn't counted again" {
  var tally = tally_of_two()
  expect tally.take_back(0, () => none) fails Miscounted {}
  expect tally.take_back(0, () => [2, 0, 1]) fails Miscounted {}
}
