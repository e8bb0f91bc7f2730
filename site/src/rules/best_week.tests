test "the shelf's number is shown until it's copied, and after that only an ending raises it" {
  (shelf, inflated) = (Shelf { legacy_best: 50 }, Shelf { legacy_best: 99 })
  expect shown(none, shelf) == 50 and shown(none, inflated) == 99

  best = copied(none, shelf)
  expect shown(best, inflated) == 50
  expect raised(best, inflated, 42) == some(50) and raised(best, inflated, 59) == some(59)
}

test "of two tabs' best weeks, the better is kept" {
  expect merged(42, 59) == some(59) and merged(59, 42) == some(59) and merged(42, none) == some(42)
}
