fn cells_of(pairs: [(Size, Size)]) -> List<Counts> {
  pairs.map(((reference, pool)) => Counts { reference, pool })
}

test "the scarcest cell sets the size" {
  expect largest_size(cells_of([(50, 900), (30, 60), (20, 500)]), 100) == 200
  expect largest_size(cells_of([(2, 5), (1, 100)]), 3) == 7
  expect largest_size(cells_of([(7, 3)]), 7) == 3
}

test "a rare cell isn't rounded down to make the sample larger" {
  expect largest_size(cells_of([(1, 1), (99, 1000)]), 100) == 100
}

test "whole shares aren't rounded" {
  cells = cells_of([(50, 900), (30, 60), (20, 500)])
  expect apportion(cells, 200, 100, each(0, 37, 99)) == [100, 60, 40]
}

test "over all the starts, each cell gets exactly its share" {
  cells = cells_of([(1, 9), (1, 9), (5, 9), (3, 9)])
  size = each(0..12)
  var totals = [0; 4]
  for start in 0..10 {
    for at, quota in apportion(cells, size, 10, start) { totals[at] += quota }
  }

  expect totals == [size, size, 5 * size, 3 * size]
}
