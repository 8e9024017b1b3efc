fn slabs_of(rows: [(Size, Size, Size)]) -> List<Slab> {
  rows.map(((bin, reference, pool)) => Slab { bin, counts: Counts { reference, pool } })
}

const minimum = Counts { reference: 1, pool: 5 }

test "a sparse bin stays with its smaller neighbor" {
  expect best_cut(slabs_of([(0, 9, 50), (1, 3, 1), (2, 4, 50)]), minimum) == 1
  expect best_cut(slabs_of([(0, 4, 50), (1, 3, 1), (2, 9, 50)]), minimum) == 2
}

test "a sparse bin stays with its nearer neighbor" {
  expect best_cut(slabs_of([(0, 9, 50), (1, 3, 1), (5, 4, 50)]), minimum) == 2
}

test "the only cut that works is found" {
  expect best_cut(slabs_of([(0, 1, 4), (1, 1, 1), (2, 1, 4), (3, 1, 1)]), minimum) == 2
}

test "there's no cut if each would leave a sparse part" {
  expect best_cut(slabs_of([(0, 1, 4), (1, 1, 90), (2, 1, 4)]), minimum) is none
  expect best_cut(slabs_of([(0, 1, 90)]), minimum) is none
}
