fn slabs_of(rows: [(Size, Size, Size)]) -> List<Slab> {
  rows.map(((bin, reference, pool)) => Slab { bin, counts: Counts { reference, pool } })
}

const needs = Needs { reference: 1, pool: 5, sample_size: 0, reference_total: 20 }

test "a sparse bin stays with its smaller neighbor" {
  expect best_cut(slabs_of([(0, 9, 50), (1, 3, 1), (2, 4, 50)]), needs) == 1
  expect best_cut(slabs_of([(0, 4, 50), (1, 3, 1), (2, 9, 50)]), needs) == 2
}

test "a sparse bin stays with its nearer neighbor" {
  expect best_cut(slabs_of([(0, 9, 50), (1, 3, 1), (5, 4, 50)]), needs) == 2
}

test "the only cut that works is found" {
  expect best_cut(slabs_of([(0, 1, 4), (1, 1, 1), (2, 1, 4), (3, 1, 1)]), needs) == 2
}

test "there's no cut if each would leave a sparse part" {
  expect best_cut(slabs_of([(0, 1, 4), (1, 1, 90), (2, 1, 4)]), needs) is none
  expect best_cut(slabs_of([(0, 1, 90)]), needs) is none
}
