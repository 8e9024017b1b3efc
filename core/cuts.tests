const needs = Needs { reference: 1, pool: 5, sample_size: 0, matched: 20 }

// Each row is a bin, and its reference and pool counts.
fn cut(rows: [(Size, Size, Size)], demand: [Int; 6] = [0; 6]) -> Size? {
  slabs = rows.map(((bin, reference, pool)) => Slab { bin, counts: Counts { reference, pool } })
  var ties = random.new(0)
  best_cut(slabs, needs, demand, edit ties)
}

test "a sparse bin stays with its smaller neighbor" {
  expect cut([(0, 9, 50), (1, 3, 1), (2, 4, 50)]) == 1
  expect cut([(0, 4, 50), (1, 3, 1), (2, 9, 50)]) == 2
}

test "a sparse bin stays with its nearer neighbor" {
  expect cut([(0, 9, 50), (1, 3, 1), (5, 4, 50)]) == 2
}

test "a sparse bin stays with the neighbor that's in demand, even if it's larger and further" {
  expect cut([(0, 9, 50), (4, 3, 1), (5, 4, 50)], [1, 0, 0, 0, 0, 0]) == 2
}

test "the only cut that works is found" {
  expect cut([(0, 1, 4), (1, 1, 1), (2, 1, 4), (3, 1, 1)]) == 2
}

test "there's no cut if each would leave a sparse part" {
  expect cut([(0, 1, 4), (1, 1, 90), (2, 1, 4)]) is none
  expect cut([(0, 1, 90)]) is none
}
