fn cells_of(pairs: [(Size, Size)]) -> List<Counts> {
  pairs.map(((reference, pool)) => Counts { reference, pool })
}

test "the scarcest cell sets the size" {
  expect largest_size(cells_of([(50, 900), (30, 60), (20, 500)]), 100) == 200
  expect largest_size(cells_of([(2, 5), (1, 100)]), 3) == 7
  expect largest_size(cells_of([(7, 3)]), 7) == 3
}

test "a rare cell isn't rounded down to make the sample larger" {
  expect largest_size(cells_of([(1, 1), (99, 1000)]), 100) == 100
}

test "whole shares aren't rounded" {
  cells = cells_of([(50, 900), (30, 60), (20, 500)])
  start = each(0, 37, 99)
  expect apportion(cells, 200, 100, _ => start) == [100, 60, 40]
}

// Each count from 1 to 10 divides 2520, so with this as certainty, the chance of five draws is
// whole.
const certain = 2520.pow(5)

// The chance of each way to share a sample, when the first random numbers are these.
fn add_chances(edit chances: Map<List<Int>, Int>, cells: [Counts], size: Int, first: [Int]) {
  var counts = List<Int>()
  quotas = apportion(cells, size, 10, count => {
    counts.push(count)
    first.get(counts.size - 1) else 0
  })

  if counts.get(first.size) is some(count) {
    for next in 0..count { add_chances(edit chances, cells, size, first + [next]) }
    return
  }

  var chance = certain
  for count in counts { chance /= count }
  chances.get_or_insert(quotas, 0) += chance
}

test "over all the random numbers, each cell gets exactly its share" {
  size = each(0..12)
  var chances = Map<List<Int>, Int>(), totals = [0; 4]
  add_chances(edit chances, cells_of([(1, 9), (1, 9), (5, 9), (3, 9)]), size, [])
  for quotas, chance in chances {
    for at, quota in quotas { totals[at] += quota * chance }
  }

  tenth = size * (certain / 10)
  expect totals == [tenth, tenth, 5 * tenth, 3 * tenth]
}
