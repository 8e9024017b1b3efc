import random
import ../tests/helpers { group, letter_trait }

fn bounds(reference: Str, pool: Str) -> Bounds {
  counted = crosstab.tabulate(group(reference), group(pool), [letter_trait(0)])
  Bounds.new(counted, [List<Size>.filled_by(counted.tallies.size, at => at)])
}

test "a shortage in the pool rules out the larger sizes" {
  expect bounds("a*50 b*30 c*20", "a*20 b*200 c*200").largest_open([0.1], 1, 420) == 50
  expect bounds("a*90 z*10", "a*50").largest_open([0.05], 1, 50) is none
}

test "a limit of 0 leaves only the sizes with whole shares" {
  whole = bounds("a*50 b*30 c*20", "a*23 b*200 c*200")
  expect whole.largest_open([0.0], 1, 423) == 40
  expect whole.next_open([0.0], 21, 423) == 30
  expect whole.next_open([0.0], 41, 423) is none
}

test "a gap that's equal to its limit is allowed, however their product is rounded" {
  size = each<Size>(1..60)
  seven = bounds("a*7", "a")
  for distance in 0..=14 * size {
    gap = F64(distance) / F64(14 * size)
    expect seven.allowed(gap, size) == distance
    if distance > 0 {
      expect seven.allowed(F64.from_bits(gap.bits() - 1), size) == distance - 1
    }
  }
}

test "a size is open exactly if some counts of that size are within the limit" (seed: Int) {
  var rng = random.new(seed)
  wanted = [rng.between(1, 6), rng.below(6), rng.below(6)]
  held = [rng.between(1, 8), rng.below(8), rng.below(8)]
  limit = F64(rng.below(8)) / 20.0

  var open = Set<Int>()
  for a in 0..=held[0] {
    for b in 0..=held[1] {
      for c in 0..=held[2] {
        (counts, size, total) = ([a, b, c], a + b + c, wanted.sum())
        surplus = [0, 1, 2].sum(at => max(counts[at] * total - wanted[at] * size, 0))
        if size > 0 and F64(surplus) / F64(total * size) <= limit { open.add(size) }
      }
    }
  }

  found = bounds("a*{wanted[0]} b*{wanted[1]} c*{wanted[2]}", "a*{held[0]} b*{held[1]} c*{held[2]}")
  for high in 1..=held.sum() {
    largest = open.keys().filter(size => size <= high).max()
    expect (found.largest_open([limit], 1, high) else 0) == (largest else 0)
  }
}
