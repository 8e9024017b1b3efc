// Picks records at random, so many from each cell.

import random

// Counts the records in each cell. `cell_of` has each record's cell, if it's in one.
pub fn count_by_cell(cell_of: [Size?], cell_count: Size) -> List<Size> {
  claim result.size == cell_count
  claim every cell in 0..cell_count { result[cell] == cell_of.count(place => place == cell) }

  var counts = List<Size>.filled(cell_count, 0)
  for place in cell_of {
    if place is some(cell) { counts[cell] += 1 }
  }

  counts
}

// Returns the positions of `quotas[cell]` records from each cell, in rising order. Every way to
// choose them is equally likely.
//
// This is selection sampling (Knuth's Algorithm S). Each record is seen once, and is taken with the
// odds of the places that its cell has left to the records that it has left.
pub fn pick(cell_of: [Size?], quotas: [Int], edit rng: random.Rng) -> List<Size> {
  proved require every cell, quota in quotas { 0 <= quota <= cell_of.count(place => place == cell) }

  claim every position in result { position < cell_of.size and cell_of[position] is not none }
  claim every later in 0..result.size {
    every earlier in 0..later { result[earlier] < result[later] }
  }

  claim every cell, quota in quotas {
    result.count(position => cell_of.get(position) == some(some(cell))) == quota
  }

  claim result.size == quotas.sum()

  var picked = List<Size>(), wanted = copy quotas, left = count_by_cell(cell_of, quotas.size)
  for at, place in cell_of {
    invariant picked.size + wanted.sum() == quotas.sum()
    invariant every position in picked { position < at and cell_of[position] is not none }
    invariant every cell, quota in quotas {
      0 <= wanted[cell] <= left[cell]
        and left[cell] == cell_of[at..].count(other => other == cell)
        and picked.count(position => cell_of.get(position) == some(some(cell))) + wanted[cell]
          == quota
    }

    cell = place else continue
    if rng.below(left[cell]) < wanted[cell] {
      picked.push(at)
      wanted[cell] -= 1
    }

    left[cell] -= 1
  }

  picked
}
