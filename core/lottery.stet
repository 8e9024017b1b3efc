// Picks records at random, so many from each urn.
//
// An urn is the records that are to have the same chance: a cell's in a draw with no limits, and a
// combination's in a draw with them.

import random

// Counts the records in each urn. `urn_of` has each record's urn, if it's in one.
pub fn count_by_urn(urn_of: [Size?], urn_count: Size) -> List<Size> {
  claim result.size == urn_count
  claim every urn in 0..urn_count { result[urn] == urn_of.count(place => place == urn) }

  var counts = List<Size>.filled(urn_count, 0)
  for place in urn_of {
    if place is some(urn) { counts[urn] += 1 }
  }

  counts
}

// Returns the positions of `quotas[urn]` records from each urn, in rising order. Every way to
// choose them is equally likely.
//
// This is selection sampling (Knuth's Algorithm S). Each record is seen once, and is taken with the
// odds of the places that its urn has left to the records that it has left.
pub fn pick(urn_of: [Size?], quotas: [Int], edit rng: random.Rng) -> List<Size> {
  proved require every urn, quota in quotas { 0 <= quota <= urn_of.count(place => place == urn) }

  claim every position in result { position < urn_of.size and urn_of[position] is not none }
  claim every later in 0..result.size {
    every earlier in 0..later { result[earlier] < result[later] }
  }

  claim every urn, quota in quotas {
    result.count(position => urn_of.get(position) == some(some(urn))) == quota
  }

  claim result.size == quotas.sum()

  var picked = List<Size>(), wanted = copy quotas, left = count_by_urn(urn_of, quotas.size)
  for at, place in urn_of {
    invariant picked.size + wanted.sum() == quotas.sum()
    invariant every position in picked { position < at and urn_of[position] is not none }
    invariant every urn, quota in quotas {
      0 <= wanted[urn] <= left[urn]
        and left[urn] == urn_of[at..].count(other => other == urn)
        and picked.count(position => urn_of.get(position) == some(some(urn))) + wanted[urn] == quota
    }

    urn = place else continue
    if rng.below(left[urn]) < wanted[urn] {
      picked.push(at)
      wanted[urn] -= 1
    }

    left[urn] -= 1
  }

  picked
}
