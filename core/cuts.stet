// Finds where a cell can be divided along one trait without leaving a sparse part.

import random { Rng }
import ./quota { Counts }

// The records of a cell that are in one bin of a trait. `surplus` is how far above their share they
// give to a sample, for dividing.stet, which cuts with one in mind.
pub data Slab { bin: Size, counts: Counts, surplus: Int = 0 }

// What a cell needs in order not to be sparse: so many records of each group, and enough in the
// pool for its share of a sample of this size.
pub data Needs { reference: Size, pool: Size, sample_size: Size, matched: Size }

// A part with no reference records is never sparse, since nothing is drawn from it.
pub fn is_sparse(counts: Counts, needs: Needs) -> Bool {
  if counts.reference == 0 { return false }
  counts.reference < needs.reference
    or counts.pool < needs.pool
    or counts.pool * needs.matched < needs.sample_size * counts.reference
}

// Whether these slabs together aren't sparse.
pub spec fn can_stand(slabs: [Slab], needs: Needs) -> Bool {
  reference = slabs.sum(slab => slab.counts.reference)
  pool = slabs.sum(slab => slab.counts.pool)
  reference == 0
    or (reference >= needs.reference
      and pool >= needs.pool
      and pool * needs.matched >= needs.sample_size * reference)
}

pub spec fn can_cut(slabs: [Slab], at: Int, needs: Needs) -> Bool {
  0 < at < slabs.size and can_stand(slabs[..at], needs) and can_stand(slabs[at..], needs)
}

spec fn adds_up_to(slabs: [Slab], counts: Counts) -> Bool {
  counts.reference == slabs.sum(slab => slab.counts.reference)
    and counts.pool == slabs.sum(slab => slab.counts.pool)
}

fn counts_of(slabs: [Slab]) -> Counts {
  Counts {
    reference: slabs.sum(slab => slab.counts.reference),
    pool: slabs.sum(slab => slab.counts.pool),
  }
}

// Returns a position that cuts the slabs into two runs of which neither is sparse, if there is one.
// The slabs are in the order of their bins.
//
// It prefers the cut that spreads the fewest reference records over the fewest bins. So a sparse
// bin tends to stay with its nearer and smaller neighbor, and a long run is cut near its middle.
// Outer bins that a later cut can drop don't count, since they would drive a sparse bin away from
// its near ones. `ties` chooses among equal cuts.
//
// Ahead of all that, it keeps a sparse bin with the neighbor that has the greater `demand`.
pub fn best_cut(slabs: [Slab], needs: Needs, demand: [Int], edit ties: Rng) -> Size? {
  claim if result is some(at) {
    can_cut(slabs, at, needs)
  } else {
    every at in 1..slabs.size { not can_cut(slabs, at, needs) }
  }

  (head, tail) = (margin(slabs), margin(slabs.reversed()))
  var left = Counts { reference: 0, pool: 0 }, right = counts_of(slabs)
  var best: Size? = none, least = (0, 0, u64(0))
  for at in 1..slabs.size {
    invariant slabs.is_empty()
      or (adds_up_to(slabs[..at - 1], left) and adds_up_to(slabs[at - 1..], right))
    invariant if best is some(cut) {
      can_cut(slabs, cut, needs)
    } else {
      every cut in 1..at { not can_cut(slabs, cut, needs) }
    }

    left = left.plus(slabs[at - 1].counts)
    right = right.minus(slabs[at - 1].counts)
    prove adds_up_to(slabs[..at], left) and adds_up_to(slabs[at..], right)
    prove can_stand(slabs[..at], needs) != is_sparse(left, needs)
    prove can_stand(slabs[at..], needs) != is_sparse(right, needs)
    if is_sparse(left, needs) or is_sparse(right, needs) { continue }

    (first, end) = (spare_slabs(left, head, needs), slabs.size - spare_slabs(right, tail, needs))
    spread = left.reference * width(slabs[first..at]) + right.reference * width(slabs[at..end])
    rank = (demand_cut_off(slabs[at - 1], slabs[at], needs, demand), spread, ties.next())
    if best is none or rank < least { (best, least) = (at, rank) }
  }

  best
}

// If one of two neighbors is sparse, returns the demand for the other, which could stand in for it.
fn demand_cut_off(a: Slab, b: Slab, needs: Needs, demand: [Int]) -> Int {
  if is_sparse(a.counts, needs) == is_sparse(b.counts, needs) { return 0 }
  demand[if is_sparse(a.counts, needs) { b.bin } else { a.bin }]
}

fn width(slabs: [Slab]) -> Int { slabs[slabs.size - 1].bin - slabs[0].bin }

// Returns the running totals of the slabs that come before the first reference record.
fn margin(slabs: [Slab]) -> List<Counts> {
  var totals = List<Counts>(), sum = Counts { reference: 0, pool: 0 }
  for slab in slabs {
    if slab.counts.reference > 0 { break }
    sum = sum.plus(slab.counts)
    totals.push(sum)
  }

  totals
}

// Returns how many slabs of its margin a part could lose without becoming sparse. A part with no
// reference records has no spread, so it needn't lose any.
fn spare_slabs(part: Counts, margin_totals: [Counts], needs: Needs) -> Size {
  if part.reference == 0 { return 0 }
  margin_totals.partition_point(lost => not is_sparse(part.minus(lost), needs))
}

// For bins in no order, returns those that can each leave the cell, without being sparse or making
// the rest so. The largest leave first, so a sparse bin is left with the smallest that's enough.
// `ties` puts equal ones in order. Ahead of all that, those with the least `demand` leave first.
pub fn peel(slabs: [Slab], needs: Needs, demand: [Int], edit ties: Rng) -> Set<Size> {
  proved require slabs.all_distinct(slab => slab.bin)
  claim every slab in slabs {
    if result.has(slab.bin) { can_stand([slab], needs) }
  }

  claim result.is_empty() or can_stand(unpeeled(slabs, result), needs)

  var largest_first = copy slabs
  ties.shuffle(edit largest_first)
  largest_first.sort_by(slab => (demand[slab.bin], -slab.counts.pool, -slab.counts.reference))
  prove largest_first.all_distinct(slab => slab.bin)
  var peeled = Set<Size>(), rest = counts_of(largest_first)
  for at, slab in largest_first {
    invariant every later in largest_first[at..] { not peeled.has(later.bin) }
    invariant every other in largest_first {
      if peeled.has(other.bin) { can_stand([other], needs) }
    }

    invariant adds_up_to(unpeeled(largest_first, peeled), rest)
    invariant peeled.is_empty() or can_stand(unpeeled(largest_first, peeled), needs)

    if not is_sparse(slab.counts, needs) and not is_sparse(rest.minus(slab.counts), needs) {
      spec before = peeled
      peeled.add(slab.bin)
      rest = rest.minus(slab.counts)
      proof peel_one(largest_first, at, before, peeled)
    }
  }

  prove is_permutation(unpeeled(largest_first, peeled), unpeeled(slabs, peeled))
  peeled
}

pub spec fn unpeeled(slabs: [Slab], peeled: Set<Size>) -> [Slab] {
  slabs.filter(slab => not peeled.has(slab.bin))
}

proof fn peel_one(slabs: [Slab], at: Int, before: Set<Size>, after: Set<Size>) {
  require 0 <= at < slabs.size, not before.has(slabs[at].bin), after.has(slabs[at].bin)
  require every other, slab in slabs { other == at or before.has(slab.bin) == after.has(slab.bin) }
  claim unpeeled(slabs, after).sum(slab => slab.counts.reference)
    == unpeeled(slabs, before).sum(slab => slab.counts.reference) - slabs[at].counts.reference
  claim unpeeled(slabs, after).sum(slab => slab.counts.pool)
    == unpeeled(slabs, before).sum(slab => slab.counts.pool) - slabs[at].counts.pool
}
