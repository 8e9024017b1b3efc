// Finds where a cell can be divided along one trait without leaving a sparse part.

import ./quota { Counts }

// The records of a cell that are in one bin of the trait.
pub data Slab { bin: Size, counts: Counts }

// A part with no reference records is never sparse, since nothing is drawn from it.
fn is_sparse(counts: Counts, minimum: Counts) -> Bool {
  counts.reference > 0 and (counts.reference < minimum.reference or counts.pool < minimum.pool)
}

// Whether these slabs together aren't sparse.
spec fn can_stand(slabs: [Slab], minimum: Counts) -> Bool {
  reference = slabs.sum(slab => slab.counts.reference)
  reference == 0
    or (reference >= minimum.reference and slabs.sum(slab => slab.counts.pool) >= minimum.pool)
}

fn total(slabs: [Slab]) -> Counts {
  Counts {
    reference: slabs.sum(slab => slab.counts.reference),
    pool: slabs.sum(slab => slab.counts.pool),
  }
}

// Returns a position that cuts the slabs into two runs of which neither is sparse, if there is one.
// The slabs are in the order of their bins.
//
// It prefers the cut that spreads the fewest reference records over the fewest bins. So a sparse
// bin tends to stay with its nearer and smaller neighbor, and a long run is cut near its middle.
pub fn best_cut(slabs: [Slab], minimum: Counts) -> Size? {
  claim if result is some(at) {
    0 < at < slabs.size and can_stand(slabs[..at], minimum) and can_stand(slabs[at..], minimum)
  } else {
    every at in 1..slabs.size {
      not (can_stand(slabs[..at], minimum) and can_stand(slabs[at..], minimum))
    }
  }

  var left = Counts { reference: 0, pool: 0 }, right = total(slabs)
  var best: Size? = none, least_spread = 0
  for at in 1..slabs.size {
    left = left.plus(slabs[at - 1].counts)
    right = right.minus(slabs[at - 1].counts)
    if is_sparse(left, minimum) or is_sparse(right, minimum) { continue }

    spread = left.reference * width(slabs[..at]) + right.reference * width(slabs[at..])
    if best is none or spread < least_spread { (best, least_spread) = (at, spread) }
  }

  best
}

fn width(slabs: [Slab]) -> Int { slabs[slabs.size - 1].bin - slabs[0].bin }

// For bins in no order, returns those that can each leave the cell, without being sparse or making
// the rest so. The largest leave first, so a sparse bin is left with the smallest that's enough.
pub fn peel(slabs: [Slab], minimum: Counts) -> Set<Size> {
  var peeled = Set<Size>(), rest = total(slabs)
  for slab in slabs.sorted_by(slab => (-slab.counts.pool, -slab.counts.reference)) {
    if not is_sparse(slab.counts, minimum) and not is_sparse(rest.minus(slab.counts), minimum) {
      peeled.add(slab.bin)
      rest = rest.minus(slab.counts)
    }
  }

  peeled
}
