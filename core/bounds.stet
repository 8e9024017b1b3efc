// Rules out sizes at which no sample can be within the limits, without forming any cells.
//
// It looks at each trait alone, as if any record could stand in for any other. So a size that it
// leaves open may still have no sample. Distances are counted as in balancing.stet.

import ./balance { gap_of }
import ./crosstab { Crosstab, Tallies }
import ./quota { Counts }

pub type Bounds {
  // The whole reference group, which a gap is measured against, and not just the matched records.
  reference_size: Size,
  // For each trait, how many of its bins have each pair of counts. Even among very many bins there
  // are few pairs, so thousands of sizes can be checked.
  kinds: List<Map<Counts, Int>>,
  // The traits' positions, beginning with the one that has the fewest pairs. A trait with few bins
  // rules out sizes one at a time, so it mustn't wait at each for a trait with thousands.
  quickest_first: List<Size>,
}

// Only the pool records of these cells can be drawn.
pub fn Bounds.new(crosstab: Crosstab, cells: [Tallies]) -> Bounds {
  kinds = List.filled_by(crosstab.axes.size, axis => {
    var bins = List.filled(crosstab.axes[axis].bins.size, Counts { reference: 0, pool: 0 })
    for tally in crosstab.tallies { bins[tally.bins[axis]].reference += tally.counts.reference }
    for cell in cells {
      for at in cell {
        bins[crosstab.bin(at, axis)].pool += crosstab.tallies[at].counts.pool
      }
    }

    var kind_counts = Map<Counts, Int>()
    for counts in bins { kind_counts.increment(counts) }
    kind_counts
  })

  quickest_first =
    List<Size>.filled_by(kinds.size, axis => axis).sorted_by(axis => kinds[axis].size)
  Bounds { reference_size: crosstab.reference_tallies.size, kinds, quickest_first }
}

// Returns the greatest distance whose gap is within a limit, in a sample of this size.
pub fn Bounds.allowed(self, limit: F64, size: Size) -> Int {
  estimate = limit * F64(2 * @reference_size * size)
  var distance = estimate.to_int() else panic("a limit is a small number")

  // The product was rounded, and it's the reported gap that decides.
  while gap_of(distance, @reference_size, size) <= limit { distance += 1 }
  while gap_of(distance, @reference_size, size) > limit { distance -= 1 }
  distance
}

// Returns the largest size from `low` to `high` that these limits leave open, if there is one.
pub fn Bounds.largest_open(self, limits: [F64], low: Size, high: Int) -> Size? {
  require low > 0
  claim if result is some(size) { size <= high }

  var size = @largest_supplied(limits, low, high)
  while size >= low {
    excess = @first_excess(limits, size)
    if excess == 0 { return size }

    // One record fewer takes at most two records' worth off a distance.
    size -= excess.ceil_div(2 * @reference_size)
  }

  none
}

// Returns an open size from `low` to `high`, at most twice as far from `low` as the first one.
pub fn Bounds.next_open(self, limits: [F64], low: Size, high: Int) -> Size? {
  var start = low
  while start <= high {
    end = min(2 * start - low, high)
    if @largest_open(limits, start, end) is some(size) { return size }
    start = end + 1
  }

  none
}

// A shortage in the pool only grows with the size, unlike what's lost by rounding. So the size at
// which it alone breaks a limit can be found by halving.
fn Bounds.largest_supplied(self, limits: [F64], low: Size, high: Int) -> Int {
  if high < low or @is_supplied(limits, high) { return high }

  var supplied: Int = low - 1, short = high
  while short - supplied > 1 {
    size = (supplied + short) / 2
    if @is_supplied(limits, size) { supplied = size } else { short = size }
  }

  supplied
}

fn Bounds.is_supplied(self, limits: [F64], size: Size) -> Bool {
  for axis, limit in limits {
    var shortage = 0
    for counts, bins in @kinds[axis] {
      shortage += bins * max(size * counts.reference - counts.pool * @reference_size, 0)
    }

    if 2 * shortage > @allowed(limit, size) { return false }
  }

  true
}

// How far over its limit the first trait that has to be over is, or 0 if none has to be.
fn Bounds.first_excess(self, limits: [F64], size: Size) -> Int {
  for axis in @quickest_first {
    if limits[axis] >= 1.0 { continue }
    excess = @least_distance(axis, size) - @allowed(limits[axis], size)
    if excess > 0 { return excess }
  }

  0
}

// Each bin gives its share, rounded down, or all that it has, and the records that are left round
// up the largest fractions. What some bins then lack, others have too much of, so it counts twice.
fn Bounds.least_distance(self, axis: Size, size: Size) -> Int {
  var left: Int = size, lacking = 0, fractions = List<(Int, Int)>()
  for counts, bins in @kinds[axis] {
    share = size * counts.reference
    given = min(share / @reference_size, counts.pool)
    lack = share - given * @reference_size
    left -= bins * given
    lacking += bins * lack
    if given < counts.pool { fractions.push((lack, bins)) }
  }

  fractions.sort_by_int(((fraction, _)) => -fraction)
  for (fraction, bins) in fractions {
    rounded_up = min(bins, left)
    left -= rounded_up
    lacking -= rounded_up * fraction
  }

  2 * lacking
}
