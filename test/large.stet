// Draws from a million records, in tables of several shapes, and checks each sample's counts and
// the size of its report.

import random
import subsample { Merge, Options }
import ./support/numbered { numbered_bins, numbered_trait }
import ./support/running { Wrong, timed_draw }

type Record = [Int; 4]

// The pool is in random order, so each tenth of it should give a tenth of the sample. In a million
// records, the standard deviation is at most 150.
fn is_spread_evenly(drawn: [Size], pool_size: Size) -> Bool {
  var tenths = [0; 10]
  for position in drawn { tenths[position * 10 / pool_size] += 1 }
  tenths.all(count => (count - drawn.size / 10).abs() < 750)
}

// A cap is one that holds the sample back.
fn check(shape: Str, bin_counts: [Size], merge: fn(List<Text>) -> Merge, cap: Int? = none) {
  var rng = random.new(1), reference = List<Record>(), pool = List<Record>()
  for made in 0..1_200_000 {
    var record = [0; 4]
    for at, count in bin_counts { record[at] = min(rng.below(count), rng.below(count)) }
    if made < 200_000 { reference.push(record) } else { pool.push(record) }
  }

  traits = List.filled_by(bin_counts.size, at => {
    numbered_trait<4>(at, [merge(numbered_bins(bin_counts[at]))])
  })

  for target_size in [Size(0), 500_000] {
    options = Options { min_pool: 20, target_size, cap }
    (sample, _) = timed_draw(shape, reference, pool, traits, options)
    size = sample.drawn.size
    is_right = (if cap is none { size >= target_size } else { cap == size })
      and sample.capped_at == cap
      and Set.of(sample.drawn).size == size
      and is_spread_evenly(sample.drawn, pool.size)
      and sample.report().size < 300 * (sample.cells.size + bin_counts.sum())
      and sample.cells.all(cell => {
        cell.pool >= 20
          and (cell.drawn * reference.size - size * cell.reference).abs() < reference.size
      })

    if not is_right { fail Wrong { shape } }
  }
}

fn main() {
  check("a few full cells", [8, 12, 2], listed => :neighbors(listed))
  check("mostly sparse, in order", [100, 50, 20, 10], listed => :neighbors(listed))
  check("mostly sparse, in no order", [100, 50, 20, 10], listed => :any_of(listed))
  check("one trait of many bins, in order", [200_000], listed => :neighbors(listed))
  check("one trait of many bins, in no order", [200_000], listed => :any_of(listed))
  check("a cap far below the number of cells", [200_000], listed => :any_of(listed), cap: 300)
}
