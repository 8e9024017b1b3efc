// Draws within limits from a million records whose mix isn't the reference group's, and checks the
// gaps and each combination's count against the records themselves.

import random
import subsample { Merge, Options }
import ./support/numbered { numbered_bins, numbered_trait }
import ./support/running { Wrong, timed_draw }

type Record = [Int; 4]

fn count_each<K: Key + Copy>(records: [Record], key: fn(Record) -> K) -> Map<K, Int> {
  var counts = Map<K, Int>()
  for record in records { counts.increment(key(record)) }
  counts
}

fn gap(drawn: [Record], reference: [Record], at: Size) -> F64 {
  wanted = count_each(reference, record => record[at])
  var surplus = 0
  for number, count in count_each(drawn, record => record[at]) {
    surplus += max(count * reference.size - (wanted.get(number) else 0) * drawn.size, 0)
  }

  F64(surplus) / F64(drawn.size * reference.size)
}

fn gives_own_shares(drawn: [Record], reference: [Record], pool: [Record]) -> Bool {
  (given, held) = (count_each(drawn, record => record), count_each(pool, record => record))
  count_each(reference, record => record).all((record, count) => {
    (given.get(record) else 0) >= min(count * drawn.size / reference.size, held.get(record) else 0)
  })
}

// Each trait is given as its number of bins and its limit. `least` is a size that's been reached.
// A cap is one that holds the sample back.
fn check(
  shape: Str,
  limits: [(Size, F64)],
  merge: fn(List<Text>) -> Merge,
  least: Size,
  cap: Int? = none,
) {
  var rng = random.new(1), reference = List<Record>(), pool = List<Record>()
  for made in 0..1_200_000 {
    var record = [0; 4]
    for at, (count, _) in limits {
      record[at] = rng.below(count)
      if made < 200_000 { record[at] = min(record[at], rng.below(count)) }
    }

    if made < 200_000 { reference.push(record) } else { pool.push(record) }
  }

  traits = List.filled_by(limits.size, at => {
    (count, limit) = limits[at]
    numbered_trait<4>(at, [merge(numbered_bins(count))], limit)
  })

  (sample, _) = timed_draw(shape, reference, pool, traits, Options { cap })
  drawn = sample.drawn.map(at => pool[at])
  is_right = drawn.size >= least
    and sample.capped_at == cap
    and (if cap is some(most) { drawn.size <= most } else { not sample.stopped_by().is_empty() })
    and gives_own_shares(drawn, reference, pool)
    and every at, (_, limit) in limits { gap(drawn, reference, at) <= limit }
  if not is_right { fail Wrong { shape } }
}

fn main() {
  check(
    "a few full cells",
    [(8, 0.02), (12, 0.05), (2, 0.05)],
    listed => :neighbors(listed),
    380_000,
  )
  check("a limit of 0", [(8, 0.0), (12, 0.1), (2, 1.0)], listed => :any_of(listed), 400_000)
  check(
    "mostly sparse",
    [(100, 0.02), (50, 0.05), (20, 0.05), (10, 0.05)],
    listed => :neighbors(listed),
    380_000,
  )
  check("one trait of many bins", [(200_000, 0.2)], listed => :any_of(listed), 415_000)
  check("a cap", [(8, 0.02), (12, 0.05), (2, 0.05)], listed => :neighbors(listed), 300, cap: 300)
}
