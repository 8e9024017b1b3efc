// Draws from a million records with a limit of 0, which rules out nearly every size, and checks
// that it takes seconds.

import arrays
import random
import subsample { Trait }
import ./support/numbered { numbered_bins, numbered_trait }
import ./support/running { Wrong, timed_draw }

type Record = [Int; 2]

fn any_of_trait(at: Size, bins: Size, gap_limit: F64) -> Trait<Record> {
  numbered_trait<2>(at, [:any_of(numbered_bins(bins))], gap_limit)
}

fn check(shape: Str, reference: [Record], pool: [Record], traits: [Trait<Record>], least: Size) {
  (sample, time) = timed_draw(shape, reference, pool, traits)
  if sample.drawn.size < least or time > 10s { fail Wrong { shape } }
}

fn check_counties() {
  var reference = List<Record>(), pool = List<Record>()
  for county in 0..3_000 {
    for sex in 0..2 {
      reference.grow_by(5 + (7 * county + 3 * sex) % 61, [county, sex])
      pool.grow_by(20 + (13 * county + 50 * sex) % 293, [county, sex])
    }
  }

  (by_county, by_sex) = (any_of_trait(0, 3_000, 0.05), any_of_trait(1, 2, 0.0))
  check("sex, then county", reference, pool, [by_sex, by_county], 209_899)
  check("county, then sex", reference, pool, [by_county, by_sex], 209_899)
}

// Each trait in turn is to be exact, and is listed first and then last. The pool holds a copy of
// the reference group, so there's always a sample that large. Its size is prime, so no smaller one
// is exact.
fn check_every_order(bins: [Size; 2]) {
  var rng = random.new(1)
  reference = List<Record>.filled_by(200_003, _ => {
    arrays.map(bins, count => min(rng.below(count), rng.below(count)))
  })

  pool =
    reference + List<Record>.filled_by(800_000, _ => arrays.map(bins, count => rng.below(count)))
  for exact in 0..2 {
    traits =
      List.filled_by(2, at => any_of_trait(at, bins[at], if at == exact { 0.0 } else { 0.05 }))
    shape = "{bins[0]} by {bins[1]} bins, exact on the {bins[exact]}"
    check(shape, reference, pool, traits, reference.size)
    check("{shape}, swapped", reference, pool, traits.reversed(), reference.size)
  }
}

fn main() {
  check_counties()
  check_every_order([500, 2])
  check_every_order([2_000, 7])
}
