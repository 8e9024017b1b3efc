// A table can have thousands of small cells. Whatever is decided in each of them mustn't lean the
// same way in all, or the sample as a whole loses a trait's mix.

import random
import subsample { Merge, Options, Trait, draw }
import ../test/support/numbered { numbered_bins, numbered_trait }

// A record is its town and its kind.
type Record = [Int; 2]

fn traits(take merges: List<Merge> = []) -> List<Trait<Record>> {
  [numbered_trait<2>(0), numbered_trait<2>(1, merges)]
}

// A group in which each of these towns has so many records of each kind.
fn towns(first: Int, count: Size, kinds: [Size]) -> List<Record> {
  var records = List<Record>()
  for town in first..first + count {
    for kind, times in kinds { records.grow_by(times, [town, kind]) }
  }

  records
}

test "couples from many towns are matched with about as many men as women" {
  // The first town is the bottleneck, and makes each other cell's share two and a half.
  reference = towns(0, 1, [2, 2]) + towns(1, 400, [1, 1])
  pool = towns(0, 1, [5, 5]) + towns(1, 400, [9, 9])
  sample = draw(reference, pool, traits(), each(0..3))
  expect sample.balance[1].gap_before == 0.0 and sample.balance[1].gap_after < 0.02
}

test "whatever pattern repeats down the table, rounding leaves each bin near its share" {
  var rng = random.new(each(0..40))
  kinds = List<Size>.filled_by(rng.between(2, 4), _ => rng.between(1, 3))
  scarce = rng.between(1, 8)
  reference = towns(0, 1, [scarce]) + towns(1, 256, kinds)
  pool = towns(0, 1, [rng.between(1, 2 * scarce)]) + towns(1, 256, kinds.map(times => 2 * times))
  sample = draw(reference, pool, traits(), rng.below(1000))

  // If n cells are rounded independently, their total is this far off less than once in 10^10.
  for at, balance in sample.balance {
    for counts in balance.bins {
      cells = if at == 0 { kinds.size } else { 257 }
      share = F64(counts.reference * sample.drawn.size) / F64(reference.size)
      expect (F64(counts.drawn) - share).abs() < 3.5 * F64(cells).sqrt()
    }
  }
}

test "where every town can stand in with either of two kinds, the sample has both" {
  merge = each<Merge>(:any_of(["0", "1", "2"]), :neighbors(["0", "1", "2"]))
  sample = draw(towns(0, 400, [0, 1, 0]), towns(0, 400, [5, 0, 5]), traits([merge]), 1)

  // Each town gives 5 of one kind, so the standard deviation is 50.
  expect sample.drawn.size == 2_000 and 800 <= sample.balance[1].bins[0].drawn <= 1_200
}

test "groups with one mix of jobs don't give a sample of the jobs that were listed last" {
  var rng = random.new(1)
  reference = List<Record>.filled_by(400, _ => [rng.below(200), rng.below(60)])
  pool = List<Record>.filled_by(10_000, _ => [rng.below(200), rng.below(60)])
  sample = draw(reference, pool, traits([:any_of(numbered_bins(60))]), 1)
  last_fifth = sample.drawn.count(at => pool[at][1] >= 48)
  expect last_fifth * 100 / sample.drawn.size < 30
}

fn mirrored(half: [Size], middle: Size) -> List<Size> { half + [middle] + half.reversed() }

test "if every town reads the same from both ends of the list, so does the sample" {
  var rng = random.new(each(0..30))
  half = rng.between(1, 4)
  in_reference = mirrored(List.filled_by(half, _ => Size(rng.chance(0.3))), 1)
  in_pool = mirrored(List.filled_by(half, _ => rng.between(1, 4)), rng.below(2))
  listed = numbered_bins(in_pool.size)
  merge = each<Merge>(:any_of(listed), :neighbors(listed))
  options = Options { min_pool: rng.between(2, 5), target_size: 256 * rng.below(8) }
  sample = draw(towns(0, 256, in_reference), towns(0, 256, in_pool), traits([merge]), 1, options)

  // The most that a town adds to a difference is its own records. If 256 towns each take a side by
  // chance, the difference is as much as 80 towns' records less than once in 100,000.
  drawn = sample.balance[1].bins.map(counts => counts.drawn)
  for kind, count in drawn {
    expect (count - drawn[drawn.size - 1 - kind]).abs() * 256 < 80 * sample.drawn.size
  }
}
