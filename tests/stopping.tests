// With limits, a sample says what kept it from being larger, and whom to recruit.

import subsample { Merge, Options, Sample, Shortage, draw }
import ./helpers { any_of, group, letter_trait, neighbors, outline, three_bins }

fn one_trait(reference: Str, pool: Str, take merges: List<Merge>, limit: F64?) -> Sample {
  draw(group(reference), group(pool), [letter_trait(0, merges, limit)], 1)
}

test "a limit can stop the sample with no bottleneck" {
  sample = one_trait("a*100", "a*4 b*1000", [any_of("ab")], 0.5)
  expect sample.stopped_by() == ["letter 1"] and sample.bottlenecks().is_empty()
  expect sample.shortages == [Shortage { bins: ["a"], share: 8.0, pool: 4 }]
}

test "a limit that the whole pool is within stops nothing" {
  sample = one_trait("a*100", "a*4 b*1000", [any_of("ab")], 1.0)
  expect sample.stopped_by().is_empty()
  expect sample.cells.size == 1 and sample.bottlenecks() == sample.cells
}

test "with no limits, no trait is named and nothing is listed as short" {
  sample = one_trait("a*100", "a*4 b*1000", [any_of("ab")], none)
  expect sample.drawn.size == 1_004
    and sample.stopped_by().is_empty()
    and sample.shortages.is_empty()
}

test "a bin that can't merge is a bottleneck, and isn't short" {
  sample = three_bins(limit: 0.1, merges: [])
  expect sample.bottlenecks().map(cell => cell.bins) == [[["a"]]]
  expect sample.stopped_by().is_empty() and sample.shortages.is_empty()
}

test "a list with every merge made is the bottleneck, and another list's bins stay apart" {
  pool = "a*2 b*20 c*100 d*100"
  sample = one_trait("a*10 b*10 c*10 d*10", pool, [any_of("ab"), any_of("cd")], 1.0)
  expect sample.balance[0].bins.map(counts => counts.drawn) == [2, 20, 11, 11]
  expect outline(sample) == ["ab 20/22", "c 10/100", "d 10/100"]
  expect sample.bottlenecks() == [sample.cells[0]] and sample.stopped_by().is_empty()
  expect sample.shortages == [Shortage { bins: ["a"], share: 11.0, pool: 2 }]
}

test "a limit of 0 can stop the sample by rounding alone" {
  sample = three_bins(limit: 0.0, pool: group("a*23 b*200 c*200"))
  expect sample.stopped_by() == ["letter 1"] and sample.bottlenecks().is_empty()
}

// The letters are young or old, and then north or south.
fn few_young_northerners(age: F64, region: F64) -> Sample {
  traits = [letter_trait(0, [any_of("yo")], age), letter_trait(1, [any_of("ns")], region)]
  draw(group("yn*25 ys*25 on*25 os*25"), group("yn*10 ys*100 on*100 os*100"), traits, 1)
}

test "only the combination that's short is listed, and not the rest of its cell" {
  (age, region) = each((0.15, 0.0), (0.0, 0.15))
  expect few_young_northerners(age, region).shortages
    == [Shortage { bins: ["y", "n"], share: 25.5, pool: 10 }]
}

test "the README's study with limits draws what it shows" {
  sample = few_young_northerners(0.02, 0.05)
  expect sample.cells.map(cell => cell.drawn) == [27, 28] and sample.stopped_by() == ["letter 2"]
}

test "a limit with room to spare isn't named" {
  expect few_young_northerners(0.05, 0.1).stopped_by() == ["letter 2"]
  expect few_young_northerners(0.1, 0.05).stopped_by() == ["letter 1"]
}

test "a limit that rules out the next size doesn't hide the one that rules out the rest" {
  // The second trait needs a multiple of 10, and the first allows up to 57.
  traits = [letter_trait(0, [any_of("ab")], 0.15), letter_trait(1, [], 0.0)]
  sample = draw(group("ax*9 ay bx*9 by"), group("ax*18 ay*2 bx*99 by*99"), traits, 1)
  expect sample.drawn.size == 50 and sample.stopped_by() == ["letter 1", "letter 2"]
}

test "the largest shortfall is first, and ties are in the order of their bins" {
  sample = one_trait("a b c d*2 e", "e*26 d*4 c*2 a*2 b*2", [neighbors("cabde")], 1.0)
  expect sample.shortages.map(short => (short.bins[0], short.share, short.pool))
    == [("d", 12.0, 4), ("c", 6.0, 2), ("a", 6.0, 2), ("b", 6.0, 2)]
}

test "a combination with no pool records is short, unless it was left out" {
  traits = [letter_trait(0, [any_of("ab")], 1.0)]
  sample = draw(group("a b z*2"), group("b*6"), traits, 1, Options { leave_out_unmatched: true })
  expect sample.shortages == [Shortage { bins: ["a"], share: 3.0, pool: 0 }]
}
