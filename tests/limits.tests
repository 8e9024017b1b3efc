// Draws with limits on the gaps.

import subsample { Merge, Options, OverLimit, Problem, Sample, Trait, Unmatched, draw }
import ./helpers {
  any_of, digits, drawn_from, group, letter_trait, neighbors, outline, scarce_a, three_bins,
}

test "a looser limit lets more records stand in for a scarce bin" {
  (limit, expected) = each((0.0, "a*4"), (0.2, "a*4 b"), (0.5, "a*4 b*4"), (1.0, "a*4 b*1000"))
  pool = group("a*4 b*1000")
  sample = draw(group("a*100"), pool, [letter_trait(0, [any_of("ab")], limit)], each(0..3))
  expect drawn_from(sample, pool) == group(expected)
}

test "bins merge only as the size that's drawn needs, whatever the target size" {
  sample = three_bins(limit: 0.1, target_size: each<Size>(0, 400))
  expect drawn_from(sample, scarce_a) == group("a*20 b*20 c*10")
  expect outline(sample) == ["ab 80/220", "c 20/200"]
  expect sample.balance[0].gap_after == 0.1
}

test "the records of one combination have the same chance" {
  var times = List<Int>.filled(scarce_a.size, 0)
  for seed in 0..1_000 {
    for at in three_bins(limit: 0.1, seed: seed).drawn { times[at] += 1 }
  }

  // The standard deviations are 9.5 and 6.9.
  expect times[..20].all(count => count == 1_000)
  expect times[20..220].all(count => 60 <= count <= 140)
  expect times[220..].all(count => 20 <= count <= 80)
}

test "with no merges, a limit doesn't take the sample past its scarcest cell" {
  expect drawn_from(three_bins(limit: 0.1, merges: []), scarce_a) == group("a*20 b*12 c*8")
}

test "a limit of 0 draws the largest size with whole shares" {
  pool = group("a*23 b*200 c*200")
  expect drawn_from(three_bins(limit: 0.0, pool: pool), pool) == group("a*20 b*12 c*8")
}

test "shares are rounded to fit the limit, and not by the seed" {
  pool = group("a*7 b*5 c*9")
  sample = draw(group("a*3 b c*3"), pool, [letter_trait(0, [], 0.02)], each(0..50))
  expect drawn_from(sample, pool) == group("a*7 b*2 c*7")
}

test "the trait with the tighter limit is kept finer" {
  // The letters are young or old, and then north or south.
  (age, region, exact, half) = each((0.15, 0.0, Size(1), u8('n')), (0.0, 0.15, Size(0), u8('y')))
  traits = [letter_trait(0, [any_of("yo")], age), letter_trait(1, [any_of("ns")], region)]
  pool = group("yn*10 ys*100 on*100 os*100")
  sample = draw(group("yn*25 ys*25 on*25 os*25"), pool, traits, 1)
  drawn = drawn_from(sample, pool)
  expect drawn.size == 102 and drawn.count(record => record[exact] == half) == 51
  expect drawn.count(record => record == "yn") == 10
  expect sample.cells.all(cell => cell.bins[exact].size == 1)
}

test "loosening a limit can give a smaller sample, if the other trait becomes the tighter" {
  (limit, size) = each((0.2, 144), (0.21, 44))
  traits = [letter_trait(0, [neighbors("yo")], limit), letter_trait(1, [neighbors("abc")], 0.2)]
  reference = group("ya*20 yb*10 yc*20 oa*30 ob*30 oc*20")
  expect draw(reference, group("ya*100 yb*50 yc*50 oa*5 ob*5 oc*50"), traits, 1).drawn.size == size
}

test "of two traits with equal limits, the first is the tightest" {
  (age, region) =
    (letter_trait(0, [neighbors("yo")], 0.2), letter_trait(1, [neighbors("abc")], 0.2))
  reference = group("ya*20 yb*10 yc*20 oa*30 ob*30 oc*20")
  pool = group("ya*100 yb*50 yc*50 oa*5 ob*5 oc*50")
  expect draw(reference, pool, [age, region], 1).drawn.size == 144

  swapped = draw(reference, pool, [region, age], 1)
  expect swapped.drawn.size == 43 and swapped.cells.all(cell => cell.bins[0].size == 1)
}

test "with a limit, a cell lists its bins in the order of their any-of list" {
  order = each("yx", "xy")
  sample = draw(group("x*10 y*10"), group("y*50"), [letter_trait(0, [any_of(order)], 0.5)], 1)
  expect sample.drawn.size == 50 and outline(sample) == ["{order} 20/50"]
}

test "with a limit of 0, a bin still merges if it has too few reference records" {
  (min_reference, cells) =
    each<(Size, List<Text>)>((1, ["a 9/90", "b 1/10", "c 10/100"]), (3, ["ab 10/100", "c 10/100"]))

  traits = [letter_trait(0, [neighbors("abc")], 0.0)]
  sample = draw(group("a*9 b c*10"), group("a*90 b*10 c*100"), traits, 1, Options { min_reference })
  expect sample.drawn.size == 200 and outline(sample) == cells
}

test "a bin that's short in one part of the table stands in where another is short" {
  // The young lack "a" and the old lack "b". If "c" stood in for both, the sample would stop at 36.
  merge = each(any_of("abc"), neighbors("cab"))
  traits = [letter_trait(0, [], 0.0), letter_trait(1, [merge], 0.0)]
  pool = group("ya*6 yb*100 yc*90 oa*100 ob*6 oc*90")
  sample = draw(group("ya yb yc oa ob oc"), pool, traits, 1)
  expect outline(sample).filter(cell => cell.contains("ab")) == ["o,ab 2/106", "y,ab 2/106"]
  expect sample.drawn.size == 318
}

test "a trait with no limit counts as having a limit of 1" {
  traits = [letter_trait(0, [any_of("ab")]), letter_trait(1, [], 0.0)]
  sample = draw(group("ax ay"), group("ax*5 ay*5 bx*95 by*95"), traits, 1)
  expect sample.drawn.size == 200 and sample.balance[0].gap_after == 0.95
}

fn without_z(limit: F64, leave_out_unmatched: Bool) -> Sample {
  draw(group("a*90 z*10"), group("a*50"), [letter_trait(0, [], limit)], 1, Options {
    leave_out_unmatched,
  })
}

test "records that are left out count toward the gap" {
  listed = List.filled_by(10, at => Unmatched { position: 90 + at, bins: ["z"] })
  expect without_z(0.05, false) fails :unmatched(listed)
  over: List<OverLimit> = [OverLimit { trait_name: "letter 1", limit: 0.05, gap: 0.1 }]
  expect without_z(0.05, true) fails :over_limits(over, none)

  sample = without_z(0.1, true)
  expect sample.drawn.size == 50 and sample.unmatched == listed
}

test "the other failures come before a missed limit" {
  expect draw(group(""), group("a"), [letter_trait(0, [], 0.0)], 1) fails :empty_reference
  expect draw(
    group("a"),
    group("b"),
    [letter_trait(0, [any_of("aba")], 0.0)],
    1,
  ) fails :repeated_bin(_, _)
  expect draw(
    group("a"),
    group(each("", "b")),
    [letter_trait(0, [], 0.0)],
    1,
  ) fails :nothing_matches(_)
}

test "a failure gives only the traits that were over" {
  traits = [
    letter_trait(0, [any_of("ab")], 0.5),
    letter_trait(1, [], 0.0),
    letter_trait(2, [any_of("pq")], 0.25),
  ]
  over: List<OverLimit> = [
    OverLimit { trait_name: "letter 1", limit: 0.5, gap: 1.0 },
    OverLimit { trait_name: "letter 3", limit: 0.25, gap: 1.0 },
  ]

  expect draw(group("axp"), group("bxq*9"), traits, 1) fails :over_limits(over, none)
}

test "a limit of 0 fails with a gap of 1 if the groups share no bin" {
  over: List<OverLimit> = [OverLimit { trait_name: "letter 1", limit: 0.0, gap: 1.0 }]
  expect draw(group("a"), group("b"), [letter_trait(0, [any_of("ab")], 0.0)], 1) fails :over_limits(
    over, none,
  )
}

fn half_of_the_bins(gap_limit: F64) -> Sample {
  reference = List.filled_by(2_000, number => number)
  merges: List<Merge> = [:any_of(reference.map(number => digits(number)))]
  traits = [Trait<Int> { name: "number", bin_of: digits, merges, gap_limit }]
  draw(reference, List.filled_by(5_000, at => at / 5), traits, 1)
}

test "a pool with half of the bins is drawn whole, or not at all" {
  expect half_of_the_bins(0.5).drawn.size == 5_000
  over: List<OverLimit> = [OverLimit { trait_name: "number", limit: 0.4, gap: 0.5 }]
  expect half_of_the_bins(0.4) fails :over_limits(over, none)
}

test "a limit that isn't from 0 to 1 is refused" {
  limit = each(-0.1, 1.5, 0.0 / 0.0, F64.infinity())
  traits = [letter_trait(0, [], 0.5), letter_trait(1, [], limit)]
  expect draw(group("ax"), group("ax"), traits, 1) fails :invalid_limit("letter 2", _)
}

test "an invalid limit is refused after a repeated bin, and before finding that nothing matches" {
  (reference, pool) = (group("a"), group("b"))
  repeating = [letter_trait(0, [neighbors("aba")], 1.5)]
  expect draw(reference, pool, repeating, 1) fails :repeated_bin("letter 1", "a")

  invalid: Problem = :invalid_limit("letter 1", 1.5)
  expect draw(reference, pool, [letter_trait(0, [], 1.5)], 1) fails invalid
}
