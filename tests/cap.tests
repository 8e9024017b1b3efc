// Draws with a cap on the sample's size.

import subsample { Options, OverLimit, Shortage, TightCap, Unmatched, draw }
import ./helpers {
  any_of, drawn_from, group, letter_trait, neighbors, outline, scarce_a, three_bins,
}

test "a cap holds the sample back, and leaves each cell's capacity as it was" {
  sample = three_bins(cap: 30, seed: each(0..20))
  expect drawn_from(sample, scarce_a) == group("a*15 b*9 c*6")
  expect sample.cells.map(cell => (cell.drawn, cell.capacity)) == [(15, 40), (9, 666), (6, 1_000)]
  expect sample.capped_at == 30 and sample.bottlenecks().is_empty()
}

test "the report says that the cap held the sample back, and describes what was drawn" {
  expect three_bins(cap: 30).report() == """
    Drew 30 of 420 pool records, to match 100 of 100 reference records.
    The cap of 30 held the sample back.

    Cells, by the largest sample that each could supply:
    letter 1  reference  pool  drawn  capacity
    a                50    20     15        40
    b                30   200      9       666
    c                20   200      6      1000

    letter 1  reference   pool  sample
    a             50.0%   4.8%   50.0%
    b             30.0%  47.6%   30.0%
    c             20.0%  47.6%   20.0%
    (gap)                45.2%    0.0%

    """
}

test "under a cap, the records of a cell have the same chance" {
  var times = List<Int>.filled(scarce_a.size, 0)
  for seed in 0..1_000 {
    for at in three_bins(cap: 30, seed: seed).drawn { times[at] += 1 }
  }

  // The standard deviation is 14.
  expect times[..20].all(count => 700 <= count <= 800)
}

test "a cap that's at least the size changes nothing" {
  seed = each(0..5)
  (sample, uncapped) =
    (three_bins(cap: each(40, 1_000, Int.max_value()), seed: seed), three_bins(seed: seed))
  expect sample.drawn.size == 40 and sample.drawn == uncapped.drawn
  expect sample.report() == uncapped.report()
  expect sample.capped_at is none and sample.bottlenecks().map(cell => cell.bins) == [[["a"]]]
}

test "the shares of a cap are rounded at random" {
  // The standard deviation is 10.
  samples = List.filled_by(400, seed => drawn_from(three_bins(cap: 25, seed: seed), scarce_a))
  more_a = samples.count(drawn => drawn == group("a*13 b*7 c*5"))
  expect 165 <= more_a <= 235
  expect samples.count(drawn => drawn == group("a*12 b*8 c*5")) == 400 - more_a
}

test "a cap of 1 draws one record, from a cell as often as its share says" {
  samples = List.filled_by(400, seed => drawn_from(three_bins(cap: 1, seed: seed), scarce_a))
  expect samples.all(drawn => drawn.size == 1)
  expect 165 <= samples.count(drawn => drawn[0] == "a") <= 235
}

test "a target size above the cap counts as the cap" {
  merged = three_bins(cap: 100, target_size: 400)
  expect outline(merged) == ["ab 80/220", "c 20/200"]
  expect merged.cells.map(cell => cell.drawn) == [80, 20] and merged.capped_at == 100

  unmerged = three_bins(cap: 40, target_size: 400)
  expect outline(unmerged) == ["a 50/20", "b 30/200", "c 20/200"]
  expect drawn_from(unmerged, scarce_a) == group("a*20 b*12 c*8")
  expect unmerged.capped_at == 40 and unmerged.bottlenecks() == [unmerged.cells[0]]
}

test "a cap between a target that's out of reach and the size that it gives changes nothing" {
  sample = three_bins(cap: 420, target_size: 1_000)
  expect sample.drawn.size == 420 and sample.capped_at is none
}

test "with a limit, a cap holds the sample back only if the limit allowed more" {
  capped = three_bins(limit: 0.1, cap: 30)
  expect drawn_from(capped, scarce_a) == group("a*15 b*9 c*6")
  expect outline(capped) == ["a 50/20", "b 30/200", "c 20/200"]
  expect capped.capped_at == 30 and capped.stopped_by().is_empty()

  sample = three_bins(limit: 0.1, cap: 50)
  expect drawn_from(sample, scarce_a) == group("a*20 b*20 c*10")
  expect sample.capped_at is none and sample.report() == three_bins(limit: 0.1).report()
}

test "a limit that keeps the sample below the cap is named with it" {
  sample = three_bins(limit: 0.0, cap: 39)
  expect drawn_from(sample, scarce_a) == group("a*15 b*9 c*6")
  expect sample.capped_at == 39 and sample.stopped_by() == ["letter 1"]
  expect sample.report().lines()[1] == "The cap of 39 held the sample back."
}

test "a cap that's too small for a limit fails with the closest sample within the cap" {
  over: List<OverLimit> = [OverLimit { trait_name: "letter 1", limit: 0.0, gap: 0.05 }]
  expect three_bins(limit: 0.0, cap: 5) fails :over_limits(over, TightCap {
    cap: 5,
    uncapped_size: 40,
  })
}

test "a failure that the cap caused gives the cap, and the size without it" {
  expect drawn_from(three_bins(limit: 0.0, cap: 10), scarce_a) == group("a*5 b*3 c*2")
  expect three_bins(limit: 0.0, cap: 9) fails :over_limits(_, TightCap {
    cap: 9,
    uncapped_size: 40,
  })
}

test "a failure that the cap didn't cause doesn't mention it" {
  traits = [letter_trait(0, [], 0.05)]
  options = Options { leave_out_unmatched: true, cap: each<Int?>(none, 9) }
  over: List<OverLimit> = [OverLimit { trait_name: "letter 1", limit: 0.05, gap: 0.1 }]
  expect draw(group("a*90 z*10"), group("a*50"), traits, 1, options) fails :over_limits(over, none)
}

test "a study that's over its limits with no cap fails with the same gaps" {
  // The closest sample has 2 records or more. One record would have a gap of 0.6.
  traits = [letter_trait(0, [any_of("ab")], 0.1)]
  options = Options { leave_out_unmatched: true, cap: each<Int?>(none, 1) }
  over: List<OverLimit> = [OverLimit { trait_name: "letter 1", limit: 0.1, gap: 0.2 }]
  expect draw(group("a*2 b*2 z"), group("a*9 b*9"), traits, 1, options) fails :over_limits(
    over, none,
  )
}

test "a cap doesn't hide the records that have no counterpart" {
  (reference, pool, traits) = (group("a*90 z*10"), group("a*50"), [letter_trait(0)])
  listed = List.filled_by(10, at => Unmatched { position: 90 + at, bins: ["z"] })
  expect draw(reference, pool, traits, 1, Options { cap: 20 }) fails :unmatched(listed)

  sample = draw(reference, pool, traits, 1, Options { cap: 20, leave_out_unmatched: true })
  expect sample.drawn.size == 20 and sample.unmatched == listed
}

test "under a cap and a limit, shares leave out the unmatched records, and the gap counts them" {
  traits = [letter_trait(0, [neighbors("abc")], 0.2)]
  options = Options { cap: 45, leave_out_unmatched: true }
  sample = draw(group("a*50 b*30 c*20 z*25"), scarce_a, traits, 1, options)
  expect drawn_from(sample, scarce_a) == group("a*20 b*16 c*9")
    and sample.balance[0].gap_after == 0.2
  expect sample.unmatched == List.filled_by(25, at => Unmatched { position: 100 + at, bins: ["z"] })
  expect sample.capped_at == 45
  expect sample.stopped_by().is_empty() and sample.bottlenecks().is_empty()
  expect sample.shortages == [Shortage { bins: ["a"], share: 22.5, pool: 20 }]
}

test "with no traits, every record has the same chance of being within the cap" {
  var times = List<Int>.filled(100, 0)
  for seed in 0..2_000 {
    drawn = draw(group("a"), group("a*100"), [], seed, Options { cap: 10 }).drawn
    expect drawn.size == 10
    for at in drawn { times[at] += 1 }
  }

  // The standard deviation is 13.
  expect times.all(count => 150 <= count <= 250)
}

test "a cap of less than 1 is refused, after an empty reference group and before the rest" {
  cap = each(0, -1, Int.min_value())
  expect three_bins(cap: cap) fails :invalid_cap(cap)

  traits = [letter_trait(0, [any_of("aa")], 1.5)]
  expect draw(group(""), group("b"), traits, 1, Options { cap }) fails :empty_reference
  expect draw(group("a"), group("b"), traits, 1, Options { cap }) fails :invalid_cap(cap)
}
