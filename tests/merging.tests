import random
import subsample { Bands, Merge, Options, Sample, Trait, Unmatched, draw }
import ./helpers { any_of, group, letter_trait, letters, neighbors, outline }

// The cells that two groups make when they're matched on one trait.
fn cells(
  reference: Str,
  pool: Str,
  take merges: List<Merge>,
  options: Options = Options {},
) -> List<Text> {
  outline(draw(group(reference), group(pool), [letter_trait(0, merges)], 1, options))
}

test "a bin merges with a neighbor only when it's below the minimum" {
  expect cells("a*9 b*3 c*4", "a*50 b*5 c*50", [neighbors("abc")]) == ["a 9/50", "b 3/5", "c 4/50"]
  expect cells("a*9 b*3 c*4", "a*50 b*4 c*50", [neighbors("abc")]) == ["a 9/50", "bc 7/54"]
}

test "a bin with too few reference records merges too, if the options say so" {
  expect cells("a*9 b*2 c*3", "a*9 b*9 c*9", [neighbors("abc")], Options { min_reference: 3 })
    == ["a 9/9", "bc 5/18"]
}

test "a run includes the bins between its ends, in the order that they were listed" {
  expect cells("z", "a*5", [neighbors("yzmab")]) == ["zma 1/5"]
}

test "a merge never crosses from one list to another, or reaches a bin that isn't listed" {
  expect cells("a b c d e", "a*9 b c d*9 e", [neighbors("ab"), neighbors("cd")])
    == ["ab 2/10", "cd 2/10", "e 1/1"]
}

test "a bin that the reference group lacks is drawn from only to help a sparse one" {
  expect cells("b", "a*9 b*9 c*9", [neighbors("abc")]) == ["b 1/9"]
  expect cells("a", "b*9 c*9", [neighbors("abc")]) == ["ab 1/9"]
}

test "a sparse bin takes the records next to it, and not those far away" {
  merges = [neighbors("abcdefghijklmnopqrstuvwxyz")]
  expect cells("m", "a*5 n*5 z*5", merges) == ["mn 1/5"]
  expect cells("n", "a*5 m*5 z*5", merges) == ["mn 1/5"]
}

test "a lone bin of the reference group gets the shortest run that's enough" (seed: Int) {
  var rng = random.new(seed)
  bins = letters("abcdefghijklmnopqrstuvwxyz")
  lone = rng.below(bins.size)
  pool = List.filled_by(rng.between(1, 30), _ => bins[rng.below(bins.size)])
  options = Options { min_pool: rng.between(1, 6), target_size: rng.below(10) }
  needed = min(max(options.min_pool, options.target_size), pool.size)

  var shortest: Int = bins.size
  for low in 0..=lone {
    for high in lone..bins.size {
      if pool.count(bin => bins[low..=high].has(bin)) >= needed {
        shortest = min(shortest, high - low + 1)
      }
    }
  }

  sample = draw([bins[lone]], pool, [letter_trait(0, [:neighbors(bins)])], 1, options)
  expect sample.cells[0].bins[0].size == shortest
}

test "a cell that has to stay sparse takes no bins that don't help it" {
  expect cells("a", "a*9 b*9", [neighbors("ab")], Options { min_reference: 3 }) == ["a 1/9"]
}

test "bins merge only in the part of the table that's sparse" {
  traits = [letter_trait(0, [neighbors("ab")]), letter_trait(1)]
  sample = draw(group("ax bx ay by"), group("ax*9 bx*9 ay*9"), traits, 1)
  expect outline(sample) == ["a,x 1/9", "ab,y 2/9", "b,x 1/9"]
}

test "where either trait could merge, the earlier one is kept apart" {
  first = letter_trait(0, [neighbors("ab")])
  second = letter_trait(1, [neighbors("xy")])
  (reference, pool) = (group("ax bx ay by"), group("ax*9 bx*9 ay*9"))
  expect outline(draw(reference, pool, [first, second], 1)) == ["a,x 1/9", "a,y 1/9", "b,xy 2/9"]
  expect outline(draw(reference, pool, [second, first], 1)) == ["x,a 1/9", "x,b 1/9", "y,ab 2/9"]
}

test "a cell merges along two traits if one isn't enough" {
  traits = [letter_trait(0, [neighbors("ab")]), letter_trait(1, [neighbors("xy")])]
  expect outline(draw(group("ax"), group("by*9"), traits, 1)) == ["ab,xy 1/9"]
}

test "a record is unmatched if no permitted merge reaches the pool" {
  expect cells("a c", "b*9 e*9", [neighbors("ab"), neighbors("cd")]) fails :unmatched([
    Unmatched { position: 1, bins: ["c"] },
  ])
}

const ages = Bands.new([30.0])

fn age_band(age: F64) -> Text { ages.label(age) }

fn with_a_missing_age(take merge: Merge) -> Sample {
  traits = [Trait<F64> { name: "age", bin_of: age_band, merges: [merge] }]
  draw([20.0, 40.0, 0.0 / 0.0], List.filled(5, 20.0) + List.filled(5, 40.0), traits, 1)
}

test "a missing number merges with a band only if it's listed" {
  listed: List<Unmatched> = [Unmatched { position: 2, bins: ["missing"] }]
  expect with_a_missing_age(:neighbors(ages.labels)) fails :unmatched(listed)

  sample = with_a_missing_age(:any_of(["30 and over", "missing"]))
  expect sample.drawn.size == 7
  expect sample.bottlenecks().map(cell => cell.bins) == [[["30 and over", "missing"]]]
}

test "a bin can't be listed twice" {
  expect cells("a", "a", [neighbors("aba")]) fails :repeated_bin("letter 1", "a")
  expect cells("a", "a", [neighbors("ab"), any_of("bc")]) fails :repeated_bin("letter 1", "b")
}

test "in a list with no order, a sparse bin joins the smallest bin that's enough" {
  expect cells("a b c d", "a b*50 c*2 d*9", [any_of("abd")]) == ["ad 2/10", "b 1/50", "c 1/2"]
}

test "of two bins with equal pools, a sparse bin joins the one with fewer reference records" {
  expect cells("a b*2 c", "a b*9 c*9", [any_of("abc")]) == ["ac 2/10", "b 2/9"]
  expect cells("a b c*2", "a b*9 c*9", [any_of("abc")]) == ["ab 2/10", "c 2/9"]
}

test "sparse bins join each other before they disturb one that isn't" {
  expect cells("a b c", "a*3 b*9 c*3", [any_of("abc")]) == ["ac 2/6", "b 1/9"]
}

test "many sparse bins make several cells" {
  expect cells("a b c d", "a*3 b*3 c*3 d*3", [any_of("abcd")]) == ["ab 2/6", "cd 2/6"]
}

test "a target size merges away a bottleneck" {
  (reference, pool) = ("a*5 b*3 c*2", "a*10 b*200 c*30")
  merges = [neighbors("abc")]
  expect cells(reference, pool, merges, Options { target_size: 20 })
    == ["a 5/10", "b 3/200", "c 2/30"]
  expect cells(reference, pool, merges, Options { target_size: 21 }) == ["ab 8/210", "c 2/30"]
  expect cells(reference, pool, merges, Options { target_size: 151 }) == ["abc 10/240"]
}

test "a target that's out of reach merges no more than the largest sample needs" {
  options = Options { target_size: 1 << 56 }
  expect cells("a b c d", "a*5 b*90 c*20 d*10", [any_of("abc")], options)
    == ["ac 2/25", "b 1/90", "d 1/10"]
}
