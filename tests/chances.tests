// Checks through `draw` that every sample has its fair chance, and that a seed repeats its sample.
// The seeds are fixed, so these can't fail by bad luck from one run to the next.

import subsample { draw }
import ./helpers { any_of, group, letter_trait, letters, neighbors }

// Ways to choose seeds. Each varies other bits, so that a draw has to use them all.
type Seeds = counting | negative | high_bits

fn Seeds.nth(self, n: Int) -> Int {
  match self {
    :counting => n
    :negative => -1 - n
    :high_bits => n * (1 << 48)
  }
}

// Pearson's chi-squared, as a multiple of its mean in a fair draw.
fn unfairness(seen: Map<List<Size>, Int>, expected: fn(List<Size>) -> F64) -> F64 {
  var total = 0.0
  for drawn, times in seen {
    total += (F64(times) - expected(drawn)).powi(2) / expected(drawn)
  }

  total / F64(seen.size - 1)
}

test "every sample is as likely as any other with its counts, however the shares were rounded" {
  // The sample has 4 records, and a's share is 4/3. So a gives 1 in two draws of three, and else 2.
  (reference, pool) = (group("a b*2"), group("a b a b a b a"))
  (traits, seeds) = ([letter_trait(0)], each(Seeds.all))
  var seen = Map<List<Size>, Int>()
  for n in 0..2_700 {
    seen.increment(draw(reference, pool, traits, seeds.nth(n)).drawn)
  }

  // There are 4 * 1 samples with one a, and 6 * 3 with two. A fair draw is past 2.5 once in 6,000.
  expect seen.size == 22
  expect unfairness(seen, drawn => {
    if drawn.count(at => pool[at] == "a") == 1 { 1_800.0 / 4.0 } else { 900.0 / 18.0 }
  }) < 2.5
}

test "in a merged cell, a record's bin doesn't change its chance" {
  (reference, pool) = (group("a c"), group("b c a b b c b"))
  traits = [letter_trait(0, [any_of("ab")])]
  var seen = Map<List<Size>, Int>()
  for seed in 0..2_000 { seen.increment(draw(reference, pool, traits, seed).drawn) }

  // Both c's are drawn, with any 2 of the other 5. A fair draw is past 3.5 once in 4,000.
  expect seen.size == 10
  expect unfairness(seen, _ => 200.0) < 3.5
}

test "each part of a large pool is drawn from as often as the others" {
  // One cell has 2,000 records, and gives 500. The other gives all of its 500.
  pool = List<Text>.filled_by(2_500, at => if at % 5 == 0 { "b" } else { "a" })
  var times = List<Int>.filled(pool.size, 0)
  for seed in 0..60 {
    for at in draw(group("a b"), pool, [letter_trait(0)], seed).drawn { times[at] += 1 }
  }

  // Each tenth has 50 b's, and 200 a's that are drawn a quarter of the time. The standard deviation
  // of its total is 45.
  expect every tenth in times.chunks(250) { (tenth.sum() - 6_000).abs() < 180 }
  expect every at, record in pool { record == "b" or 0 < times[at] < 60 }
}

test "a share is rounded up as often as its fraction says, in a small or a large reference group" {
  // The sample has one record, and a's share of it is 2/3. The standard deviation is 12.
  (reference, pool) = (group(each("a*2 b", "a*200 b*100")), group("a b"))
  drawn = List.filled_by(600, seed => draw(reference, pool, [letter_trait(0)], seed).drawn)
  expect 360 <= drawn.count(positions => positions == [0]) <= 440
}

fn one_of_very_many(seed: Int) -> List<Size> {
  draw(group("a b"), group("a*100 b*50"), [letter_trait(0)], seed).drawn
}

test "every bit of the seed changes the sample" {
  base = each(0, 2027, -1, Int.max_value())
  masks = List.filled_by(63, bit => 1 << bit) + [Int.min_value(), 0]
  expect Set.of(masks.map(mask => one_of_very_many(base ^ mask))).size == 65
}

// These are recorded answers. A change that alters them alters the sample of every published seed.
test "a seed still gives the sample that it always has" {
  traits = [letter_trait(0, [any_of("bc")])]
  pool = group("a*4 b*3 c*3 a*9 b*2 d*6")
  drawn = [1, 2027].map(seed => draw(group("a*2 b c d*3"), pool, traits, seed).drawn)
  expect drawn == [
    [4, 5, 13, 15, 16, 17, 19, 20, 21, 22, 23, 24, 25, 26],
    [0, 6, 7, 9, 11, 12, 13, 20, 21, 22, 23, 24, 25, 26],
  ]
}

test "a seed still gives its sample where shares are rounded and merges tie" {
  reference = group("ay*4 by cy dy ey fy gy hy")
  pool = letters("abcdefgh").flat_map(town => group("{town}x*5 {town}z*5"))
  drawn = [any_of("xyz"), neighbors("xyz")].map(merge => {
    draw(reference, pool, [letter_trait(0), letter_trait(1, [merge])], 2027).drawn
  })

  expect drawn == [
    [5, 6, 7, 8, 9, 15, 25, 28, 35, 41, 52, 61, 70],
    [5, 6, 7, 8, 9, 15, 25, 28, 35, 46, 52, 66, 70],
  ]
}
