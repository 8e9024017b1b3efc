// Tables whose large samples are hard to find, since they need wide cells or one of a few sizes.

import subsample { Merge, Options, Sample, draw }
import ./helpers { any_of, drawn_from, group, letter_trait, letters, neighbors }

// Each trait is given as its merge and its limit.
fn draw_within(reference: [Text], pool: [Text], rules: [(Merge, F64)], cap: Int? = none) -> Sample {
  traits = List.filled_by(rules.size, at => letter_trait(at, [rules[at].0], rules[at].1))
  draw(reference, pool, traits, 1, Options { cap })
}

fn size_of(reference: [Text], pool: [Text], rules: [(Merge, F64)]) -> Size {
  draw_within(reference, pool, rules).drawn.size
}

test "a cap keeps the merges that its sample needs" {
  reference = group("ax*40 ay*20 bx*30 by*20")
  pool = group("ax*5 ay*200 bx*200 by*10")
  sample = draw_within(reference, pool, [(neighbors("ab"), 0.1), (any_of("xy"), 0.1)], 300)
  expect drawn_from(sample, pool) == group("ax*5 ay*129 bx*156 by*10")
  expect sample.capped_at == 300
}

test "a cap costs much where no size near it is within the limits, as the README warns" {
  (cap, size) = each<(Int?, Size)>((none, 382), (200, 31))
  reference = group("ax*40 ay*20 bx*30 by*20")
  pool = group("ax*5 ay*200 bx*200 by*10")
  expect draw_within(reference, pool, [(neighbors("ab"), 0.1), (any_of("xy"), 0.1)], cap).drawn.size
    == size
}

test "a cap is reached when two combinations have to give all that they have" {
  reference = group("ax*20 ay*10 bx*10 by*20")
  pool = group("ax*20 ay*100 bx*100 by*5")
  sample = draw_within(reference, pool, [(neighbors("ab"), 0.05), (any_of("xy"), 0.05)], 180)
  drawn = drawn_from(sample, pool)
  expect drawn.size == 180 and sample.capped_at == 180
  expect drawn.filter(record => record == "ax" or record == "by") == group("ax*20 by*5")
}

test "permitting more merges doesn't ruin the sample" {
  reference = group("ay*17 az*15 bx*6 by*9 bz*19")
  pool = group("ax*210 ay*200 bx*5 bz*290")
  merge = each(neighbors("xyz"), any_of("xyz"))
  expect size_of(reference, pool, [(neighbors("ab"), 0.02), (merge, 0.05)]) >= 569
}

test "changing the second limit keeps a sample that's still within it" {
  reference = group("ax*11 ay*9 az*17 bz*2 cx cy*3 cz*7")
  pool = group("ax*490 az*300 cx*60 cy*140 cz*10")
  limit = each(0.01, 0.015, 0.02)
  expect size_of(reference, pool, [(neighbors("abc"), 0.05), (neighbors("xyz"), limit)]) >= 589
}

test "changing the first limit keeps a sample that's still within it" {
  reference = group("ax*12 ay*2 az*7 bx*10 bz*8 cx*11")
  pool = group("ax*790 ay*40 az*20 bx*140 by*340 bz*1100 cx*490 cy*30 cz*50")
  limit = each(0.02, 0.04, 0.045)
  expect size_of(reference, pool, [(any_of("abc"), limit), (neighbors("xyz"), 0.05)]) >= 2_113
}

test "a limit that only a few sizes meet is met" {
  reference = group("ax*17 ay*22 by*17")
  pool = group("ay*369 bx*247 by*117")
  expect size_of(reference, pool, [(any_of("ab"), 0.03), (any_of("xy"), 0.222)]) >= 529
}

test "a few sizes that work are found, far above the rest" {
  reference = group("ax*6 ay*9 az*12 bx*4 by*12 bz*9 cx*19 cy*18 cz*10 dx*3 dy*11 dz*10")
  pool = group("ax*33 az*85 by*393 cx*78 cy*93 dx*349")
  expect size_of(reference, pool, [(any_of("abcd"), 0.1), (neighbors("xyz"), 0.15)]) >= 461
}

fn orders(word: Str) -> List<Text> {
  if word.size == 1 { return [word] }
  letters(word).flat_map(first => orders(word.replace(first, "")).map(rest => first + rest))
}

test "every order of an any-of list gets the large sample" {
  reference = group("ax*12 bw*11 bz*20 cx*17 cy*15")
  pool = group("ax*70 ay*8 az*290 bw*40 bx*80 by*100 bz*80 cw*100 cx*150 cy*10 cz*10")
  order = orders("wxyz")[each(0..24)]
  expect size_of(reference, pool, [(neighbors("abc"), 0.02), (any_of(order), 0.1)]) >= 632
}

test "every order of two any-of lists gets a sample" {
  reference = group("aw*17 az*10 bw*15 bz*16 cw*6 cz*9")
  pool = group("az*80 bw*40 bx*30 by*70 cx*80 cy*70 cz*40")
  (first, second) = (orders("abc")[each(0..6)], orders("wxyz")[each(0..24)])
  expect size_of(reference, pool, [(any_of(first), 0.05), (any_of(second), 0.05)]) >= 19
}
