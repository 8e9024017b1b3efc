// Tables whose large samples are hard to find, since they need wide cells or one of a few sizes.

import subsample { Merge, Options, Sample, draw }
import ./helpers { any_of, group, groups, letter_trait, letters, neighbors }

// Each trait is given as its merge and its limit.
fn draw_table(table: Str, given: [(Merge, F64)], cap: Int? = none) -> Sample {
  (reference, pool) = groups(table)
  traits = List.filled_by(given.size, at => letter_trait(at, [given[at].0], given[at].1))
  draw(reference, pool, traits, 1, Options { cap })
}

fn size_of(table: Str, given: [(Merge, F64)]) -> Size { draw_table(table, given).drawn.size }

fn drawn_from(sample: Sample, table: Str) -> List<Text> {
  (_, pool) = groups(table)
  sample.drawn.map(at => pool[at])
}

test "a cap keeps the merges that its sample needs" {
  table = "ax 40/5, ay 20/200, bx 30/200, by 20/10"
  sample = draw_table(table, [(neighbors("ab"), 0.1), (any_of("xy"), 0.1)], 300)
  expect drawn_from(sample, table) == group("ax*5 ay*129 bx*156 by*10")
  expect sample.capped_at == 300
}

test "a cap costs much where no size near it is within the limits, as the README warns" {
  (cap, size) = each<(Int?, Size)>((none, 382), (200, 31))
  table = "ax 40/5, ay 20/200, bx 30/200, by 20/10"
  expect draw_table(table, [(neighbors("ab"), 0.1), (any_of("xy"), 0.1)], cap).drawn.size == size
}

test "a cap is reached when two combinations have to give all that they have" {
  table = "ax 20/20, ay 10/100, bx 10/100, by 20/5"
  sample = draw_table(table, [(neighbors("ab"), 0.05), (any_of("xy"), 0.05)], 180)
  drawn = drawn_from(sample, table)
  expect drawn.size == 180 and sample.capped_at == 180
  expect drawn.filter(record => record == "ax" or record == "by") == group("ax*20 by*5")
}

test "permitting more merges doesn't ruin the sample" {
  table = "ax 0/210, ay 17/200, az 15/0, bx 6/5, by 9/0, bz 19/290"
  merge = each(neighbors("xyz"), any_of("xyz"))
  expect size_of(table, [(neighbors("ab"), 0.02), (merge, 0.05)]) >= 569
}

test "changing the second limit keeps a sample that's still within it" {
  table = "ax 11/490, ay 9/0, az 17/300, bz 2/0, cx 1/60, cy 3/140, cz 7/10"
  limit = each(0.01, 0.015, 0.02)
  expect size_of(table, [(neighbors("abc"), 0.05), (neighbors("xyz"), limit)]) >= 589
}

test "changing the first limit keeps a sample that's still within it" {
  table = "ax 12/790, ay 2/40, az 7/20, bx 10/140, by 0/340, bz 8/1100, cx 11/490, cy 0/30, cz 0/50"
  limit = each(0.02, 0.04, 0.045)
  expect size_of(table, [(any_of("abc"), limit), (neighbors("xyz"), 0.05)]) >= 2_113
}

test "a limit that only a few sizes meet is met" {
  table = "ax 17/0, ay 22/369, bx 0/247, by 17/117"
  expect size_of(table, [(any_of("ab"), 0.03), (any_of("xy"), 0.222)]) >= 529
}

test "a few sizes that work are found, far above the rest" {
  table = "ax 6/33, ay 9/0, az 12/85, bx 4/0, by 12/393, bz 9/0, "
    + "cx 19/78, cy 18/93, cz 10/0, dx 3/349, dy 11/0, dz 10/0"
  expect size_of(table, [(any_of("abcd"), 0.1), (neighbors("xyz"), 0.15)]) >= 461
}

fn orders(word: Str) -> List<Text> {
  if word.size == 1 { return [word] }
  letters(word).flat_map(first => orders(word.replace(first, "")).map(rest => first + rest))
}

test "every order of an any-of list gets the large sample" {
  table = "ax 12/70, ay 0/8, az 0/290, bw 11/40, bx 0/80, by 0/100, bz 20/80, "
    + "cw 0/100, cx 17/150, cy 15/10, cz 0/10"
  order = orders("wxyz")[each(0..24)]
  expect size_of(table, [(neighbors("abc"), 0.02), (any_of(order), 0.1)]) >= 632
}

test "every order of two any-of lists gets a sample" {
  table =
    "aw 17/0, az 10/80, bw 15/40, bx 0/30, by 0/70, bz 16/0, cw 6/0, cx 0/80, cy 0/70, cz 9/40"
  (first, second) = (orders("abc")[each(0..6)], orders("wxyz")[each(0..24)])
  expect size_of(table, [(any_of(first), 0.05), (any_of(second), 0.05)]) >= 19
}
