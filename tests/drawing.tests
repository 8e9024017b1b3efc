import subsample { Options, Unmatched, draw }
import ./helpers { group, letter_trait, outline }

test "the sample has the reference group's mix of combinations" {
  pool = group("bx*40 ax*90 ay*6 by*7")
  sample = draw(group("ax*5 bx*2 ay*3"), pool, [letter_trait(0), letter_trait(1)], each(0..5))
  expect outline(sample) == ["a,x 5/90", "a,y 3/6", "b,x 2/40"]
  expect sample.drawn.map(at => pool[at]) == group("bx*4 ax*10 ay*6")
  expect sample.cells.map(cell => cell.capacity) == [180, 20, 200]
  expect sample.bottlenecks() == [sample.cells[1]]
}

test "cells are in the order of their bins, and each record is given its cell" {
  sample = draw(group("c a"), group("c b a"), [letter_trait(0)], 1)
  expect outline(sample) == ["a 1/1", "c 1/1"] and sample.drawn == [0, 2]
  expect sample.reference_cells == [1, 0] and sample.pool_cells == [1, none, 0]
}

test "cells that tie are all bottlenecks" {
  sample = draw(group("a b*2 c"), group("a*5 b*10 c*6"), [letter_trait(0)], 1)
  expect sample.drawn.size == 20
  expect sample.bottlenecks().map(cell => cell.bins) == [[["a"]], [["b"]]]
}

test "a pool that already has the mix is drawn whole" {
  records = group("a*3 b c*2")
  expect draw(records, records, [letter_trait(0)], 1).drawn == [0, 1, 2, 3, 4, 5]
  expect draw(group("z"), records, [], 1).drawn == [0, 1, 2, 3, 4, 5]
}

test "the seed decides the sample" {
  drawn =
    [1, 1, 2].map(seed => draw(group("a b"), group("a*50 b*9"), [letter_trait(0)], seed).drawn)
  expect drawn[0] == drawn[1] and drawn[0] != drawn[2]
}

test "a cell whose share is a fraction of a record is drawn that often" {
  pool = group("a*2 b*5")
  var times = 0
  for seed in 0..1000 {
    sample = draw(group("a*9 b"), pool, [letter_trait(0)], seed)
    times += sample.drawn.count(at => pool[at] == "b")
  }

  // b's share is a tenth of two records. The standard deviation is 13.
  expect 160 <= times <= 240
}

test "records with no counterpart stop the draw, or are left out on request, and are listed" {
  reference = group("ax by ax ay")
  pool = group("ax*4 bx")
  traits = [letter_trait(0), letter_trait(1)]
  listed: List<Unmatched> = [
    Unmatched { position: 1, bins: ["b", "y"] },
    Unmatched { position: 3, bins: ["a", "y"] },
  ]

  expect draw(reference, pool, traits, 1) fails :unmatched(listed)

  sample = draw(reference, pool, traits, 1, Options { leave_out_unmatched: true })
  expect sample.unmatched == listed and sample.drawn == [0, 1, 2, 3]
}

test "there's no sample without a reference record that has a counterpart" {
  traits = [letter_trait(0)]
  options = Options { leave_out_unmatched: each(false, true) }
  expect draw(group(""), group("a"), traits, 1, options) fails :empty_reference
  expect draw(group("a"), group(each("", "b")), traits, 1, options) fails :nothing_matches([
    Unmatched { position: 0, bins: ["a"] },
  ])
}
