// Shuffles what shouldn't matter in random studies, and checks that it doesn't.

import random
import subsample { Cell, Shortage }
import ./helpers { drawn_from }
import ./studies { Shape, Study, limited_study, random_study }

// All that a draw says, apart from which of a combination's records it took.
fn Study.outcome(self, seed: Int) -> (List<Text>, List<Cell>, List<Shortage>, List<Text>) {
  sample = @run(seed) catch problem { return (["{problem}"], [], [], []) }
  (drawn_from(sample, @pool).sorted(), sample.cells, sample.shortages, sample.stopped_by())
}

// Each combination's count, the number of cells and the traits that are named, or else the failure.
fn Study.counts(self) -> (List<Text>, Size, List<Text>) {
  (drawn, cells, _, named) = @outcome(7)
  (drawn, cells.size, named)
}

test "the cells don't depend on the order of the records" (seed: Int, shape: Shape) {
  var study = random_study(seed, shape), rng = random.new(seed)
  study.pool.push(study.reference[0])  // So that there's always a sample.
  cells = study.run().cells
  rng.shuffle(edit study.reference)
  rng.shuffle(edit study.pool)
  expect study.run().cells == cells
}

test "with limits, neither the seed nor the order of the records changes any count" (
  seed: Int,
  shape: Shape,
  is_capped: Bool,
) {
  var study = limited_study(seed, shape), rng = random.new(seed)
  if is_capped { study.options.cap = rng.between(1, 30) }
  outcome = study.outcome(7)
  rng.shuffle(edit study.reference)
  rng.shuffle(edit study.pool)
  expect study.outcome(seed) == outcome
}

test "with limits, the order of an any-of list changes no count" {
  seed = each(0..150)
  var study = limited_study(seed, each(Shape.ordinary, Shape.many_bins)), rng = random.new(seed)
  if rng.chance(0.5) { study.options.cap = rng.between(1, 30) }
  counts = study.counts()
  for edit merges in study.merges {
    for edit merge in merges {
      if edit merge is :any_of(listed) { rng.shuffle(edit listed) }
    }
  }

  expect study.counts() == counts
}
