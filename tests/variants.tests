// Draws one table in two ways, where the first sample is an answer to the second study as well. So
// the second has to come close to it. The pools are too large for every size to be tried.

import random
import subsample { Merge, Options, Sample, draw }
import ./helpers { any_of, letter_trait, letters, neighbors }

// The first trait has the tighter limit, and keeps it in every variant.
data Study {
  reference: List<Text>,
  pool: List<Text>,
  bins: [Text; 2],
  are_ordered: [Bool; 2],
  limits: [F64; 2],
}

// Many combinations lack one group or the other, so that large samples are hard to find.
fn random_study(seed: Int) -> Study {
  var rng = random.new(seed), reference = List<Text>(), pool = List<Text>()
  bins: [Text; 2] = ["abcd"[..rng.between(2, 4)], "wxyz"[..rng.between(2, 4)]]
  for first in letters(bins[0]) {
    for second in letters(bins[1]) {
      if reference.is_empty() or rng.chance(0.7) {
        reference.grow_by(rng.between(1, 20), first + second)
      }

      pool.grow_by(rng.below([1, 20, 400, 400][rng.below(4)]), first + second)
    }
  }

  tighter = [0.01, 0.02, 0.05, 0.1][rng.below(4)]
  Study {
    reference,
    pool,
    bins,
    are_ordered: [rng.chance(0.5), rng.chance(0.5)],
    limits: [tighter, tighter + [0.0, 0.03, 0.1][rng.below(3)]],
  }
}

fn Study.run(self, cap: Int? = none) -> Sample? {
  traits = List.filled_by(2, at => {
    merge: Merge = if @are_ordered[at] { neighbors(@bins[at]) } else { any_of(@bins[at]) }
    letter_trait(at, [merge], @limits[at])
  })

  draw(@reference, @pool, traits, 1, Options { cap }) catch _ { none }
}

fn Study.size(self, cap: Int? = none) -> Size { @run(cap)?.drawn.size else 0 }

fn is_close(size: Size, known: Size) -> Bool { size * 100 >= known * 97 }

test "a looser limit keeps the sample" {
  var study = random_study(each(100..160))
  known = study.size()
  study.limits[1] += 0.005
  expect is_close(study.size(), known)
}

test "a tighter limit keeps a sample that's within it" {
  var study = random_study(each(240..300))
  sample = study.run() else return
  study.limits[0] = sample.balance[0].gap_after
  study.limits[1] = max(sample.balance[1].gap_after, study.limits[0])
  expect is_close(study.size(), sample.drawn.size)
}

test "permitting more merges of the looser trait keeps the sample" {
  var study = random_study(each(0..60))
  study.are_ordered[1] = true
  known = study.size()
  study.are_ordered[1] = false
  expect is_close(study.size(), known)
}

test "a sample that's under a cap is still found when the cap is a little higher" {
  study = random_study(each(160..220))
  cap = max(study.size() * 3 / 4, 1)
  expect is_close(study.size(cap + cap / 10), study.size(cap))
}
