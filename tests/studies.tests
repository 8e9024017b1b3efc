// A study, which is all that a draw is given, and ways to make one at random.

import random
import subsample { Merge, Options, Sample, draw }
import ./helpers { any_of, letter_trait, letters, neighbors }

pub data Study {
  reference: List<Text>,
  pool: List<Text>,
  // Each trait's merges.
  merges: List<List<Merge>>,
  options: Options = Options {},
  // Each trait's limit, or nothing if no trait has one.
  limits: List<F64?> = [],
}

pub fn Study.limit(self, at: Size) -> F64? {
  if @limits.is_empty() { none } else { @limits[at] }
}

pub fn Study.with_cap(self, cap: Int?) -> Study {
  Study { ..self, options: Options { ..@options, cap } }
}

pub fn Study.run(self, seed: Int = 7) -> Sample {
  traits = List.filled_by(@merges.size, at => letter_trait(at, @merges[at], @limit(at)))
  draw(@reference, @pool, traits, seed, @options)
}

// The size of its sample, or 0 if it fails.
pub fn Study.size(self) -> Size {
  @run().drawn.size catch _ { 0 }
}

// The most traits that a study has, the bins of each, and how many lists those are dealt into.
pub table Shape | traits: Int | bins: Str                    | lists: Int {
  ordinary      | 3           | "abcde"                      | 2
  many_traits   | 7           | "ab"                         | 1
  many_bins     | 2           | "abcdefghijklmnopqrstuvwxyz" | 5
}

// A study with no limits. It may have no sample.
pub fn random_study(seed: Int, shape: Shape = :ordinary) -> Study {
  var rng = random.new(seed), merges = List<List<Merge>>()
  for _ in 0..rng.between(1, shape.traits) { merges.push(random_merges(edit rng, shape)) }
  Study {
    reference: skewed_group(edit rng, shape, rng.between(1, 30), merges.size),
    pool: skewed_group(edit rng, shape, rng.between(0, 90), merges.size),
    merges,
    options: Options {
      min_pool: rng.between(1, 6),
      min_reference: rng.between(1, 3),
      target_size: if rng.chance(0.5) { 0 } else { rng.between(1, 60) },
      leave_out_unmatched: true,
    },
  }
}

// Deals the bins into some lists and a rest that's in none, any of which may be empty.
fn random_merges(edit rng: random.Rng, shape: Shape) -> List<Merge> {
  var bins = letters(shape.bins), merges = List<Merge>()
  rng.shuffle(edit bins)
  for _ in 0..shape.lists {
    listed = bins.split_off(rng.between(0, bins.size))
    merges.push(if rng.chance(0.5) { :neighbors(listed) } else { :any_of(listed) })
  }

  merges
}

// Early letters are commoner, so that full, sparse and empty cells all come up.
fn skewed_group(edit rng: random.Rng, shape: Shape, size: Int, trait_count: Size) -> List<Text> {
  bins = letters(shape.bins)
  List.filled_by(size, _ => {
    List.filled_by(trait_count, _ => bins[min(rng.below(bins.size), rng.below(bins.size))]).join("")
  })
}

// A random study that has a record that matches, and at least one limit.
pub fn limited_study(seed: Int, shape: Shape = :ordinary) -> Study {
  var study = random_study(seed, shape), rng = random.stream(seed, 1)
  study.pool.extend(study.reference.first_items(rng.between(1, 30)))
  choices = [0.0, 0.02, 0.05, 0.1, 0.2, 0.3, 0.5, 1.0]
  study.limits = study.merges.map(_ => if rng.chance(0.3) { none } else { rng.choice(choices) })
  study.limits[rng.below(study.limits.size)] = rng.choice(choices)
  study
}

// A study with so few records that every sample can be tried. Its limits are in rising order, so a
// draw with none has the same cells at each size.
pub fn small_study(seed: Int) -> Study {
  var rng = random.new(seed)
  bins = [["abcde"], ["abc", "abc"], ["ab", "abcd"], ["ab", "ab", "ab"]][rng.below(4)]
  choices = [0.0, 0.02, 0.05, 0.1, 0.15, 0.2, 0.3, 1.0]
  Study {
    reference: even_group(edit rng, bins, rng.between(2, 20)),
    pool: even_group(edit rng, bins, rng.between(10, 36)),
    merges: bins.map(word => match rng.below(5) {
      0 => []
      1 | 2 => [any_of(word)]
      else => [neighbors(word)]
    }),
    limits: bins
      .map(_ => choices[rng.below(choices.size)])
      .sorted_by(limit => limit)
      .map(limit => some(limit)),
    options: Options { min_pool: rng.between(1, 5), leave_out_unmatched: true },
  }
}

fn even_group(edit rng: random.Rng, bins: [Str], size: Int) -> List<Text> {
  List.filled_by(size, _ => bins.map(word => letters(word)[rng.below(word.size)]).join(""))
}

// A study of two traits, of which the first is the tightest. The pool is too large for every size
// to be tried, and many combinations lack one group or the other, so large samples are hard to
// find.
pub fn patchy_study(seed: Int) -> Study {
  var rng = random.new(seed), reference = List<Text>(), pool = List<Text>()
  bins: List<Text> = ["abcd"[..rng.between(2, 4)], "wxyz"[..rng.between(2, 4)]]
  for first in letters(bins[0]) {
    for second in letters(bins[1]) {
      if reference.is_empty() or rng.chance(0.7) {
        reference.grow_by(rng.between(1, 20), first + second)
      }

      pool.grow_by(rng.below([1, 20, 400, 400][rng.below(4)]), first + second)
    }
  }

  tighter = [0.01, 0.02, 0.05, 0.1][rng.below(4)]
  Study {
    reference,
    pool,
    merges: bins.map(word => [if rng.chance(0.5) { neighbors(word) } else { any_of(word) }]),
    limits: [tighter, tighter + [0.0, 0.03, 0.1][rng.below(3)]],
  }
}
