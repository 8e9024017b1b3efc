// Checks a study's draw against the rules. There's one check for each kind of draw, and then the
// parts that those are made of.

import random
import subsample { Cell, Options, Problem, Sample, Shortage, Unmatched }
import ./helpers { drawn_from, letters }
import ./model {
  Goal, could_pair, covers, excess, family, has_share, is_permitted, is_short, parts,
  reachable_size, tight_cap, tightest, ways_to_take, would_be_short,
}
import ./report_model { check_report }
import ./studies { Study }

// Checks a study with no limits. Returns its sample, if it has one.
pub fn check_unlimited(study: Study) -> Sample? {
  var unmatched = List<Unmatched>()
  for position, record in study.reference {
    if not study.pool.any(other => could_pair(study, record, other)) {
      unmatched.push(Unmatched { position, bins: letters(record) })
    }
  }

  strict = Study { ..study, options: Options { ..study.options, leave_out_unmatched: false } }
  if unmatched.size == study.reference.size {
    expect study.run() fails :nothing_matches(unmatched)
    expect strict.run() fails :nothing_matches(unmatched)
    return none
  }

  sample = study.run()
  expect sample.unmatched == unmatched
  if unmatched.is_empty() {
    expect strict.run().drawn == sample.drawn
  } else {
    expect strict.run() fails :unmatched(unmatched)
  }

  check_places(study.reference, sample.reference_cells, sample.cells)
  check_places(study.pool, sample.pool_cells, sample.cells)

  matched = study.reference.size - unmatched.size
  goal = Goal { size: reachable_size(study, matched), matched }
  expect sample.drawn.size >= goal.size
  for cell in sample.cells { check_merges(study, cell, goal) }
  check_counts(study, sample)
  check_balance(study, sample)
  check_report(study, sample)
  sample
}

// Checks a study with limits. Returns its sample, if one was found within them.
pub fn check_limited(study: Study) -> Sample? {
  sample = study.run() catch problem {
    check_failure(study, problem)
    return none
  }

  drawn = drawn_from(sample, study.pool)
  matched = study.reference.size - sample.unmatched.size
  for at, limit in study.limits {
    expect excess(drawn, study.reference, at) < (limit else 1.0) + 1e-12
  }

  check_places(study.reference, sample.reference_cells, sample.cells)
  check_places(study.pool, sample.pool_cells, sample.cells)
  merge_goal = Goal { size: tight_cap(study)?.uncapped_size else drawn.size, matched }
  for cell in sample.cells {
    check_limited_merges(study, cell, drawn, Goal { size: drawn.size, matched }, merge_goal)
    check_fineness(study, cell, merge_goal)
  }

  check_counts(study, sample)
  check_combinations(study, sample)
  check_balance(study, sample)
  check_report(study, sample)

  // A trait is named exactly if the merges and the cap allowed more, and its limit is a real one.
  greedy = Study { ..study, options: Options { ..study.options, target_size: study.pool.size } }
  expect sample.stopped_by().is_empty() == (drawn.size == reachable_size(greedy, matched))
  expect not sample.stopped_by().is_empty()
    or not sample.bottlenecks().is_empty()
    or sample.capped_at is not none
  for at, balance in sample.balance {
    expect not balance.stopped_sample or (study.limit(at) else 1.0) < 1.0
  }

  sample
}

// Gives a study a cap near the size that it draws with none, and checks all of the rules under it.
// Returns its sample, if it has one.
pub fn check_capped(study: Study, seed: Int) -> Sample? {
  var rng = random.stream(seed, 2)
  uncapped = study.run() catch problem {
    expect study.with_cap(rng.between(1, 30)).run() fails problem
    return none
  }

  cap = rng.between(1, uncapped.drawn.size + 3)
  capped = study.with_cap(cap)
  if cap >= uncapped.drawn.size {
    sample = capped.run()
    expect sample.capped_at is none
    expect sample.drawn == uncapped.drawn and sample.report() == uncapped.report()
    return sample
  }

  sample =
    try (if study.limits.is_empty() { check_unlimited(capped) } else { check_limited(capped) })
  expect sample.capped_at == cap and sample.drawn.size <= cap
  if study.limits.is_empty() { expect sample.drawn.size == cap }
  sample
}

// Each record is placed in the one cell that covers it, if any does.
fn check_places(records: [Text], places: [Size?], cells: [Cell]) {
  for at, record in records {
    expect cells.count(cell => covers(cell.bins, record)) <= 1
    expect places[at] == cells.find_where(cell => covers(cell.bins, record))
  }
}

fn check_counts(study: Study, sample: Sample) {
  size = sample.drawn.size
  matched = study.reference.size - sample.unmatched.size
  expect size > 0 and Set.of(sample.drawn).size == size
  expect size == sample.cells.sum(cell => cell.drawn)
  for cell in sample.cells {
    expect cell.reference == study.reference.count(record => covers(cell.bins, record))
    expect cell.pool == study.pool.count(record => covers(cell.bins, record))
    expect cell.drawn == sample.drawn.count(at => covers(cell.bins, study.pool[at]))
    expect (cell.drawn * matched - size * cell.reference).abs() < matched
    expect size * cell.reference <= cell.pool * matched
  }

  expect sample.bottlenecks()
    == sample.cells.filter(cell => (size + 1) * cell.reference > cell.pool * matched)
}

fn check_balance(study: Study, sample: Sample) {
  drawn = drawn_from(sample, study.pool)
  expect sample.balance.size == study.merges.size
  for at, balance in sample.balance {
    seen = Set.of((study.reference + study.pool).map(record => letters(record)[at]))
    expect balance.bins.map(counts => counts.bin).sorted() == seen.keys().sorted()
    expect (balance.gap_before - excess(study.pool, study.reference, at)).abs() < 1e-12
    expect (balance.gap_after - excess(drawn, study.reference, at)).abs() < 1e-12
  }
}

fn check_merges(study: Study, cell: Cell, goal: Goal) {
  expect cell.reference > 0 and cell.pool > 0 and not is_short(study, cell.bins, goal)
  for at, bins in cell.bins {
    expect is_permitted(bins, study.merges[at])

    // The cell couldn't have been cut in two, or have done without one of its unordered bins.
    for cut in 1..bins.size { expect would_be_short(study, cell, at, bins[..cut], goal) }
    if bins.size > 1
        and study.merges[at].any(merge => merge is :any_of(listed) and listed.has(bins[0])) {
      for bin in bins { expect would_be_short(study, cell, at, [bin], goal) }
    }
  }
}

// The tightest trait merges only for a part that would be short of `merge_goal`. No bins stay
// merged if both parts already have their shares, unless the tightest would then have to be
// divided.
fn check_limited_merges(study: Study, cell: Cell, drawn: [Text], goal: Goal, merge_goal: Goal) {
  expect cell.reference > 0 and cell.pool > 0 and not is_short(study, cell.bins, goal)
  for at, bins in cell.bins {
    expect is_permitted(bins, study.merges[at])
    for taken in ways_to_take(study, at, bins) {
      if at == tightest(study) { expect would_be_short(study, cell, at, taken, merge_goal) }
      if cell.bins[tightest(study)].size == 1 or (at == tightest(study) and bins.size == 2) {
        expect parts(cell, at, taken).any(part => not has_share(study, part, drawn, goal))
          or would_be_short(study, cell, at, taken, goal)
      }
    }
  }
}

// The tightest trait merges only if one of its bins is short even with all of the others merged.
fn check_fineness(study: Study, cell: Cell, goal: Goal) {
  axis = tightest(study)
  if cell.bins[axis].size == 1 { return }

  widest = List.filled_by(study.merges.size, at => family(study, at, cell.bins[at][0]))
  expect widest[axis].any(bin => {
    var slab = copy widest
    slab[axis] = [bin]
    is_short(study, slab, goal)
  })
}

fn check_combinations(study: Study, sample: Sample) {
  (size, matched) = (sample.drawn.size, study.reference.size - sample.unmatched.size)
  var short = List<Shortage>()
  for record in Set.of(study.reference) {
    if not sample.cells.any(cell => covers(cell.bins, record)) { continue }
    share_parts = size * study.reference.count(other => other == record)
    pool = study.pool.count(other => other == record)
    expect sample.drawn.count(at => study.pool[at] == record) >= min(share_parts / matched, pool)
    if pool * matched < share_parts {
      short.push(Shortage { bins: letters(record), share: F64(share_parts) / F64(matched), pool })
    }
  }

  // The balance has each trait's bins in their order.
  short.sort_by(entry => List.filled_by(entry.bins.size, at => {
    sample.balance[at].bins.find_where(counts => counts.bin == entry.bins[at])
      else panic("it has a record")
  }))

  short.sort_by(entry => ((F64(entry.pool) - entry.share) * F64(matched)).round())
  expect sample.shortages == short
}

fn check_failure(study: Study, problem: Problem) {
  :over_limits(traits, blamed) = problem else panic("some record matches, and the limits are valid")
  expect blamed == tight_cap(study)
  expect not traits.is_empty()
  for over in traits {
    expect any at in 0..study.merges.size {
      over.trait_name == "letter {at + 1}" and study.limit(at) == over.limit
    }

    expect over.limit < over.gap <= 1.0
  }
}
