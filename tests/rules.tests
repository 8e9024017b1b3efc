// Checks draws from random studies against the rules, by plain searches of the records themselves.

import random
import subsample { Cell, Merge, Options, Problem, Sample, Shortage, TightCap, Unmatched }
import ./helpers { drawn_from, letters }
import ./studies { Shape, Study, limited_study, random_study }

fn is_permitted(bins: [Text], merges: [Merge]) -> Bool {
  bins.size == 1 or merges.any(merge => match merge {
    :any_of(listed) => bins.all(bin => listed.has(bin))
    :neighbors(listed) => any at in 0..listed.size { listed[at..].first_items(bins.size) == bins }
  })
}

// Whether permitted merges could put these two records in one cell.
fn Study.could_pair(self, a: Str, b: Str) -> Bool {
  every at in 0..@merges.size {
    a[at] == b[at] or @merges[at].any(merge => match merge {
      :any_of(listed) | :neighbors(listed) =>
        listed.has(a[at..at + 1]) and listed.has(b[at..at + 1])
    })
  }
}

fn covers(bins: [List<Text>], record: Str) -> Bool {
  every at in 0..bins.size { bins[at].has(record[at..at + 1]) }
}

fn Study.in_reach(self, records: [Text], member: Str) -> Int {
  records.count(record => @could_pair(record, member))
}

// The least of the target size, the cap, and what the pool could supply with every permitted merge.
fn Study.reachable_size(self, matched: Int) -> Int {
  var size: Int = @options.target_size
  if @options.cap is some(cap) and cap < size { size = cap }
  for member in @reference {
    supply = @in_reach(@pool, member)
    if supply > 0 {
      size = min(size, supply * matched / @in_reach(@reference, member))
    }
  }

  size
}

data Goal { size: Int, matched: Int }

// Whether a block of the table is short of records that merges could have given it.
fn Study.is_short(self, bins: [List<Text>], goal: Goal) -> Bool {
  member = @reference.first_where(record => covers(bins, record)) else return false
  reference = @reference.count(record => covers(bins, record))
  pool = @pool.count(record => covers(bins, record))
  reference < min(@options.min_reference, @in_reach(@reference, member))
    or pool < min(@options.min_pool, @in_reach(@pool, member))
    or pool * goal.matched / reference < goal.size
}

fn Study.check_merges(self, cell: Cell, goal: Goal) {
  expect cell.reference > 0 and cell.pool > 0 and not @is_short(cell.bins, goal)
  for at, bins in cell.bins {
    expect is_permitted(bins, @merges[at])

    // The cell couldn't have been cut in two, or have done without one of its unordered bins.
    for cut in 1..bins.size { expect @would_be_short(cell, at, bins[..cut], goal) }
    if bins.size > 1
        and @merges[at].any(merge => merge is :any_of(listed) and listed.has(bins[0])) {
      for bin in bins { expect @would_be_short(cell, at, [bin], goal) }
    }
  }
}

// Takes these bins of one trait out of a cell, and returns the bins of both parts.
fn parts(cell: Cell, at: Size, taken: [Text]) -> [List<List<Text>>; 2] {
  var part = copy cell.bins, rest = copy cell.bins
  part[at] = copy taken
  rest[at].retain(bin => not taken.has(bin))
  [part, rest]
}

fn Study.would_be_short(self, cell: Cell, at: Size, taken: [Text], goal: Goal) -> Bool {
  parts(cell, at, taken).any(bins => @is_short(bins, goal))
}

fn Study.check_counts(self, sample: Sample) {
  size = sample.drawn.size
  matched = @reference.size - sample.unmatched.size
  expect size > 0 and Set.of(sample.drawn).size == size
  expect size == sample.cells.sum(cell => cell.drawn)
  for cell in sample.cells {
    expect cell.reference == @reference.count(record => covers(cell.bins, record))
    expect cell.pool == @pool.count(record => covers(cell.bins, record))
    expect cell.drawn == sample.drawn.count(at => covers(cell.bins, @pool[at]))
    expect (cell.drawn * matched - size * cell.reference).abs() < matched
    expect size * cell.reference <= cell.pool * matched
  }

  expect sample.bottlenecks()
    == sample.cells.filter(cell => (size + 1) * cell.reference > cell.pool * matched)
}

fn Study.check_balance(self, sample: Sample) {
  drawn = drawn_from(sample, @pool)
  expect sample.balance.size == @merges.size
  for at, balance in sample.balance {
    seen = Set.of((@reference + @pool).map(record => letters(record)[at]))
    expect balance.bins.map(counts => counts.bin).sorted() == seen.keys().sorted()
    expect (balance.gap_before - excess(@pool, @reference, at)).abs() < 1e-12
    expect (balance.gap_after - excess(drawn, @reference, at)).abs() < 1e-12
  }
}

// The share of the records that are surplus in their bin of one trait.
fn excess(records: [Text], reference: [Text], at: Size) -> F64 {
  var total = 0.0
  for bin in Shape.many_bins.bins.bytes {
    total += max(0.0, share(records, at, bin) - share(reference, at, bin))
  }

  total
}

fn share(records: [Text], at: Size, bin: u8) -> F64 {
  F64(records.count(record => record[at] == bin)) / F64(records.size)
}

// The report has a row for every cell, bin and unmatched record. report.tests checks its layout.
fn Study.check_report(self, sample: Sample) {
  printed = sample.report().lines().map(line => line.words().list().join(" "))
  names = List.filled_by(@merges.size, at => "letter {at + 1}")
  (size, matched) = (sample.drawn.size, @reference.size - sample.unmatched.size)
  var rows: List<Text> = [
    "Drew {size} of {@pool.size} pool records, to match {matched} of {@reference.size} reference records.",
  ]

  if sample.capped_at is some(cap) { rows.push("The cap of {cap} held the sample back.") }
  rows.append(["", "Cells, by the largest sample that each could supply:"])
  rows.push("{names.join(" ")} reference pool drawn capacity")
  for cell in sample.cells.sorted_by(cell => cell.capacity) {
    bins = cell.bins.map(merged => merged.join(" + ")).join(" ")
    mark = if sample.bottlenecks().has(cell) { " bottleneck" } else { "" }
    rows.push("{bins} {cell.reference} {cell.pool} {cell.drawn} {cell.capacity}{mark}")
  }

  if not @limits.is_empty() { rows.append(@limit_rows(sample, names)) }

  groups = [@reference, @pool, drawn_from(sample, @pool)]
  for at, balance in sample.balance {
    rows.append(["", "{names[at]} reference pool sample"])
    for counts in balance.bins {
      shares = groups.map(records => percent(share(records, at, counts.bin[0])))
      rows.push("{counts.bin} {shares.join(" ")}")
    }

    rows.push("(gap) {percent(balance.gap_before)} {percent(balance.gap_after)}")
  }

  if not sample.unmatched.is_empty() {
    rows.append(["", "Reference records left out, with no counterpart in the pool:"])
    rows.push("{names.join(" ")} positions")
    for bins, records in sample.unmatched.group_by(record => record.bins) {
      rows.push("{bins.join(" ")} {records.map(record => "{record.position}").join(", ")}")
    }
  }

  expect printed == rows
}

fn Study.limit_rows(self, sample: Sample, names: [Text]) -> List<Text> {
  var rows: List<Text> = ["", "Limits on the gaps:", "trait limit gap"]
  for at, name in names {
    limit = @limit(at).map(fraction => percent(fraction)) else "none"
    mark = if sample.stopped_by().has(name) { " kept the sample from being larger" } else { "" }
    rows.push("{name} {limit} {percent(sample.balance[at].gap_after)}{mark}")
  }

  if not sample.shortages.is_empty() {
    rows.append(["", "Combinations to recruit, whose pool is short of their share:"])
    rows.push("{names.join(" ")} share pool")
    for short in sample.shortages {
      rows.push("{short.bins.join(" ")} {short.share.to_fixed(2)} {short.pool}")
    }
  }

  rows
}

fn percent(fraction: F64) -> Text { "{(fraction * 100.0).to_fixed(1)}%" }

// Each record is placed in the one cell that covers it, if any does.
fn check_places(records: [Text], places: [Size?], cells: [Cell]) {
  for at, record in records {
    expect cells.count(cell => covers(cell.bins, record)) <= 1
    expect places[at] == cells.find_where(cell => covers(cell.bins, record))
  }
}

// Returns the study's sample, if it has one.
fn Study.check(self) -> Sample? {
  var unmatched = List<Unmatched>()
  for position, record in @reference {
    if not @pool.any(other => @could_pair(record, other)) {
      unmatched.push(Unmatched { position, bins: letters(record) })
    }
  }

  strict = Study { ..self, options: Options { ..@options, leave_out_unmatched: false } }
  if unmatched.size == @reference.size {
    expect @run() fails :nothing_matches(unmatched)
    expect strict.run() fails :nothing_matches(unmatched)
    return none
  }

  sample = @run()
  expect sample.unmatched == unmatched
  if unmatched.is_empty() {
    expect strict.run().drawn == sample.drawn
  } else {
    expect strict.run() fails :unmatched(unmatched)
  }

  check_places(@reference, sample.reference_cells, sample.cells)
  check_places(@pool, sample.pool_cells, sample.cells)

  matched = @reference.size - unmatched.size
  goal = Goal { size: @reachable_size(matched), matched }
  expect sample.drawn.size >= goal.size
  for cell in sample.cells { @check_merges(cell, goal) }
  @check_counts(sample)
  @check_balance(sample)
  @check_report(sample)
  sample
}

test "any study keeps the rules" (seed: Int, shape: Shape) { _ = random_study(seed, shape).check() }

test "studies with many traits or many bins keep the rules" {
  shape = each(Shape.many_traits, Shape.many_bins)
  samples =
    List.filled_by(150, seed => random_study(seed, shape)).filter_map(study => study.check())
  expect samples.count(sample => sample.cells.size > 3) > 30
}

test "studies with every kind of outcome keep the rules" {
  samples = List.filled_by(300, seed => random_study(seed)).filter_map(study => study.check())
  expect 200 < samples.size < 300
  expect samples.count(sample => not sample.unmatched.is_empty()) > 30
  expect samples.count(sample => {
    sample.cells.any(cell => cell.bins.count(bins => bins.size > 1) > 1)
  }) > 30
}

test "the cells don't depend on the order of the records" (seed: Int, shape: Shape) {
  var study = random_study(seed, shape), rng = random.new(seed)
  study.pool.push(study.reference[0])  // So that there's always a sample.
  cells = study.run().cells
  rng.shuffle(edit study.reference)
  rng.shuffle(edit study.pool)
  expect study.run().cells == cells
}

fn Study.check_combinations(self, sample: Sample) {
  (size, matched) = (sample.drawn.size, @reference.size - sample.unmatched.size)
  var short = List<Shortage>()
  for record in Set.of(@reference) {
    if not sample.cells.any(cell => covers(cell.bins, record)) { continue }
    parts = size * @reference.count(other => other == record)
    pool = @pool.count(other => other == record)
    expect sample.drawn.count(at => @pool[at] == record) >= min(parts / matched, pool)
    if pool * matched < parts {
      short.push(Shortage { bins: letters(record), share: F64(parts) / F64(matched), pool })
    }
  }

  // The balance has each trait's bins in their order.
  short.sort_by(entry => List.filled_by(entry.bins.size, at => {
    sample.balance[at].bins.find_where(counts => counts.bin == entry.bins[at])
      else panic("it has a record")
  }))

  short.sort_by(entry => ((F64(entry.pool) - entry.share) * F64(matched)).round())
  expect sample.shortages == short
}

// The bins of one trait that may merge with this one.
fn Study.family(self, at: Size, bin: Text) -> List<Text> {
  for merge in @merges[at] {
    if merge is :any_of(listed) | :neighbors(listed) and listed.has(bin) { return listed }
  }

  [bin]
}

fn Study.tightest(self) -> Size {
  List<Size>.filled_by(@merges.size, at => at).min_by(at => @limit(at) else 1.0)
    else panic("a study has a trait")
}

// What could be taken out of these merged bins: a first run of neighbors, or one bin in no order,
// or any of those if there are few.
fn Study.ways_to_take(self, at: Size, bins: [Text]) -> List<List<Text>> {
  if bins.size == 1
      or @merges[at].any(merge => merge is :neighbors(listed) and listed.has(bins[0])) {
    return List.filled_by(bins.size - 1, last => copy bins[..last + 1])
  }

  if bins.size > 12 { return bins.map(bin => [bin]) }
  List.filled_by((1 << (bins.size - 1)) - 1, before => {
    bins.filter(bin => (((before + 1) >> bins.count(other => other < bin)) & 1) == 1)
  })
}

// The tightest trait merges only for a part that would be short of `merge_goal`. No bins stay
// merged if both parts already have their shares, unless the tightest would then have to be
// divided.
fn Study.check_limited_merges(self, cell: Cell, drawn: [Text], goal: Goal, merge_goal: Goal) {
  expect cell.reference > 0 and cell.pool > 0 and not @is_short(cell.bins, goal)
  for at, bins in cell.bins {
    expect is_permitted(bins, @merges[at])
    for taken in @ways_to_take(at, bins) {
      if at == @tightest() { expect @would_be_short(cell, at, taken, merge_goal) }
      if cell.bins[@tightest()].size == 1 or (at == @tightest() and bins.size == 2) {
        expect parts(cell, at, taken).any(part => not @has_share(part, drawn, goal))
          or @would_be_short(cell, at, taken, goal)
      }
    }
  }
}

fn Study.has_share(self, bins: [List<Text>], drawn: [Text], goal: Goal) -> Bool {
  parts_drawn = drawn.count(record => covers(bins, record)) * goal.matched
  (parts_drawn - goal.size * @reference.count(record => covers(bins, record))).abs() < goal.matched
}

// The tightest trait merges only if one of its bins is short even with all of the others merged.
fn Study.check_fineness(self, cell: Cell, goal: Goal) {
  tightest = @tightest()
  if cell.bins[tightest].size == 1 { return }

  widest = List.filled_by(@merges.size, at => @family(at, cell.bins[at][0]))
  expect widest[tightest].any(bin => {
    var slab = copy widest
    slab[tightest] = [bin]
    @is_short(slab, goal)
  })
}

// The cap, if the study draws more without it.
fn Study.tight_cap(self) -> TightCap? {
  cap = try @options.cap
  uncapped_size = @with_cap(none).size()
  if uncapped_size > cap { TightCap { cap, uncapped_size } } else { none }
}

fn Study.check_failure(self, problem: Problem) {
  :over_limits(traits, blamed) = problem else panic("some record matches, and the limits are valid")
  expect blamed == @tight_cap()
  expect not traits.is_empty()
  for over in traits {
    expect any at in 0..@merges.size {
      over.trait_name == "letter {at + 1}" and @limit(at) == over.limit
    }

    expect over.limit < over.gap <= 1.0
  }
}

// Returns the study's sample, if one was found within its limits.
fn Study.check_limited(self) -> Sample? {
  sample = @run() catch problem {
    @check_failure(problem)
    return none
  }

  drawn = drawn_from(sample, @pool)
  matched = @reference.size - sample.unmatched.size
  for at, limit in @limits {
    expect excess(drawn, @reference, at) < (limit else 1.0) + 1e-12
  }

  check_places(@reference, sample.reference_cells, sample.cells)
  check_places(@pool, sample.pool_cells, sample.cells)
  merge_goal = Goal { size: @tight_cap()?.uncapped_size else drawn.size, matched }
  for cell in sample.cells {
    @check_limited_merges(cell, drawn, Goal { size: drawn.size, matched }, merge_goal)
    @check_fineness(cell, merge_goal)
  }

  @check_counts(sample)
  @check_combinations(sample)
  @check_balance(sample)
  @check_report(sample)

  // A trait is named exactly if the merges and the cap allowed more, and its limit is a real one.
  greedy = Study { ..self, options: Options { ..@options, target_size: @pool.size } }
  expect sample.stopped_by().is_empty() == (drawn.size == greedy.reachable_size(matched))
  expect not sample.stopped_by().is_empty()
    or not sample.bottlenecks().is_empty()
    or sample.capped_at is not none
  for at, balance in sample.balance {
    expect not balance.stopped_sample or (@limit(at) else 1.0) < 1.0
  }

  sample
}

test "any study with limits keeps the rules" (seed: Int, shape: Shape) {
  _ = limited_study(seed, shape).check_limited()
}

test "studies with limits and every kind of outcome keep the rules" {
  samples =
    List.filled_by(300, seed => limited_study(seed)).filter_map(study => study.check_limited())
  expect 100 < samples.size < 270
  expect samples.count(sample => sample.stopped_by().is_empty()) > 30
  expect samples.count(sample => sample.bottlenecks().is_empty()) > 30
  expect samples.count(sample => sample.shortages.size > 1) > 30
  expect samples.count(sample => not sample.unmatched.is_empty()) > 10
}

// All that a draw says, apart from which of a combination's records it took.
fn Study.outcome(self, seed: Int) -> (List<Text>, List<Cell>, List<Shortage>, List<Text>) {
  sample = @run(seed) catch problem { return (["{problem}"], [], [], []) }
  (drawn_from(sample, @pool).sorted(), sample.cells, sample.shortages, sample.stopped_by())
}

test "with limits, neither the seed nor the order of the records changes any count" (
  seed: Int,
  shape: Shape,
  is_capped: Bool,
) {
  var study = limited_study(seed, shape), rng = random.new(seed)
  if is_capped { study.options.cap = rng.between(1, 30) }
  outcome = study.outcome(7)
  rng.shuffle(edit study.reference)
  rng.shuffle(edit study.pool)
  expect study.outcome(seed) == outcome
}

// Gives a study a cap near the size that it draws with none, and checks all of the rules under it.
// Returns its sample, if it has one.
fn Study.check_capped(self, seed: Int) -> Sample? {
  var study = copy self, rng = random.stream(seed, 2)
  uncapped = @run() catch problem {
    study.options.cap = rng.between(1, 30)
    expect study.run() fails problem
    return none
  }

  cap = rng.between(1, uncapped.drawn.size + 3)
  study.options.cap = cap
  if cap >= uncapped.drawn.size {
    sample = study.run()
    expect sample.capped_at is none
    expect sample.drawn == uncapped.drawn and sample.report() == uncapped.report()
    return sample
  }

  sample = try (if @limits.is_empty() { study.check() } else { study.check_limited() })
  expect sample.capped_at == cap and sample.drawn.size <= cap
  if @limits.is_empty() { expect sample.drawn.size == cap }
  sample
}

test "any study with a cap keeps the rules" (seed: Int, shape: Shape, has_limits: Bool) {
  study = if has_limits { limited_study(seed, shape) } else { random_study(seed, shape) }
  _ = study.check_capped(seed)
}

test "studies with a cap and every kind of outcome keep the rules" {
  plain = List.filled_by(200, seed => random_study(seed).check_capped(seed)).filter_map(it => it)
  expect plain.count(sample => sample.capped_at is none) > 20
  expect plain.count(sample => sample.capped_at is not none and sample.bottlenecks().is_empty())
    > 20
  expect plain.any(sample => sample.capped_at is not none and not sample.bottlenecks().is_empty())

  limited = List.filled_by(300, seed => limited_study(seed).check_capped(seed)).filter_map(it => it)
  expect limited.count(sample => sample.capped_at is none) > 20
  expect limited.count(sample => sample.capped_at == sample.drawn.size) > 20
  expect limited.any(sample => sample.capped_at is some(cap) and sample.drawn.size < cap)
}

// Each combination's count, the number of cells and the traits that are named, or else the failure.
fn Study.counts(self) -> (List<Text>, Size, List<Text>) {
  (drawn, cells, _, named) = @outcome(7)
  (drawn, cells.size, named)
}

test "with limits, the order of an any-of list changes no count" {
  seed = each(0..150)
  var study = limited_study(seed, each(Shape.ordinary, Shape.many_bins)), rng = random.new(seed)
  if rng.chance(0.5) { study.options.cap = rng.between(1, 30) }
  counts = study.counts()
  for edit merges in study.merges {
    for edit merge in merges {
      if edit merge is :any_of(listed) { rng.shuffle(edit listed) }
    }
  }

  expect study.counts() == counts
}
