// Works out what the rules are about, by plain searches of a study's own records and lists. It
// shares no helper with the package, so one slip can't change both.

import subsample { Cell, Merge, TightCap }
import ./studies { Shape, Study }

pub fn is_permitted(bins: [Text], merges: [Merge]) -> Bool {
  bins.size == 1 or merges.any(merge => match merge {
    :any_of(listed) => bins.all(bin => listed.has(bin))
    :neighbors(listed) => any at in 0..listed.size { listed[at..].first_items(bins.size) == bins }
  })
}

// Whether permitted merges could put these two records in one cell.
pub fn could_pair(study: Study, a: Str, b: Str) -> Bool {
  every at in 0..study.merges.size {
    a[at] == b[at] or study.merges[at].any(merge => match merge {
      :any_of(listed) | :neighbors(listed) =>
        listed.has(a[at..at + 1]) and listed.has(b[at..at + 1])
    })
  }
}

pub fn covers(bins: [List<Text>], record: Str) -> Bool {
  every at in 0..bins.size { bins[at].has(record[at..at + 1]) }
}

// The bins of one trait that may merge with this one.
pub fn family(study: Study, at: Size, bin: Text) -> List<Text> {
  for merge in study.merges[at] {
    if merge is :any_of(listed) | :neighbors(listed) and listed.has(bin) { return listed }
  }

  [bin]
}

pub fn tightest(study: Study) -> Size {
  List<Size>.filled_by(study.merges.size, at => at).min_by(at => study.limit(at) else 1.0)
    else panic("a study has a trait")
}

fn in_reach(study: Study, records: [Text], member: Str) -> Int {
  records.count(record => could_pair(study, record, member))
}

// The least of the target size, the cap, and what the pool could supply with every permitted merge.
pub fn reachable_size(study: Study, matched: Int) -> Int {
  var size: Int = study.options.target_size
  if study.options.cap is some(cap) and cap < size { size = cap }
  for member in study.reference {
    supply = in_reach(study, study.pool, member)
    if supply > 0 {
      size = min(size, supply * matched / in_reach(study, study.reference, member))
    }
  }

  size
}

// The cap, if the study draws more without it.
pub fn tight_cap(study: Study) -> TightCap? {
  cap = try study.options.cap
  uncapped_size = study.with_cap(none).size()
  if uncapped_size > cap { TightCap { cap, uncapped_size } } else { none }
}

// A size for cells to supply, and how many reference records their shares are taken among.
pub data Goal { size: Int, matched: Int }

// Whether a block of the table is short of records that merges could have given it.
pub fn is_short(study: Study, bins: [List<Text>], goal: Goal) -> Bool {
  member = study.reference.first_where(record => covers(bins, record)) else return false
  reference = study.reference.count(record => covers(bins, record))
  pool = study.pool.count(record => covers(bins, record))
  reference < min(study.options.min_reference, in_reach(study, study.reference, member))
    or pool < min(study.options.min_pool, in_reach(study, study.pool, member))
    or pool * goal.matched / reference < goal.size
}

pub fn has_share(study: Study, bins: [List<Text>], drawn: [Text], goal: Goal) -> Bool {
  parts_drawn = drawn.count(record => covers(bins, record)) * goal.matched
  (parts_drawn - goal.size * study.reference.count(record => covers(bins, record))).abs()
    < goal.matched
}

// What could be taken out of these merged bins: a first run of neighbors, or one bin in no order,
// or any of those if there are few.
pub fn ways_to_take(study: Study, at: Size, bins: [Text]) -> List<List<Text>> {
  if bins.size == 1
      or study.merges[at].any(merge => merge is :neighbors(listed) and listed.has(bins[0])) {
    return List.filled_by(bins.size - 1, last => copy bins[..last + 1])
  }

  if bins.size > 12 { return bins.map(bin => [bin]) }
  List.filled_by((1 << (bins.size - 1)) - 1, before => {
    bins.filter(bin => (((before + 1) >> bins.count(other => other < bin)) & 1) == 1)
  })
}

// Takes these bins of one trait out of a cell, and returns the bins of both parts.
pub fn parts(cell: Cell, at: Size, taken: [Text]) -> [List<List<Text>>; 2] {
  var part = copy cell.bins, rest = copy cell.bins
  part[at] = copy taken
  rest[at].retain(bin => not taken.has(bin))
  [part, rest]
}

pub fn would_be_short(study: Study, cell: Cell, at: Size, taken: [Text], goal: Goal) -> Bool {
  parts(cell, at, taken).any(bins => is_short(study, bins, goal))
}

// The share of the records that are surplus in their bin of one trait.
pub fn excess(records: [Text], reference: [Text], at: Size) -> F64 {
  var total = 0.0
  for bin in Shape.many_bins.bins.bytes {
    total += max(0.0, share(records, at, bin) - share(reference, at, bin))
  }

  total
}

pub fn share(records: [Text], at: Size, bin: u8) -> F64 {
  F64(records.count(record => record[at] == bin)) / F64(records.size)
}
