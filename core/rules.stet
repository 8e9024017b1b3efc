// The package's rules in the caller's own terms: records, traits, and the names of bins. Claims use
// these, and the code never does, so one slip can't change both.

import ./axis { Merge }
import ./crosstab { Trait }
import ./sample { Cell, Unmatched }

// A record's bin for each trait, exactly as the caller's functions name it.
pub spec fn bins_of<Record>(record: Record, traits: [Trait<Record>]) -> [Text] {
  traits.map(trait => trait.bin_of(record))
}

pub spec fn listed_in(merge: Merge) -> [Text] {
  match merge {
    :neighbors(listed) | :any_of(listed) => listed
  }
}

pub spec fn times_listed(bin: Text, merges: [Merge]) -> Int {
  merges.sum(merge => listed_in(merge).count_of(bin))
}

// Whether one cell may hold just these bins of a trait.
pub spec fn is_permitted(bins: [Text], merges: [Merge]) -> Bool {
  bins.size == 1 or any merge in merges { permits(merge, bins) }
}

pub spec fn permits(merge: Merge, bins: [Text]) -> Bool {
  match merge {
    :any_of(listed) => every bin in bins { listed.has(bin) }
    :neighbors(listed) => any start in 0..=listed.size - bins.size {
      listed[start..start + bins.size] == bins
    }
  }
}

// Whether some permitted cell could hold both of these bins.
pub spec fn may_merge(a: Text, b: Text, merges: [Merge]) -> Bool {
  a == b or any merge in merges { listed_in(merge).has(a) and listed_in(merge).has(b) }
}

// Whether a cell with these bins for each trait holds a record with these names.
pub spec fn covers(bins: [List<Text>], names: [Text]) -> Bool {
  bins.size == names.size and every at, name in names { bins[at].has(name) }
}

// Whether each record is placed in every cell that covers it, and in no other. A record has one
// place, so no two cells cover it.
pub spec fn are_placed<Record>(
  records: [Record],
  places: [Size?],
  cells: [Cell],
  traits: [Trait<Record>],
) -> Bool {
  places.size == records.size
    and (every place in places {
      if place is some(at) { at < cells.size }
    })
    and every position, record in records {
      every at, cell in cells {
        (places[position] == at) == covers(cell.bins, bins_of(record, traits))
      }
    }
}

// Whether permitted merges could put two records with these names in one cell.
pub spec fn may_pair<Record>(a: [Text], b: [Text], traits: [Trait<Record>]) -> Bool {
  a.size == traits.size
    and b.size == traits.size
    and every at, trait in traits { may_merge(a[at], b[at], trait.merges) }
}

pub spec fn has_counterpart<Record>(
  record: Record,
  pool: [Record],
  traits: [Trait<Record>],
) -> Bool {
  any other in pool {
    may_pair(bins_of(record, traits), bins_of(other, traits), traits)
  }
}

// Whether a list has the reference records with no counterpart and no others: each of them once, in
// order, and with its own bins.
pub spec fn lists_unmatched<Record>(
  listed: [Unmatched],
  reference: [Record],
  pool: [Record],
  traits: [Trait<Record>],
) -> Bool {
  (every position, record in reference {
    listed.any(entry => entry.position == position) != has_counterpart(record, pool, traits)
  })
    and (every entry in listed {
      entry.position < reference.size and entry.bins == bins_of(reference[entry.position], traits)
    })
    and every at in 1..listed.size { listed[at - 1].position < listed[at].position }
}

pub spec fn has_limits<Record>(traits: [Trait<Record>]) -> Bool {
  any trait in traits { trait.gap_limit is not none }
}

pub spec fn has_valid_limit<Record>(trait: Trait<Record>) -> Bool {
  if trait.gap_limit is some(limit) { 0.0 <= limit <= 1.0 }
}

pub spec fn count_named<Record>(names: [Text], records: [Record], traits: [Trait<Record>]) -> Int {
  records.count(record => bins_of(record, traits) == names)
}

pub spec fn count_drawn<Record>(
  names: [Text],
  drawn: [Size],
  pool: [Record],
  traits: [Trait<Record>],
) -> Int {
  drawn.count(position => position < pool.size and bins_of(pool[position], traits) == names)
}

// Whether the combination with these names gave its own share of the sample, rounded down, or all
// of its pool records. Shares are taken among `matched` reference records.
pub spec fn gives_share<Record>(
  names: [Text],
  drawn: [Size],
  matched: Int,
  reference: [Record],
  pool: [Record],
  traits: [Trait<Record>],
) -> Bool {
  given = count_drawn(names, drawn, pool, traits)
  given == count_named(names, pool, traits)
    or (given + 1) * matched > drawn.size * count_named(names, reference, traits)
}
