// Finds the widest cells that the permitted merges allow.

part of cells

// The table with every permitted merge made. No other cells can supply more than these.
pub type Widest {
  // The cells that then have records of both groups, and how many reference records are in them.
  pub readonly cells: List<Tallies>,
  pub readonly matched: Size,
  // The size of the largest sample whose share they can all supply.
  pub readonly capacity: Int,
  // The caller's minimum, and for each tally, what it's lowered to for a cell with that tally.
  pub readonly minimum: Counts,
  lowered: List<Counts>,
}
  claim not @cells.is_empty() and @capacity >= 0
  claim @minimum.pool > 0 and every counts in @lowered { counts.pool > 0 }

// Whether these are the widest cells of this table.
pub spec fn are_widest(crosstab: Crosstab, cells: [Tallies]) -> Bool {
  (every cell in cells { is_block(crosstab, cell) and is_usable(crosstab, cell) })
    and every tally: Size { is_placed_rightly(crosstab, tally, placements(cells, tally)) }
}

// Returns none if no reference record has a counterpart.
pub fn Widest.of(crosstab: Crosstab, minimum: Counts) -> Widest? {
  proved require minimum.pool > 0
  claim if result is some(widest) {
    are_widest(crosstab, widest.cells)
  } else {
    every at, tally in crosstab.tallies {
      if tally.counts.reference > 0 { not crosstab.reaches_pool(at) }
    }
  }

  cells = widest_cells(crosstab)
  if cells.is_empty() { return none }

  // No cell is asked for more than merging could give it, or it would keep bins that don't help.
  available = cells.map(cell => crosstab.counts(cell))
  var lowered = List.filled(crosstab.tallies.size, minimum)
  for at, cell in cells {
    least = Counts {
      reference: min(minimum.reference, available[at].reference),
      pool: min(minimum.pool, available[at].pool),
    }

    for tally in cell { lowered[tally] = least }
  }

  matched: Size = available.sum(counts => counts.reference)
  Widest { cells, matched, capacity: quota.largest_size(available, matched), minimum, lowered }
}

// What a cell with this tally needs for a sample of this size, or of the largest that merges allow.
pub fn Widest.needs(self, tally: Size, size: Size) -> Needs {
  claim result.pool > 0

  Counts { reference, pool } = @lowered[tally]
  Needs { reference, pool, sample_size: min(size, @capacity), matched: @matched }
}

fn widest_cells(crosstab: Crosstab) -> List<Tallies> {
  claim are_widest(crosstab, result)

  groups = group_related(crosstab)
  kept = groups.filter(cell => has_both_groups(crosstab, cell))
  prove kept == groups.filter(cell => is_usable(crosstab, cell))
  prove every cell in groups { is_block(crosstab, cell) } by { relatives_are_block(crosstab, cell) }
  prove every tally: Size { is_placed_rightly(crosstab, tally, placements(kept, tally)) } by {
    usable_are_placed_rightly(crosstab, groups, tally)
  }

  kept
}

// Groups the tallies that may share a cell, in the order of their bins.
fn group_related(crosstab: Crosstab) -> List<Tallies> {
  claim every cell in result { are_all_relatives(crosstab, cell) }
  claim every tally: Size {
    placements(result, tally) == Int(tally < crosstab.tallies.size)
  }

  var in_order = List<Size>.filled_by(crosstab.tallies.size, at => at)
  prove every tally: Size {
    in_order.count_of(tally) == Int(tally < crosstab.tallies.size)
  } by {
    each_once(in_order, tally)
  }

  in_order.sort_by(at => crosstab.tallies[at].bins[..])
  prove every tally: Size {
    in_order.count_of(tally) == Int(tally < crosstab.tallies.size)
  }

  prove every tally: Size { in_order.has(tally) == (tally < crosstab.tallies.size) }

  var groups = Map<List<Size>, Tallies>()
  for done, at in in_order {
    invariant every tally in in_order[..done] { groups.has(crosstab.family_key(tally)) }
    invariant every key, group in groups {
      group.size > 0 and every tally: Size {
        group.has(tally) == (in_order[..done].has(tally) and crosstab.family_key(tally) == key)
      }
    }

    invariant every tally: Size {
      placements(groups.values(), tally) == in_order[..done].count_of(tally)
    }

    groups.get_or_insert(crosstab.families(at), []).push(at)
  }

  prove every key, group in groups { are_all_relatives(crosstab, group) } by {
    same_key_are_relatives(crosstab, group, key)
  }

  groups.values()
}

fn has_both_groups(crosstab: Crosstab, cell: Tallies) -> Bool {
  claim result == is_usable(crosstab, cell)

  counts = crosstab.counts(cell)
  counts.reference > 0 and counts.pool > 0
}
