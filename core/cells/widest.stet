// Finds the widest cells that the permitted merges allow.

part of cells

// Makes every permitted merge, and returns the cells that then have records of both groups.
pub fn widest_cells(crosstab: Crosstab) -> List<Tallies> {
  claim every cell in result { is_block(crosstab, cell) and is_usable(crosstab, cell) }
  claim every tally: Size {
    is_placed_rightly(crosstab, tally, placements(result, tally))
  }

  groups = group_related(crosstab)
  kept = groups.filter(cell => has_both_groups(crosstab, cell))
  prove kept == groups.filter(cell => is_usable(crosstab, cell))
  prove every cell in groups { is_block(crosstab, cell) } by { relatives_are_block(crosstab, cell) }
  prove every tally: Size { is_placed_rightly(crosstab, tally, placements(kept, tally)) } by {
    usable_are_placed_rightly(crosstab, groups, tally)
  }

  kept
}

// Groups the tallies that may share a cell, in the order of their bins.
fn group_related(crosstab: Crosstab) -> List<Tallies> {
  claim every cell in result { are_all_relatives(crosstab, cell) }
  claim every tally: Size {
    placements(result, tally) == Int(tally < crosstab.tallies.size)
  }

  var in_order = List<Size>.filled_by(crosstab.tallies.size, at => at)
  prove every tally: Size {
    in_order.count_of(tally) == Int(tally < crosstab.tallies.size)
  } by {
    each_once(in_order, tally)
  }

  in_order.sort_by(at => crosstab.tallies[at].bins[..])
  prove every tally: Size {
    in_order.count_of(tally) == Int(tally < crosstab.tallies.size)
  }

  prove every tally: Size { in_order.has(tally) == (tally < crosstab.tallies.size) }

  var groups = Map<List<Size>, Tallies>()
  for done, at in in_order {
    invariant every tally in in_order[..done] { groups.has(crosstab.family_key(tally)) }
    invariant every key, group in groups {
      group.size > 0 and every tally: Size {
        group.has(tally) == (in_order[..done].has(tally) and crosstab.family_key(tally) == key)
      }
    }

    invariant every tally: Size {
      placements(groups.values(), tally) == in_order[..done].count_of(tally)
    }

    groups.get_or_insert(crosstab.families(at), []).push(at)
  }

  prove every key, group in groups { are_all_relatives(crosstab, group) } by {
    same_key_are_relatives(crosstab, group, key)
  }

  groups.values()
}

fn has_both_groups(crosstab: Crosstab, cell: Tallies) -> Bool {
  claim result == is_usable(crosstab, cell)

  counts = crosstab.counts(cell)
  counts.reference > 0 and counts.pool > 0
}
