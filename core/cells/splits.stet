// Takes a cell apart along one trait.

part of cells

// Makes a part for each of these bins, and one for the rest.
fn split_off(crosstab: Crosstab, cell: Tallies, axis: Size, peeled: Set<Size>) -> List<Tallies> {
  proved require is_block(crosstab, cell), axis < crosstab.axes.size

  // Taking a bin out of a run of neighbors would break the run.
  proved require every at in cell { not is_ordered(crosstab, at, axis) }
  claim divides_into(crosstab, cell, result)
  claim every part in result { is_peeled_part(crosstab, cell, axis, peeled, part) }

  groups = cell.group_by(at => {
    bin = crosstab.bin(at, axis)
    if peeled.has(bin) { some(bin) } else { none }
  })

  prove every at in cell {
    at < crosstab.tallies.size and groups.has(peeled_key(crosstab, at, axis, peeled))
  }

  prove every key, group in groups {
    identical(group, cell.filter(at => peeled_key(crosstab, at, axis, peeled) == key))
  }

  prove every key, group in groups {
    is_block(crosstab, group) and is_peeled_part(crosstab, cell, axis, peeled, group)
  } by {
    prove every tally: Size {
      group.has(tally) == (cell.has(tally) and peeled_key(crosstab, tally, axis, peeled) == key)
    }

    part_is_block(crosstab, cell, group, axis)
  }

  prove every tally: Size { placements(groups.values(), tally) == cell.count_of(tally) } by {
    sum_by_groups(
      cell,
      at => peeled_key(crosstab, at, axis, peeled),
      groups,
      at => Int(at == tally),
    )
  }

  groups.values()
}

// Makes one part of these bins, and another of the rest.
fn split_apart(crosstab: Crosstab, cell: Tallies, axis: Size, bins: Set<Size>) -> List<Tallies> {
  proved require is_block(crosstab, cell), axis < crosstab.axes.size
  proved require every at in cell { not is_ordered(crosstab, at, axis) }
  claim divides_into(crosstab, cell, result)

  groups = cell.group_by(at => bins.has(crosstab.bin(at, axis)))
  prove every at in cell {
    at < crosstab.tallies.size and groups.has(bins.has(crosstab.number(at, axis)))
  }

  prove every key, group in groups {
    identical(group, cell.filter(at => bins.has(crosstab.number(at, axis)) == key))
  }

  prove every key, group in groups { is_block(crosstab, group) } by {
    prove every tally: Size {
      group.has(tally) == (cell.has(tally) and bins.has(crosstab.number(tally, axis)) == key)
    }

    part_is_block(crosstab, cell, group, axis)
  }

  prove every tally: Size { placements(groups.values(), tally) == cell.count_of(tally) } by {
    sum_by_groups(cell, at => bins.has(crosstab.number(at, axis)), groups, at => Int(at == tally))
  }

  groups.values()
}

// Makes one part of the bins before this one, and another of the rest.
fn split_at(crosstab: Crosstab, cell: Tallies, axis: Size, first_bin: Size) -> List<Tallies> {
  proved require is_block(crosstab, cell), axis < crosstab.axes.size
  claim divides_into(crosstab, cell, result)
  claim every part in result { is_half(crosstab, cell, axis, first_bin, part) }

  groups = cell.group_by(at => crosstab.bin(at, axis) < first_bin)

  // These two steps keep the proof of the sum quick.
  prove every at in cell {
    at < crosstab.tallies.size and groups.has(crosstab.number(at, axis) < first_bin)
  }

  prove every key, group in groups {
    identical(group, cell.filter(at => (crosstab.number(at, axis) < first_bin) == key))
  }

  prove every key, group in groups {
    is_block(crosstab, group) and is_half(crosstab, cell, axis, first_bin, group)
  } by {
    prove every tally: Size {
      group.has(tally) == (cell.has(tally) and (crosstab.number(tally, axis) < first_bin) == key)
    }

    part_is_block(crosstab, cell, group, axis)
  }

  prove every tally: Size { placements(groups.values(), tally) == cell.count_of(tally) } by {
    sum_by_groups(cell, at => crosstab.number(at, axis) < first_bin, groups, at => Int(at == tally))
  }

  groups.values()
}

// Counts a cell's records by their bin of one trait, in the order of the bins.
fn slabs_of(crosstab: Crosstab, cell: Tallies, axis: Size) -> List<Slab> {
  proved require is_block(crosstab, cell), axis < crosstab.axes.size
  claim are_slabs(crosstab, cell, axis, result)

  by_bin = cell.group_by(at => crosstab.bin(at, axis))
  prove every tally in cell { by_bin.has(crosstab.number(tally, axis)) }
  prove every bin, tallies in by_bin {
    every tally: Size {
      tallies.has(tally) == (cell.has(tally) and crosstab.number(tally, axis) == bin)
    }
  }

  var slabs = List<Slab>()
  for bin, tallies in by_bin {
    invariant every slab in slabs {
      is_slab(crosstab, cell, axis, slab) and not _rest.has(slab.bin)
    }

    invariant slabs.all_distinct(slab => slab.bin)
    invariant every tally in cell {
      _rest.has(crosstab.number(tally, axis))
        or any slab in slabs { slab.bin == crosstab.number(tally, axis) }
    }

    counts = crosstab.counts(tallies)
    prove (counts.reference > 0) == has_reference(crosstab, tallies)
      and (counts.pool > 0) == has_pool(crosstab, tallies)
    prove is_slab(crosstab, cell, axis, Slab { bin, counts })
    slabs.push(Slab { bin, counts })
  }

  prove every slab in slabs { is_slab(crosstab, cell, axis, slab) }
  prove slabs.all_distinct(slab => slab.bin)
  prove every tally in cell {
    any slab in slabs { slab.bin == crosstab.number(tally, axis) }
  }

  slabs.sorted_by(slab => slab.bin)
}
