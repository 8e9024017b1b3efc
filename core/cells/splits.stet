// Takes a cell apart along one trait.

part of cells

// A way to sort a cell's bins into parts.
type Split =
  // The bins before this one are one part, and the rest are another.
  | before(Size)
  // These bins are one part, and the rest are another.
  | together(Set<Size>)
  // Each of these bins is a part by itself, and the rest are another.
  | each_alone(Set<Size>)

// Two bins are in one part exactly if they have the same key.
fn Split.key(self, bin: Size) -> Int {
  claim result == split_key(self, bin)

  match self {
    :before(first) => Int(bin < first)
    :together(bins) => Int(bins.has(bin))
    :each_alone(bins) => if bins.has(bin) { bin } else { -1 }
  }
}

// Returns the parts that aren't empty.
fn split_cell(crosstab: Crosstab, cell: Tallies, axis: Size, split: Split) -> List<Tallies> {
  proved require is_block(crosstab, cell), axis < crosstab.axes.size

  // Taking a bin out of a run of neighbors would break the run.
  proved require split is :before(_) or every at in cell { not is_ordered(crosstab, at, axis) }
  claim divides_into(crosstab, cell, result)
  claim every part in result { is_part(crosstab, cell, axis, split, part) }

  groups = cell.group_by(at => split.key(crosstab.bin(at, axis)))

  // These two steps keep the proof of the sum quick.
  prove every at in cell {
    at < crosstab.tallies.size and groups.has(split_key(split, crosstab.number(at, axis)))
  }

  prove every key, group in groups {
    identical(group, cell.filter(at => split_key(split, crosstab.number(at, axis)) == key))
  }

  prove every key, group in groups {
    is_block(crosstab, group) and is_part(crosstab, cell, axis, split, group)
  } by {
    prove every tally: Size {
      group.has(tally)
        == (cell.has(tally) and split_key(split, crosstab.number(tally, axis)) == key)
    }

    part_is_block(crosstab, cell, group, axis)
  }

  prove every tally: Size { placements(groups.values(), tally) == cell.count_of(tally) } by {
    sum_by_groups(
      cell,
      at => split_key(split, crosstab.number(at, axis)),
      groups,
      at => Int(at == tally),
    )
  }

  groups.values()
}

// Counts a cell's records by their bin of one trait, in the order of the bins.
fn slabs_of(crosstab: Crosstab, cell: Tallies, axis: Size) -> List<Slab> {
  proved require is_block(crosstab, cell), axis < crosstab.axes.size
  claim are_slabs(crosstab, cell, axis, result)

  by_bin = cell.group_by(at => crosstab.bin(at, axis))
  prove every tally in cell { by_bin.has(crosstab.number(tally, axis)) }
  prove every bin, tallies in by_bin {
    every tally: Size {
      tallies.has(tally) == (cell.has(tally) and crosstab.number(tally, axis) == bin)
    }
  }

  var slabs = List<Slab>()
  for bin, tallies in by_bin {
    invariant every slab in slabs {
      is_slab(crosstab, cell, axis, slab) and not _rest.has(slab.bin)
    }

    invariant slabs.all_distinct(slab => slab.bin)
    invariant every tally in cell {
      _rest.has(crosstab.number(tally, axis))
        or any slab in slabs { slab.bin == crosstab.number(tally, axis) }
    }

    counts = crosstab.counts(tallies)
    prove (counts.reference > 0) == has_reference(crosstab, tallies)
      and (counts.pool > 0) == has_pool(crosstab, tallies)
    prove is_slab(crosstab, cell, axis, Slab { bin, counts })
    slabs.push(Slab { bin, counts })
  }

  prove every slab in slabs { is_slab(crosstab, cell, axis, slab) }
  prove slabs.all_distinct(slab => slab.bin)
  prove every tally in cell {
    any slab in slabs { slab.bin == crosstab.number(tally, axis) }
  }

  slabs.sorted_by(slab => slab.bin)
}
