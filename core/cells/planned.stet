// Divides a cell into the parts that a plan has chosen.
//
// The plan says only which tallies belong together. The cuts are made here, so a plan can't give a
// merge that wasn't permitted, or lose a record that has a counterpart.

part of cells

// Divides a cell between the planned cells that are in it, if there's more than one.
fn divide_as_planned(crosstab: Crosstab, cell: Tallies, cell_of: [Size?]) -> List<Tallies>? {
  proved require is_block(crosstab, cell)
  claim if result is some(parts) { divides_into(crosstab, cell, parts) }
  claim if result is some(parts) {
    every part in parts { is_supplied(crosstab, part) }
  }

  if cell.all(at => cell_of[at] == cell_of[cell[0]]) { return none }

  for axis in 0..crosstab.axes.size {
    split: Split = if crosstab.axes[axis].bins[crosstab.bin(cell[0], axis)].is_ordered {
      :before(middle_border(crosstab, cell, axis, cell_of) else continue)
    } else {
      :together(separable_half(crosstab, cell, axis, cell_of))
    }

    parts = split_cell(crosstab, cell, axis, split)
    if parts.size == 1 { continue }
    if not parts.all(part => can_be_drawn(crosstab, part)) { panic("a planned cell has a pool") }
    return parts
  }

  panic("planned cells come from cutting wider ones")
}

fn can_be_drawn(crosstab: Crosstab, cell: Tallies) -> Bool {
  claim result == is_supplied(crosstab, cell)

  counts = crosstab.counts(cell)
  counts.pool > 0 or counts.reference == 0
}

// Returns a bin that no planned cell crosses into from an earlier one. It's the middle one of
// those, so that a long run is divided in a few passes.
fn middle_border(crosstab: Crosstab, cell: Tallies, axis: Size, cell_of: [Size?]) -> Size? {
  var runs = Map<Size, (Size, Size)>(), alone = Set<(Size, Size)>()
  for at in cell {
    bin = crosstab.bin(at, axis)
    if cell_of[at] is some(planned) {
      edit run = runs.get_or_insert(planned, (bin, bin))
      run = (min(run.0, bin), max(run.1, bin))
    } else {
      alone.add((bin, bin))
    }
  }

  in_order = (runs.values() + alone.keys()).sorted()
  var borders = List<Size>(), reached = in_order[0].1
  for (first, last) in in_order {
    if first > reached { borders.push(first) }
    reached = max(reached, last)
  }

  borders.get(borders.size / 2)
}

// Groups bins that are in no order by the planned cells that they share, and returns the bins of
// half of the groups. That's none of them if they're all one group.
fn separable_half(crosstab: Crosstab, cell: Tallies, axis: Size, cell_of: [Size?]) -> Set<Size> {
  var numbers = Map<Size, Size>(), firsts = Map<Size, Size>(), links = UnionFind()
  for at in cell {
    next = numbers.size
    number = numbers.get_or_insert(crosstab.bin(at, axis), next)
    if cell_of[at] is some(planned) {
      _ = links.union(number, firsts.get_or_insert(planned, number))
    }
  }

  groups = numbers.entry_list().group_by(entry => links.find(entry.value)).values()
  Set.of(groups[..groups.size / 2].flat_map(group => group.map(entry => entry.key)))
}
