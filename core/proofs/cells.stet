// What it takes for a list of tallies to be a cell, and why dividing a cell keeps that true.

part of cells

// How many times a tally appears in these cells.
spec fn placements(cells: [Tallies], tally: Size) -> Int {
  claim result >= 0

  cells.sum(cell => cell.count_of(tally))
}

// Whether a tally wasn't copied, and wasn't lost unless it has no reference records.
spec fn keeps(crosstab: Crosstab, tally: Size, before: Int, after: Int) -> Bool {
  if tally < crosstab.tallies.size and crosstab.tallies[tally].counts.reference > 0 {
    after == before
  } else {
    after <= before
  }
}

spec fn is_ordered(crosstab: Crosstab, tally: Int, axis: Int) -> Bool {
  0 <= tally < crosstab.tallies.size
    and 0 <= axis < crosstab.axes.size
    and crosstab.axes[axis].bins[crosstab.number(tally, axis)].is_ordered
}

// Whether a tally's bin on one axis is among the cell's, or inside its run.
spec fn spans(crosstab: Crosstab, cell: Tallies, tally: Int, axis: Int) -> Bool {
  bin = crosstab.number(tally, axis)
  if is_ordered(crosstab, tally, axis) {
    (any low in cell { crosstab.number(low, axis) <= bin })
      and any high in cell { bin <= crosstab.number(high, axis) }
  } else {
    any member in cell { crosstab.number(member, axis) == bin }
  }
}

spec fn encloses(crosstab: Crosstab, cell: Tallies, tally: Int) -> Bool {
  every axis in 0..crosstab.axes.size { spans(crosstab, cell, tally, axis) }
}

// Whether these tallies may all merge, and are a whole block of the table, with no holes.
spec fn is_block(crosstab: Crosstab, cell: Tallies) -> Bool {
  opaque
  cell.size > 0
    and (every tally in cell { tally < crosstab.tallies.size })
    and (every a in cell {
      every b in cell { crosstab.are_related(a, b) }
    })
    and every tally in 0..crosstab.tallies.size {
      if encloses(crosstab, cell, tally) { cell.has(tally) }
    }
}

spec fn divides_into(crosstab: Crosstab, cell: Tallies, parts: [Tallies]) -> Bool {
  (every part in parts { is_block(crosstab, part) })
    and every tally: Size { placements(parts, tally) == cell.count_of(tally) }
}

proof fn part_is_block(crosstab: Crosstab, cell: Tallies, part: Tallies, axis: Int) {
  require is_block(crosstab, cell), 0 <= axis < crosstab.axes.size
  require part.size > 0, every tally in part { cell.has(tally) }
  require every tally in cell {
    if spans(crosstab, part, tally, axis) { part.has(tally) }
  }

  claim is_block(crosstab, part)

  // A part encloses no more than the whole cell did.
  prove every tally in 0..crosstab.tallies.size {
    if encloses(crosstab, part, tally) { encloses(crosstab, cell, tally) }
  }
}

// Whether a tally is in one cell at most, and if it has reference records, is in one exactly when a
// permitted merge reaches the pool.
spec fn is_placed_rightly(crosstab: Crosstab, tally: Size, times: Int) -> Bool {
  if tally < crosstab.tallies.size and crosstab.tallies[tally].counts.reference > 0 {
    times == Int(crosstab.reaches_pool(tally))
  } else {
    times <= 1
  }
}

// Whether these are all the tallies that are related to any one of them.
spec fn are_all_relatives(crosstab: Crosstab, cell: Tallies) -> Bool {
  cell.size > 0 and every member in cell {
    member < crosstab.tallies.size
      and every tally: Size { cell.has(tally) == crosstab.are_related(member, tally) }
  }
}

spec fn has_reference(crosstab: Crosstab, cell: Tallies) -> Bool {
  any tally in cell {
    tally < crosstab.tallies.size and crosstab.tallies[tally].counts.reference > 0
  }
}

spec fn is_usable(crosstab: Crosstab, cell: Tallies) -> Bool {
  has_reference(crosstab, cell) and has_pool(crosstab, cell)
}

proof fn each_once(numbers: [Size], tally: Size) {
  require every at, number in numbers { number == at }
  claim numbers.count_of(tally) == Int(tally < numbers.size)

  if numbers.size > 0 { each_once(numbers[..numbers.size - 1], tally) }
}

proof fn same_key_are_relatives(crosstab: Crosstab, cell: Tallies, key: [Size]) {
  require cell.size > 0
  require every tally: Size {
    cell.has(tally) == (tally < crosstab.tallies.size and crosstab.family_key(tally) == key)
  }

  claim are_all_relatives(crosstab, cell)
}

proof fn relatives_are_block(crosstab: Crosstab, cell: Tallies) {
  require are_all_relatives(crosstab, cell)
  claim is_block(crosstab, cell)

  prove every tally in 0..crosstab.tallies.size {
    if encloses(crosstab, cell, tally) { crosstab.are_related(cell[0], tally) }
  } by {
    prove every at, axis in crosstab.axes {
      axis.bins[crosstab.number(cell[0], at)].family == axis.bins[crosstab.number(tally, at)].family
    } by {
      span_is_in_family(crosstab, cell, tally, at)
    }
  }
}

proof fn span_is_in_family(crosstab: Crosstab, cell: Tallies, tally: Int, at: Int) {
  require 0 <= tally < crosstab.tallies.size, 0 <= at < crosstab.axes.size, cell.size > 0
  require every member in cell { crosstab.are_related(cell[0], member) }
  require spans(crosstab, cell, tally, at)

  spec axis = crosstab.axes[at]
  spec bin = crosstab.number(tally, at)
  claim axis.bins[crosstab.number(cell[0], at)].family == axis.bins[bin].family

  if is_ordered(crosstab, tally, at) {
    if cell.first_where(member => crosstab.number(member, at) <= bin) is some(low)
        and cell.first_where(member => bin <= crosstab.number(member, at)) is some(high) {
      family_is_unbroken(axis, crosstab.number(low, at), bin, crosstab.number(high, at))
    }
  }
}

proof fn usable_are_placed_rightly(crosstab: Crosstab, groups: [Tallies], tally: Size) {
  require every cell in groups { are_all_relatives(crosstab, cell) }
  require placements(groups, tally) == Int(tally < crosstab.tallies.size)

  spec kept = groups.filter(cell => is_usable(crosstab, cell))
  claim is_placed_rightly(crosstab, tally, placements(kept, tally))

  if tally < crosstab.tallies.size and crosstab.tallies[tally].counts.reference > 0 {
    prove every cell in groups {
      if cell.has(tally) { is_usable(crosstab, cell) == crosstab.reaches_pool(tally) }
    }
  }
}

// Whether these names are a permitted merge of one axis, which has the cell's bins and no more than
// they span.
spec fn names_axis(crosstab: Crosstab, cell: Tallies, axis: Int, names: [Text]) -> Bool {
  0 <= axis < crosstab.axes.size
    and is_permitted(names, crosstab.axes[axis].merges)
    and every tally in 0..crosstab.tallies.size {
      if names.has(crosstab.names(tally)[axis]) {
        spans(crosstab, cell, tally, axis)
      } else {
        not cell.has(tally)
      }
    }
}

proof fn spans_agree(crosstab: Crosstab, cell: Tallies, axis: Int, numbers: [Size], names: [Text]) {
  require 0 <= axis < crosstab.axes.size, numbers.size == cell.size
  require every at, tally in cell { numbers[at] == crosstab.number(tally, axis) }
  require crosstab.axes[axis].names_span(names, numbers),
    is_permitted(names, crosstab.axes[axis].merges)
  claim names_axis(crosstab, cell, axis, names)
}

proof fn axes_name_block(crosstab: Crosstab, cell: Tallies, bins: [List<Text>]) {
  require is_block(crosstab, cell), bins.size == crosstab.axes.size
  require every axis, names in bins { names_axis(crosstab, cell, axis, names) }
  claim is_named_rightly(crosstab, cell, bins)

  prove every tally in 0..crosstab.tallies.size {
    if covers(bins, crosstab.names(tally)) { encloses(crosstab, cell, tally) }
  }
}

proof fn placed_once_are_apart(crosstab: Crosstab, cells: [Tallies], blocks: [Block]) {
  require every tally: Size { is_placed_rightly(crosstab, tally, placements(cells, tally)) }
  require blocks.size == cells.size, every at, block in blocks { block.tallies == cells[at] }
  claim are_apart(blocks)
  claim every at, tally in crosstab.tallies {
    if tally.counts.reference > 0 {
      (any block in blocks { block.tallies.has(at) }) == crosstab.reaches_pool(at)
    }
  }
}

// Whether a cell has pool records, if it needs any.
spec fn is_supplied(crosstab: Crosstab, cell: Tallies) -> Bool {
  has_pool(crosstab, cell) or not has_reference(crosstab, cell)
}

// Whether a slab has records of each group just if the cell has some in its bin.
spec fn is_slab(crosstab: Crosstab, cell: Tallies, axis: Int, slab: Slab) -> Bool {
  tallies = cell.filter(tally => crosstab.number(tally, axis) == slab.bin)
  (slab.counts.reference > 0) == has_reference(crosstab, tallies)
    and (slab.counts.pool > 0) == has_pool(crosstab, tallies)
}

spec fn are_slabs(crosstab: Crosstab, cell: Tallies, axis: Int, slabs: [Slab]) -> Bool {
  (every slab in slabs { is_slab(crosstab, cell, axis, slab) })
    and (every tally in cell {
      any slab in slabs { slab.bin == crosstab.number(tally, axis) }
    })
    and every later, slab in slabs {
      every earlier in 0..later { slabs[earlier].bin < slab.bin }
    }
}

spec fn split_key(split: Split, bin: Size) -> Int {
  match split {
    :before(first) => if bin < first { 1 } else { 0 }
    :together(bins) => if bins.has(bin) { 1 } else { 0 }
    :each_alone(bins) => if bins.has(bin) { bin } else { -1 }
  }
}

// Whether these are all of a cell's tallies that have one key.
spec fn is_part(crosstab: Crosstab, cell: Tallies, axis: Int, split: Split, part: Tallies) -> Bool {
  part.size > 0 and every tally: Size {
    part.has(tally)
      == (cell.has(tally)
        and split_key(split, crosstab.number(tally, axis))
          == split_key(split, crosstab.number(part[0], axis)))
  }
}

// A part is supplied if it's made of slabs that together aren't sparse.
proof fn part_is_supplied(
  crosstab: Crosstab,
  cell: Tallies,
  axis: Int,
  slabs: [Slab],
  part: Tallies,
  needs: Needs,
) {
  require every slab in slabs { is_slab(crosstab, cell, axis, slab) }
  require every tally: Size {
    part.has(tally)
      == (cell.has(tally) and any slab in slabs { slab.bin == crosstab.number(tally, axis) })
  }

  require can_stand(slabs, needs), needs.pool > 0
  claim is_supplied(crosstab, part)

  if has_reference(crosstab, part) {
    prove any slab in slabs { slab.counts.pool > 0 }
  }
}

proof fn halves_are_supplied(
  crosstab: Crosstab,
  cell: Tallies,
  axis: Int,
  slabs: [Slab],
  cut: Int,
  parts: [Tallies],
  needs: Needs,
) {
  require are_slabs(crosstab, cell, axis, slabs), cuts.can_cut(slabs, cut, needs)
  require every part in parts { is_part(crosstab, cell, axis, :before(slabs[cut].bin), part) }
  require needs.pool > 0
  claim every part in parts { is_supplied(crosstab, part) } by {
    if crosstab.number(part[0], axis) < slabs[cut].bin {
      part_is_supplied(crosstab, cell, axis, slabs[..cut], part, needs)
    } else {
      part_is_supplied(crosstab, cell, axis, slabs[cut..], part, needs)
    }
  }
}

proof fn peeled_are_supplied(
  crosstab: Crosstab,
  cell: Tallies,
  axis: Size,
  slabs: [Slab],
  peeled: Set<Size>,
  parts: [Tallies],
  needs: Needs,
) {
  require are_slabs(crosstab, cell, axis, slabs), can_stand(unpeeled(slabs, peeled), needs)
  require every slab in slabs {
    if peeled.has(slab.bin) { can_stand([slab], needs) }
  }

  require every part in parts { is_part(crosstab, cell, axis, :each_alone(peeled), part) }
  require needs.pool > 0
  claim every part in parts { is_supplied(crosstab, part) } by {
    if not peeled.has(crosstab.number(part[0], axis)) {
      part_is_supplied(crosstab, cell, axis, unpeeled(slabs, peeled), part, needs)
    } else if slabs.first_where(slab => slab.bin == crosstab.number(part[0], axis)) is some(slab) {
      part_is_supplied(crosstab, cell, axis, [slab], part, needs)
    }
  }
}
