// Decides which tallies make up each final cell.
//
// It starts from the widest cells that the permitted merges allow, and divides them for as long as
// no part would be sparse. Working downward keeps each cell a whole block of the table, with some
// bins of each trait, and it merges bins only in the corner of the table that needs it.

import ./axis { family_is_unbroken }
import ./crosstab { Crosstab }
import ./cuts { Needs, Slab, can_stand, unpeeled }
import ./quota { Counts }
import ./rules { covers, is_permitted }

part proofs/cells

// The tallies of one final cell, and the names of its bins for each trait.
pub data Block { tallies: List<Size>, bins: List<List<Text>> }

// Whether a block's bins are a permitted merge, and cover its own tallies and no others.
pub spec fn is_named_rightly(crosstab: Crosstab, tallies: [Size], bins: [List<Text>]) -> Bool {
  bins.size == crosstab.axes.size
    and (every at, axis in crosstab.axes { is_permitted(bins[at], axis.merges) })
    and every tally in 0..crosstab.tallies.size {
      covers(bins, crosstab.names(tally)) == tallies.has(tally)
    }
}

pub spec fn are_apart(blocks: [Block]) -> Bool {
  every first, block in blocks {
    every second, other in blocks {
      first == second or every tally in block.tallies { not other.tallies.has(tally) }
    }
  }
}

pub spec fn has_pool(crosstab: Crosstab, cell: [Size]) -> Bool {
  any tally in cell {
    tally < crosstab.tallies.size and crosstab.tallies[tally].counts.pool > 0
  }
}

// Returns the final cells, in the order of their bins. Each has records of both groups.
pub fn form(crosstab: Crosstab, minimum: Counts, target_size: Size) -> List<Block> {
  claim every block in result { is_named_rightly(crosstab, block.tallies, block.bins) }
  claim are_apart(result)
  claim if minimum.pool > 0 {
    every block in result { has_pool(crosstab, block.tallies) }
  }

  claim every at, tally in crosstab.tallies {
    if tally.counts.reference > 0 {
      (any block in result { block.tallies.has(at) }) == crosstab.reaches_pool(at)
    }
  }

  var finished = final_cells(crosstab, minimum, target_size)
  finished.sort_by(tallies => crosstab.tallies[tallies[0]].bins[..])

  var blocks = List<Block>()
  for tallies in finished {
    blocks.push(Block { tallies, bins: labels(crosstab, tallies) })
  }

  proof placed_once_are_apart(crosstab, finished, blocks)
  blocks
}

fn final_cells(crosstab: Crosstab, minimum: Counts, target_size: Size) -> List<List<Size>> {
  claim if minimum.pool > 0 {
    every cell in result { has_pool(crosstab, cell) }
  }

  claim every cell in result { is_block(crosstab, cell) }
  claim every tally: Size {
    is_placed_rightly(crosstab, tally, placements(result, tally))
  }

  widest = widest_cells(crosstab)
  if widest.is_empty() { return [] }

  // No cell is asked for more than merging could give it, or it would keep bins that don't help.
  available = widest.map(cell => crosstab.counts(cell))
  reference_total: Size = available.sum(counts => counts.reference)
  sample_size = min(target_size, quota.largest_size(available, reference_total))

  var finished = List<List<Size>>()
  for at, cell in widest {
    invariant if minimum.pool > 0 {
      every done in finished { has_pool(crosstab, done) }
    }

    invariant every done in finished { is_block(crosstab, done) }
    invariant every tally: Size {
      keeps(crosstab, tally, placements(widest[..at], tally), placements(finished, tally))
    }

    needs = Needs {
      reference: min(minimum.reference, available[at].reference),
      pool: min(minimum.pool, available[at].pool),
      sample_size,
      reference_total,
    }

    prove available[at].pool > 0
    finished.append(refine(crosstab, cell, needs))
  }

  finished
}

// Makes every permitted merge, and returns the cells that then have records of both groups.
fn widest_cells(crosstab: Crosstab) -> List<List<Size>> {
  claim every cell in result { is_block(crosstab, cell) and is_usable(crosstab, cell) }
  claim every tally: Size {
    is_placed_rightly(crosstab, tally, placements(result, tally))
  }

  groups = group_related(crosstab)
  kept = groups.filter(cell => has_both_groups(crosstab, cell))
  prove kept == groups.filter(cell => is_usable(crosstab, cell))
  prove every cell in groups { is_block(crosstab, cell) } by { relatives_are_block(crosstab, cell) }
  prove every tally: Size { is_placed_rightly(crosstab, tally, placements(kept, tally)) } by {
    usable_are_placed_rightly(crosstab, groups, tally)
  }

  kept
}

// Groups the tallies that may share a cell, in the order of their bins.
fn group_related(crosstab: Crosstab) -> List<List<Size>> {
  claim every cell in result { are_all_relatives(crosstab, cell) }
  claim every tally: Size {
    placements(result, tally) == Int(tally < crosstab.tallies.size)
  }

  var in_order = List<Size>.filled_by(crosstab.tallies.size, at => at)
  prove every tally: Size {
    in_order.count_of(tally) == Int(tally < crosstab.tallies.size)
  } by {
    each_once(in_order, tally)
  }

  in_order.sort_by(at => crosstab.tallies[at].bins[..])
  prove every tally: Size {
    in_order.count_of(tally) == Int(tally < crosstab.tallies.size)
  }

  prove every tally: Size { in_order.has(tally) == (tally < crosstab.tallies.size) }

  var groups = Map<List<Size>, List<Size>>()
  for done, at in in_order {
    invariant every tally in in_order[..done] { groups.has(crosstab.family_key(tally)) }
    invariant every key, group in groups {
      group.size > 0 and every tally: Size {
        group.has(tally) == (in_order[..done].has(tally) and crosstab.family_key(tally) == key)
      }
    }

    invariant every tally: Size {
      placements(groups.values(), tally) == in_order[..done].count_of(tally)
    }

    groups.get_or_insert(crosstab.families(at), []).push(at)
  }

  prove every key, group in groups { are_all_relatives(crosstab, group) } by {
    same_key_are_relatives(crosstab, group, key)
  }

  groups.values()
}

fn has_both_groups(crosstab: Crosstab, cell: [Size]) -> Bool {
  claim result == is_usable(crosstab, cell)

  counts = crosstab.counts(cell)
  counts.reference > 0 and counts.pool > 0
}

// Divides a cell as far as it can, and returns the parts that have reference records.
fn refine(crosstab: Crosstab, widest: [Size], needs: Needs) -> List<List<Size>> {
  proved require is_block(crosstab, widest), has_pool(crosstab, widest)
  claim if needs.pool > 0 {
    every cell in result { has_pool(crosstab, cell) }
  }

  claim every cell in result { is_block(crosstab, cell) }
  claim every tally: Size {
    keeps(crosstab, tally, widest.count_of(tally), placements(result, tally))
  }

  var finished = List<List<Size>>(), pending: List<List<Size>> = [copy widest]
  while pending.pop() is some(cell) {
    invariant if needs.pool > 0 {
      (every done in finished { has_pool(crosstab, done) })
        and every waiting in pending { is_supplied(crosstab, waiting) }
    }

    invariant every waiting in pending { is_block(crosstab, waiting) }
    invariant every tally: Size {
      keeps(
        crosstab,
        tally,
        widest.count_of(tally),
        placements(finished, tally) + placements(pending, tally),
      )
    }

    if crosstab.counts(cell).reference == 0 { continue }
    if divide(crosstab, cell, needs) is some(parts) {
      pending.append(parts)
    } else {
      finished.push(cell)
    }
  }

  finished
}

// Divides a cell along the first trait that allows it, so earlier traits are kept finer.
fn divide(crosstab: Crosstab, cell: [Size], needs: Needs) -> List<List<Size>>? {
  proved require is_block(crosstab, cell)
  claim if result is some(parts) { divides_into(crosstab, cell, parts) }
  claim if result is some(parts) and needs.pool > 0 {
    every part in parts { is_supplied(crosstab, part) }
  }

  for axis in 0..crosstab.axes.size {
    first_bin = crosstab.bin(cell[0], axis)
    if cell.all(at => crosstab.bin(at, axis) == first_bin) { continue }

    slabs = slice(crosstab, cell, axis)
    if not crosstab.axes[axis].bins[first_bin].is_ordered {
      peeled = cuts.peel(slabs, needs)
      if not peeled.is_empty() {
        parts = split_off(crosstab, cell, axis, peeled)
        proof peeled_are_supplied(crosstab, cell, axis, slabs, peeled, parts, needs)
        return parts
      }
    }

    // Bins in no order are cut too, since a heap of sparse ones may be enough for several cells.
    if cuts.best_cut(slabs, needs) is some(cut) {
      parts = split_at(crosstab, cell, axis, slabs[cut].bin)
      proof halves_are_supplied(crosstab, cell, axis, slabs, cut, parts, needs)
      return parts
    }
  }

  none
}

// Makes a part for each of these bins, and one for the rest.
fn split_off(crosstab: Crosstab, cell: [Size], axis: Size, peeled: Set<Size>) -> List<List<Size>> {
  proved require is_block(crosstab, cell), axis < crosstab.axes.size

  // This would break a run of neighbors.
  proved require every at in cell { not is_ordered(crosstab, at, axis) }
  claim divides_into(crosstab, cell, result)
  claim every part in result { is_peeled_part(crosstab, cell, axis, peeled, part) }

  groups = cell.group_by(at => {
    bin = crosstab.bin(at, axis)
    if peeled.has(bin) { some(bin) } else { none }
  })

  prove every at in cell {
    at < crosstab.tallies.size and groups.has(peeled_key(crosstab, at, axis, peeled))
  }

  prove every key, group in groups {
    identical(group, cell.filter(at => peeled_key(crosstab, at, axis, peeled) == key))
  }

  prove every key, group in groups {
    is_block(crosstab, group) and is_peeled_part(crosstab, cell, axis, peeled, group)
  } by {
    prove every tally: Size {
      group.has(tally) == (cell.has(tally) and peeled_key(crosstab, tally, axis, peeled) == key)
    }

    part_is_block(crosstab, cell, group, axis)
  }

  prove every tally: Size { placements(groups.values(), tally) == cell.count_of(tally) } by {
    sum_by_groups(
      cell,
      at => peeled_key(crosstab, at, axis, peeled),
      groups,
      at => Int(at == tally),
    )
  }

  groups.values()
}

spec fn peeled_key(crosstab: Crosstab, tally: Size, axis: Size, peeled: Set<Size>) -> Size? {
  bin = crosstab.number(tally, axis)
  if peeled.has(bin) { some(bin) } else { none }
}

// Makes one part of the bins before this one, and another of the rest.
fn split_at(crosstab: Crosstab, cell: [Size], axis: Size, first_bin: Size) -> List<List<Size>> {
  proved require is_block(crosstab, cell), axis < crosstab.axes.size
  claim divides_into(crosstab, cell, result)
  claim every part in result { is_half(crosstab, cell, axis, first_bin, part) }

  groups = cell.group_by(at => crosstab.bin(at, axis) < first_bin)

  // These two steps keep the proof of the sum quick.
  prove every at in cell {
    at < crosstab.tallies.size and groups.has(crosstab.number(at, axis) < first_bin)
  }

  prove every key, group in groups {
    identical(group, cell.filter(at => (crosstab.number(at, axis) < first_bin) == key))
  }

  prove every key, group in groups {
    is_block(crosstab, group) and is_half(crosstab, cell, axis, first_bin, group)
  } by {
    prove every tally: Size {
      group.has(tally) == (cell.has(tally) and (crosstab.number(tally, axis) < first_bin) == key)
    }

    part_is_block(crosstab, cell, group, axis)
  }

  prove every tally: Size { placements(groups.values(), tally) == cell.count_of(tally) } by {
    sum_by_groups(cell, at => crosstab.number(at, axis) < first_bin, groups, at => Int(at == tally))
  }

  groups.values()
}

// Counts a cell's records by their bin of one trait, in the order of the bins.
fn slice(crosstab: Crosstab, cell: [Size], axis: Size) -> List<Slab> {
  proved require is_block(crosstab, cell), axis < crosstab.axes.size
  claim are_slabs(crosstab, cell, axis, result)

  by_bin = cell.group_by(at => crosstab.bin(at, axis))
  prove every tally in cell { by_bin.has(crosstab.number(tally, axis)) }
  prove every bin, tallies in by_bin {
    every tally: Size {
      tallies.has(tally) == (cell.has(tally) and crosstab.number(tally, axis) == bin)
    }
  }

  var slabs = List<Slab>()
  for bin, tallies in by_bin {
    invariant every slab in slabs {
      is_slab(crosstab, cell, axis, slab) and not _rest.has(slab.bin)
    }

    invariant slabs.all_distinct(slab => slab.bin)
    invariant every tally in cell {
      _rest.has(crosstab.number(tally, axis))
        or any slab in slabs { slab.bin == crosstab.number(tally, axis) }
    }

    counts = crosstab.counts(tallies)
    prove (counts.reference > 0) == has_reference(crosstab, tallies)
      and (counts.pool > 0) == has_pool(crosstab, tallies)
    prove is_slab(crosstab, cell, axis, Slab { bin, counts })
    slabs.push(Slab { bin, counts })
  }

  prove every slab in slabs { is_slab(crosstab, cell, axis, slab) }
  prove slabs.all_distinct(slab => slab.bin)
  prove every tally in cell {
    any slab in slabs { slab.bin == crosstab.number(tally, axis) }
  }

  slabs.sorted_by(slab => slab.bin)
}

fn labels(crosstab: Crosstab, cell: [Size]) -> List<List<Text>> {
  proved require is_block(crosstab, cell)
  claim is_named_rightly(crosstab, cell, result)

  var bins = List<List<Text>>()
  for axis in 0..crosstab.axes.size {
    invariant bins.size == axis
      and every done, names in bins { names_axis(crosstab, cell, done, names) }

    bins.push(axis_labels(crosstab, cell, axis))
  }

  proof axes_name_block(crosstab, cell, bins)
  bins
}

fn axis_labels(crosstab: Crosstab, cell: [Size], axis: Size) -> List<Text> {
  proved require is_block(crosstab, cell), axis < crosstab.axes.size
  claim names_axis(crosstab, cell, axis, result)

  numbers = cell.map(at => crosstab.bin(at, axis))
  names = crosstab.axes[axis].merged_labels(numbers)
  proof spans_agree(crosstab, cell, axis, numbers, names)
  names
}
