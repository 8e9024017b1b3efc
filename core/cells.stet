// Decides which tallies make up each final cell.
//
// It starts from the widest cells that the permitted merges allow, and divides them. Working
// downward keeps each cell a whole block of the table, with some bins of each trait.
//
// Left to itself, it divides for as long as no part would be sparse, so bins merge only in the
// corner of the table that needs it. A plan's cells are divided only as far as the plan says, and
// may stay much wider in order to meet the limits.

import graph { UnionFind }
import random { Rng }
import ./axis { family_is_unbroken }
import ./crosstab { Crosstab, Tallies }
import ./cuts { Needs, Slab, can_stand, unpeeled }
import ./quota { Counts }
import ./rules { covers, is_permitted }

part cells/widest, cells/splits, cells/planned, cells/names, proofs/cells

// The tallies of one final cell, and the names of its bins for each trait.
pub data Block { tallies: Tallies, bins: List<List<Text>> }

// Which merges to make, where there's a choice.
pub data Preferences {
  // Each trait's position, beginning with the one to keep finest.
  finest_first: List<Size>,
  // For each bin of each trait, how much it's wanted to stand in for a sparse one.
  demand: List<List<Int>>,
}

// Prefers no bin to another.
pub fn Preferences.new(crosstab: Crosstab, take finest_first: List<Size>) -> Preferences {
  Preferences {
    finest_first,
    demand: crosstab.axes.map(axis => List<Int>.filled(axis.bins.size, 0)),
  }
}

// How far to divide the cells.
pub type Guide =
  // For as long as no part would be sparse in a sample of this size.
  | finest(Size, Preferences)
  // Into the cells that a plan chose. This has each tally's cell, if it's in one.
  | planned(List<Size?>)

// Whether a block's bins are a permitted merge, and cover its own tallies and no others.
pub spec fn is_named_rightly(crosstab: Crosstab, tallies: Tallies, bins: [List<Text>]) -> Bool {
  bins.size == crosstab.axes.size
    and (every at, axis in crosstab.axes { is_permitted(bins[at], axis.merges) })
    and every tally in 0..crosstab.tallies.size {
      covers(bins, crosstab.names(tally)) == tallies.has(tally)
    }
}

// Whether no tally is in two blocks.
pub spec fn are_apart(blocks: [Block]) -> Bool {
  every first, block in blocks {
    every second, other in blocks {
      first == second or every tally in block.tallies { not other.tallies.has(tally) }
    }
  }
}

pub spec fn has_pool(crosstab: Crosstab, cell: Tallies) -> Bool {
  any tally in cell {
    tally < crosstab.tallies.size and crosstab.tallies[tally].counts.pool > 0
  }
}

// Returns the final cells, in the order of their bins. Each has records of both groups.
pub fn form(crosstab: Crosstab, widest: Widest, guide: Guide) -> List<Block> {
  proved require are_widest(crosstab, widest.cells)
  claim every block in result { is_named_rightly(crosstab, block.tallies, block.bins) }
  claim are_apart(result)
  claim every block in result { has_pool(crosstab, block.tallies) }
  claim every at, tally in crosstab.tallies {
    if tally.counts.reference > 0 {
      (any block in result { block.tallies.has(at) }) == crosstab.reaches_pool(at)
    }
  }

  var finished = divide_widest(crosstab, widest, guide)
  finished.sort_by(tallies => crosstab.tallies[tallies[0]].bins[..])

  var blocks = List<Block>()
  for tallies in finished {
    blocks.push(Block { tallies, bins: name_cell(crosstab, tallies) })
  }

  proof placed_once_are_apart(crosstab, finished, blocks)
  blocks
}

// Divides each of the widest cells. The search also calls this, for cells to try.
pub fn divide_widest(crosstab: Crosstab, widest: Widest, guide: Guide) -> List<Tallies> {
  proved require are_widest(crosstab, widest.cells)
  claim every cell in result { has_pool(crosstab, cell) }
  claim every cell in result { is_block(crosstab, cell) }
  claim every tally: Size {
    is_placed_rightly(crosstab, tally, placements(result, tally))
  }

  // Ties are broken by lot. Going by the order of the bins would favor the same ones all over the
  // table, and fill the sample with them. The seed is fixed, so that every draw has the same cells.
  var ties = random.new(0)

  var finished = List<Tallies>()
  for at, cell in widest.cells {
    invariant every tally: Size {
      keeps(crosstab, tally, placements(widest.cells[..at], tally), placements(finished, tally))
    }

    finished.append(divide_fully(crosstab, cell, widest, guide, edit ties))
  }

  finished
}

// Divides a cell as the guide says, and returns the parts that have reference records.
fn divide_fully(
  crosstab: Crosstab,
  whole: Tallies,
  widest: Widest,
  guide: Guide,
  edit ties: Rng,
) -> List<Tallies> {
  proved require is_block(crosstab, whole), has_pool(crosstab, whole)
  claim every cell in result { has_pool(crosstab, cell) }
  claim every cell in result { is_block(crosstab, cell) }
  claim every tally: Size {
    keeps(crosstab, tally, whole.count_of(tally), placements(result, tally))
  }

  var finished = List<Tallies>(), pending: List<Tallies> = [copy whole]
  while pending.pop() is some(cell) {
    invariant every done in finished { has_pool(crosstab, done) }
    invariant every waiting in pending { is_supplied(crosstab, waiting) }
    invariant every waiting in pending { is_block(crosstab, waiting) }
    invariant every tally: Size {
      keeps(
        crosstab,
        tally,
        whole.count_of(tally),
        placements(finished, tally) + placements(pending, tally),
      )
    }

    if crosstab.counts(cell).reference == 0 { continue }
    divided = match guide {
      :finest(size, preferences) =>
        divide_as_preferred(crosstab, cell, widest.needs(cell[0], size), preferences, edit ties)
      :planned(cell_of) => divide_as_planned(crosstab, cell, cell_of)
    }

    if divided is some(parts) { pending.append(parts) } else { finished.push(cell) }
  }

  finished
}

// Divides a cell along the first trait that allows it, so those that come first are kept finer.
fn divide_as_preferred(
  crosstab: Crosstab,
  cell: Tallies,
  needs: Needs,
  preferences: Preferences,
  edit ties: Rng,
) -> List<Tallies>? {
  proved require is_block(crosstab, cell), needs.pool > 0
  claim if result is some(parts) { divides_into(crosstab, cell, parts) }
  claim if result is some(parts) {
    every part in parts { is_supplied(crosstab, part) }
  }

  for axis in preferences.finest_first {
    first_bin = crosstab.bin(cell[0], axis)
    if cell.all(at => crosstab.bin(at, axis) == first_bin) { continue }

    slabs = slabs_of(crosstab, cell, axis)
    if not crosstab.axes[axis].bins[first_bin].is_ordered {
      peeled = cuts.peel(slabs, needs, preferences.demand[axis], edit ties)
      if not peeled.is_empty() {
        spec bins = peeled
        parts = split_cell(crosstab, cell, axis, :each_alone(peeled))
        proof peeled_are_supplied(crosstab, cell, axis, slabs, bins, parts, needs)
        return parts
      }
    }

    // Bins in no order are cut too, since a heap of sparse ones may be enough for several cells.
    if cuts.best_cut(slabs, needs, preferences.demand[axis], edit ties) is some(cut) {
      parts = split_cell(crosstab, cell, axis, :before(slabs[cut].bin))
      proof halves_are_supplied(crosstab, cell, axis, slabs, cut, parts, needs)
      return parts
    }
  }

  none
}
