// Decides which tallies make up each final cell.
//
// It starts from the widest cells that the permitted merges allow, and divides them for as long as
// no part would be sparse. Working downward keeps each cell a whole block of the table, with some
// bins of each trait, and it merges bins only in the corner of the table that needs it.

import ./crosstab { Crosstab }
import ./cuts { Needs, Slab }
import ./quota { Counts }

// The tallies of one final cell, and the names of its bins for each trait.
pub data Block { tallies: List<Size>, bins: List<List<Text>> }

// Returns the final cells, in the order of their bins. Each has records of both groups.
pub fn form(crosstab: Crosstab, minimum: Counts, target_size: Size) -> List<Block> {
  widest = widest_cells(crosstab)
  if widest.is_empty() { return [] }

  // No cell is asked for more than merging could give it, or it would keep bins that don't help.
  available = widest.map(cell => crosstab.counts(cell))
  reference_total: Size = available.sum(counts => counts.reference)
  sample_size = min(target_size, quota.largest_size(available, reference_total))

  var finished = List<List<Size>>()
  for at, cell in widest {
    needs = Needs {
      reference: min(minimum.reference, available[at].reference),
      pool: min(minimum.pool, available[at].pool),
      sample_size,
      reference_total,
    }

    finished.append(refine(crosstab, cell, needs))
  }

  finished.sort_by(tallies => crosstab.tallies[tallies[0]].bins[..])
  finished.map(tallies => Block { tallies, bins: labels(crosstab, tallies) })
}

// Makes every permitted merge, and returns the cells that then have records of both groups.
fn widest_cells(crosstab: Crosstab) -> List<List<Size>> {
  var in_order = List<Size>.filled_by(crosstab.tallies.size, at => at)
  in_order.sort_by(at => crosstab.tallies[at].bins[..])
  in_order.group_by(at => crosstab.families(at)).values().filter(cell => {
    counts = crosstab.counts(cell)
    counts.reference > 0 and counts.pool > 0
  })
}

// Divides a cell as far as it can, and returns the parts that have reference records.
fn refine(crosstab: Crosstab, widest: [Size], needs: Needs) -> List<List<Size>> {
  var finished = List<List<Size>>(), pending: List<List<Size>> = [copy widest]
  while pending.pop() is some(cell) {
    if crosstab.counts(cell).reference == 0 { continue }
    if divide(crosstab, cell, needs) is some(parts) {
      pending.append(parts)
    } else {
      finished.push(cell)
    }
  }

  finished
}

// Divides a cell along the first trait that allows it, so earlier traits are kept finer.
fn divide(crosstab: Crosstab, cell: [Size], needs: Needs) -> List<List<Size>>? {
  for axis in 0..crosstab.axes.size {
    first_bin = crosstab.bin(cell[0], axis)
    if cell.all(at => crosstab.bin(at, axis) == first_bin) { continue }

    slabs = slice(crosstab, cell, axis)
    if not crosstab.axes[axis].bins[first_bin].is_ordered {
      peeled = cuts.peel(slabs, needs)
      if not peeled.is_empty() {
        return cell
          .group_by(at => {
            bin = crosstab.bin(at, axis)
            if peeled.has(bin) { some(bin) } else { none }
          })
          .values()
      }
    }

    // Bins in no order are cut too, since a heap of sparse ones may be enough for several cells.
    if cuts.best_cut(slabs, needs) is some(cut) {
      return cell.group_by(at => crosstab.bin(at, axis) < slabs[cut].bin).values()
    }
  }

  none
}

// Counts a cell's records by their bin of one trait, in the order of the bins.
fn slice(crosstab: Crosstab, cell: [Size], axis: Size) -> List<Slab> {
  by_bin = cell.group_by(at => crosstab.bin(at, axis))
  by_bin
    .map((bin, tallies) => Slab { bin, counts: crosstab.counts(tallies) })
    .sorted_by(slab => slab.bin)
}

fn labels(crosstab: Crosstab, cell: [Size]) -> List<List<Text>> {
  List.filled_by(crosstab.axes.size, axis => {
    crosstab.axes[axis].merged_labels(cell.map(at => crosstab.bin(at, axis)))
  })
}
