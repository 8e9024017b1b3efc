// Forms the cells of a draw, and puts each record in its own.

part of sample

data FinalCells {
  blocks: List<Block>,
  // How many records of each group are in each cell, and how many reference records are in any.
  counts: List<Counts>,
  matched: Size,
  // For each record of a group, the position of its cell, if it's in one.
  reference_cells: List<Size?>,
  pool_cells: List<Size?>,
}

// Whether these are final cells of this table, with its records rightly placed and counted.
spec fn are_final(crosstab: Crosstab, final: FinalCells) -> Bool {
  (every block in final.blocks { is_named_rightly(crosstab, block.tallies, block.bins) })
    and are_in_blocks(crosstab.reference_tallies, final.reference_cells, final.blocks)
    and are_in_blocks(crosstab.pool_tallies, final.pool_cells, final.blocks)
    and (every position, tally in crosstab.reference_tallies {
      (final.reference_cells[position] is not none) == crosstab.reaches_pool(tally)
    })
    and final.counts.size == final.blocks.size
    and final.matched == final.counts.sum(cell => cell.reference)
    and every at, cell in final.counts {
      cell.reference == final.reference_cells.count(place => place == at)
        and cell.pool == final.pool_cells.count(place => place == at)
        and cell.pool > 0
    }
}

// Whether each record's place is the block that has its tally, or none if no block has.
spec fn are_in_blocks(record_tallies: [Size], places: [Size?], blocks: [Block]) -> Bool {
  places.size == record_tallies.size
    and (every place in places {
      if place is some(at) { at < blocks.size }
    })
    and every position, tally in record_tallies {
      (every at, block in blocks { (places[position] == at) == block.tallies.has(tally) })
        and (places[position] is not none) == any block in blocks { block.tallies.has(tally) }
    }
}

fn FinalCells.new(crosstab: Crosstab, widest: Widest, guide: Guide) -> FinalCells {
  proved require are_widest(crosstab, widest.cells)
  claim are_final(crosstab, result)

  blocks = cells.form(crosstab, widest, guide)
  reference_cells = place(crosstab.reference_tallies, crosstab, blocks)
  pool_cells = place(crosstab.pool_tallies, crosstab, blocks)
  in_reference = lottery.count_by_urn(reference_cells, blocks.size)
  in_pool = lottery.count_by_urn(pool_cells, blocks.size)
  counts =
    List.filled_by(blocks.size, at => Counts { reference: in_reference[at], pool: in_pool[at] })
  matched: Size = counts.sum(cell => cell.reference)
  FinalCells { blocks, counts, matched, reference_cells, pool_cells }
}

// Returns the cell of each record, given its tally.
fn place(record_tallies: [Size], crosstab: Crosstab, blocks: [Block]) -> List<Size?> {
  proved require are_apart(blocks)
  claim are_in_blocks(record_tallies, result, blocks)

  var cell_of_tally = List<Size?>.filled(crosstab.tallies.size, none)
  for at, block in blocks {
    spec before = cell_of_tally
    for done, member in block.tallies {
      invariant cell_of_tally.size == before.size and every tally, cell in cell_of_tally {
        if block.tallies[..done].has(tally) { cell == at } else { cell == before[tally] }
      }

      cell_of_tally[member] = at
    }
  }

  record_tallies.map(tally => cell_of_tally[tally])
}
