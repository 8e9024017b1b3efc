// Draws a sample from the final cells. The claims on Sample are the package's main promises.
//
// There are two kinds of draw, in sample/without_limits.stet and sample/within_limits.stet. Each
// forms its cells, picks its records, and has `assemble` make the Sample.

import random
import ./balance as balances { Balance }
import ./cells { Block, Guide, Preferences, Widest, are_apart, are_widest, is_named_rightly }
import ./crosstab { Crosstab }
import ./lottery
import ./quota { Counts, TightCap, can_supply, is_proportional }
import ./report
import ./rules { covers, is_permitted }
import ./search { Plan }

part sample/final_cells, sample/without_limits, sample/within_limits

// A final cell, and how many records of each group are in it.
pub data Cell {
  // For each trait, the bins that the cell covers. There are several where bins were merged.
  bins: List<List<Text>>,
  reference: Size,
  pool: Size,
  drawn: Int,
  // The size of the largest sample whose share this cell's pool could supply.
  capacity: Int,
}

// A reference record with no counterpart in the pool, and its bin for each trait.
pub data Unmatched { position: Size, bins: List<Text> }

// A combination in a cell whose pool is less than its exact share of the sample.
pub data Shortage { bins: List<Text>, share: F64, pool: Size }

pub type Sample {
  // The positions in the pool of the records that were drawn, in rising order.
  pub readonly drawn: List<Size>,
  pub readonly cells: List<Cell>,
  // For each trait, how close the pool and the sample are to the reference group.
  pub readonly balance: List<Balance>,
  // The reference records that the sample doesn't stand for, in their own order.
  pub readonly unmatched: List<Unmatched>,
  // The people to recruit, with the largest shortfall first. It's empty unless a trait has a limit.
  pub readonly shortages: List<Shortage>,
  // The cap, if it held the sample back, which is when the study would have drawn more without it.
  pub readonly capped_at: Int?,
  // For each record of a group, the position of its cell in `cells`, if it's in one.
  pub readonly reference_cells: List<Size?>,
  pub readonly pool_cells: List<Size?>,
}
  // No record is drawn twice, and each comes from a cell.
  claim every later in 0..@drawn.size {
    every earlier in 0..later { @drawn[earlier] < @drawn[later] }
  }
  claim every position in @drawn {
    position < @pool_cells.size and @pool_cells[position] is some(at) and at < @cells.size
  }
  // A cell's counts are those of its records.
  claim every at, cell in @cells {
    cell.reference == @reference_cells.count(place => place == at)
      and cell.pool == @pool_cells.count(place => place == at)
      and cell.drawn == @drawn.count(position => @pool_cells.get(position) == some(some(at)))
  }
  // Each cell gets its proportional count to within one record.
  claim every cell in @cells {
    is_proportional(cell.drawn, cell.reference, @drawn.size, matched_in(@cells))
  }
  // Each cell's capacity is exact, and the sample is as large as the smallest of them, unless the
  // cap or a trait's limit is named as what stopped it.
  claim every cell in @cells {
    can_supply(cell.counts(), cell.capacity, matched_in(@cells))
      and not can_supply(cell.counts(), cell.capacity + 1, matched_in(@cells))
  }
  claim every cell in @cells { @drawn.size <= cell.capacity }
  claim @capped_at is not none
    or (any balance in @balance { balance.stopped_sample and balance.gap_limit is not none })
    or any cell in @cells { @drawn.size == cell.capacity }
  // Each reference record is either in a cell or listed.
  claim every position, place in @reference_cells {
    if place is some(at) {
      at < @cells.size
    } else {
      @unmatched.any(record => record.position == position)
    }
  }
  claim every record in @unmatched {
    record.position < @reference_cells.size and @reference_cells[record.position] is none
  }

// How many reference records are in cells.
pub spec fn matched_in(cells: [Cell]) -> Int { cells.sum(cell => cell.reference) }

fn Cell.counts(self) -> Counts { Counts { reference: @reference, pool: @pool } }

// Whether a sample's cells are permitted merges of this table's bins, with just the records that
// they cover, and it lists the reference records that no merge could have placed.
pub spec fn is_sample_of(crosstab: Crosstab, sample: Sample) -> Bool {
  not sample.drawn.is_empty()
    and (any place in sample.reference_cells { place is not none })
    and (every cell in sample.cells {
      cell.reference > 0
        and cell.pool > 0
        and cell.bins.size == crosstab.axes.size
        and every at, axis in crosstab.axes { is_permitted(cell.bins[at], axis.merges) }
    })
    and are_covered(crosstab, crosstab.reference_tallies, sample.reference_cells, sample.cells)
    and are_covered(crosstab, crosstab.pool_tallies, sample.pool_cells, sample.cells)
    and (every position, tally in crosstab.reference_tallies {
      (sample.reference_cells[position] is not none) == crosstab.reaches_pool(tally)
    })
    and lists_unplaced(crosstab, sample.reference_cells, sample.unmatched)
}

// Whether each record's place is the cell that covers its tally, or none if no cell does.
pub spec fn are_covered(
  crosstab: Crosstab,
  record_tallies: [Size],
  places: [Size?],
  cells: [Cell],
) -> Bool {
  places.size == record_tallies.size
    and (every place in places {
      if place is some(at) { at < cells.size }
    })
    and every position, tally in record_tallies {
      tally < crosstab.tallies.size and every at, cell in cells {
        (places[position] == at) == covers(cell.bins, crosstab.names(tally))
      }
    }
}

// Whether these records are each drawn once, and give each cell its quota, which is its share.
spec fn fills_cells(drawn: [Size], quotas: [Int], final: FinalCells) -> Bool {
  (every later in 0..drawn.size {
    every earlier in 0..later { drawn[earlier] < drawn[later] }
  })
    and (every position in drawn {
      position < final.pool_cells.size and final.pool_cells[position] is not none
    })
    and quotas.size == final.counts.size
    and every at, cell in final.counts {
      quotas[at] == drawn.count(position => final.pool_cells.get(position) == some(some(at)))
        and is_proportional(quotas[at], cell.reference, drawn.size, final.matched)
        and can_supply(cell, drawn.size, final.matched)
    }
}

// Makes the sample of the records that were drawn. `quotas` has how many each cell gave.
fn assemble(
  crosstab: Crosstab,
  take final: FinalCells,
  take drawn: List<Size>,
  quotas: [Int],
  take balance: List<Balance>,
  take shortages: List<Shortage>,
  capped_at: Int?,
) -> Sample {
  proved require are_final(crosstab, final), fills_cells(drawn, quotas, final), drawn.size > 0
  proved require capped_at is not none
    or (any one in balance { one.stopped_sample and one.gap_limit is not none })
    or any cell in final.counts { not can_supply(cell, drawn.size + 1, final.matched) }
  claim is_sample_of(crosstab, result)
  claim result.drawn == drawn
    and identical(result.balance, balance)
    and result.capped_at == capped_at
  claim result.reference_cells == final.reference_cells
    and matched_in(result.cells) == final.matched
  claim if any cell in final.counts { not can_supply(cell, drawn.size + 1, final.matched) } {
    any cell in result.cells { drawn.size == cell.capacity }
  }

  FinalCells { blocks, counts, matched, reference_cells, pool_cells } = take final
  cells = List.filled_by(blocks.size, at => Cell {
    bins: blocks[at].bins,
    reference: counts[at].reference,
    pool: counts[at].pool,
    drawn: quotas[at],
    capacity: quota.capacity(counts[at], matched),
  })

  // The first cell has a reference record, so not all of them are unmatched.
  prove cells.size > 0 and cells[0].reference > 0
  unmatched = list_unmatched(crosstab, reference_cells)
  Sample { drawn, cells, balance, unmatched, shortages, capped_at, reference_cells, pool_cells }
}

// Whether a list has just the reference records that are in no cell, in order and with their names.
pub spec fn lists_unplaced(crosstab: Crosstab, places: [Size?], listed: [Unmatched]) -> Bool {
  (every position, cell in places {
    if cell is none { listed.any(record => record.position == position) }
  })
    and (every record in listed {
      record.position < places.size
        and places[record.position] is none
        and record.position < crosstab.reference_tallies.size
        and record.bins == crosstab.names(crosstab.reference_tallies[record.position])
    })
    and every at in 1..listed.size { listed[at - 1].position < listed[at].position }
}

// Lists the reference records that are in no cell.
pub fn list_unmatched(crosstab: Crosstab, reference_cells: [Size?]) -> List<Unmatched> {
  claim lists_unplaced(crosstab, reference_cells, result)

  var unmatched = List<Unmatched>()
  for position, cell in reference_cells {
    if cell is none {
      unmatched.push(Unmatched {
        position,
        bins: crosstab.labels(crosstab.reference_tallies[position]),
      })
    }
  }

  unmatched
}

// Returns the names of the traits whose limits kept the sample from being larger. If there are
// none, there's a bottleneck, or the cap held the sample back.
pub fn Sample.stopped_by(self) -> List<Text> {
  @balance.filter(balance => balance.stopped_sample).map(balance => balance.name)
}

// Returns the cells that couldn't supply their share of a sample one record larger. With no limits,
// there's always at least one, unless the cap held the sample back.
pub fn Sample.bottlenecks(self) -> List<Cell> {
  claim not result.is_empty() or not @stopped_by().is_empty() or @capped_at is not none
  claim result
    == @cells.filter(cell => not can_supply(cell.counts(), @drawn.size + 1, matched_in(@cells)))

  @cells.filter(cell => cell.capacity == @drawn.size)
}

// Describes the cells, the bottlenecks, the balance and the unmatched records in plain text.
pub fn Sample.report(self) -> Text { report.describe(self) }
