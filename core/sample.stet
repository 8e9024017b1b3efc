// Draws a sample from the final cells. The claims on Sample are the package's main promises.

import random { Rng }
import ./balance as balances { Balance }
import ./cells { Block, are_apart, has_pool }
import ./crosstab { Crosstab }
import ./lottery
import ./quota { Counts, can_supply, is_proportional }
import ./report
import ./search { Plan }

// A final cell, and how many records of each group are in it.
pub data Cell {
  // For each trait, the bins that the cell covers. There are several where bins were merged.
  bins: List<List<Text>>,
  reference: Size,
  pool: Size,
  drawn: Int,
  // The size of the largest sample whose share this cell's pool could supply.
  capacity: Int,
}

// A reference record with no counterpart in the pool, and its bin for each trait.
pub data Unmatched { position: Size, bins: List<Text> }

// A combination in a cell whose pool is less than its exact share of the sample.
pub data Shortage { bins: List<Text>, share: F64, pool: Size }

pub type Sample {
  // The positions in the pool of the records that were drawn, in rising order.
  pub readonly drawn: List<Size>,
  pub readonly cells: List<Cell>,
  // For each trait, how close the pool and the sample are to the reference group.
  pub readonly balance: List<Balance>,
  // The reference records that the sample doesn't stand for, in their own order.
  pub readonly unmatched: List<Unmatched>,
  // The people to recruit, with the largest shortfall first. It's empty unless a trait has a limit.
  pub readonly shortages: List<Shortage>,
  // The cap, if it held the sample back, which is when the study would have drawn more without it.
  pub readonly capped_at: Int?,
  // For each record of a group, the position of its cell in `cells`, if it's in one.
  pub readonly reference_cells: List<Size?>,
  pub readonly pool_cells: List<Size?>,
}
  // No record is drawn twice, and each comes from a cell.
  claim every later in 0..@drawn.size {
    every earlier in 0..later { @drawn[earlier] < @drawn[later] }
  }
  claim every position in @drawn {
    position < @pool_cells.size and @pool_cells[position] is some(at) and at < @cells.size
  }
  // A cell's counts are those of its records.
  claim every at, cell in @cells {
    cell.reference == @reference_cells.count(place => place == at)
      and cell.pool == @pool_cells.count(place => place == at)
      and cell.drawn == @drawn.count(position => @pool_cells.get(position) == some(some(at)))
  }
  // Each cell gets its proportional count to within one record.
  claim every cell in @cells {
    is_proportional(cell.drawn, cell.reference, @drawn.size, matched_in(@cells))
  }
  // Each cell's capacity is exact, and the sample is as large as the smallest of them, unless the
  // cap or a trait's limit is named as what stopped it.
  claim every cell in @cells {
    can_supply(cell.counts(), cell.capacity, matched_in(@cells))
      and not can_supply(cell.counts(), cell.capacity + 1, matched_in(@cells))
  }
  claim every cell in @cells { @drawn.size <= cell.capacity }
  claim @capped_at is not none
    or (any balance in @balance { balance.stopped_sample and balance.gap_limit is not none })
    or any cell in @cells { @drawn.size == cell.capacity }
  // Each reference record is either in a cell or listed.
  claim every position, place in @reference_cells {
    if place is some(at) {
      at < @cells.size
    } else {
      @unmatched.any(record => record.position == position)
    }
  }
  claim every record in @unmatched {
    record.position < @reference_cells.size and @reference_cells[record.position] is none
  }

// How many reference records are in cells.
pub spec fn matched_in(cells: [Cell]) -> Int { cells.sum(cell => cell.reference) }

fn Cell.counts(self) -> Counts { Counts { reference: @reference, pool: @pool } }

// Whether each record's place is the block that has its tally, or none if no block has.
pub spec fn are_in_blocks(record_tallies: [Size], places: [Size?], blocks: [Block]) -> Bool {
  places.size == record_tallies.size
    and (every place in places {
      if place is some(at) { at < blocks.size }
    })
    and every position, tally in record_tallies {
      (every at, block in blocks { (places[position] == at) == block.tallies.has(tally) })
        and (places[position] is not none) == any block in blocks { block.tallies.has(tally) }
    }
}

// Whether a tally gave its own share of the sample, rounded down, or all of its pool records.
pub spec fn gives_own_share(crosstab: Crosstab, tally: Size, drawn: [Size], matched: Int) -> Bool {
  given = crosstab.drawn_from(tally, drawn)
  tally < crosstab.tallies.size
    and (given == crosstab.tallies[tally].counts.pool
      or (given + 1) * matched > drawn.size * crosstab.tallies[tally].counts.reference)
}

// Draws from these final cells. There's a plan if any trait has a limit, and a cap if that holds
// the sample back.
pub fn from_blocks(
  crosstab: Crosstab,
  blocks: [Block],
  gap_limits: [F64?],
  plan: Plan?,
  capped_at: Int?,
  seed: Int,
) -> Sample {
  require not blocks.is_empty()
  proved require are_apart(blocks)
  proved require if capped_at is some(cap) { cap > 0 }
  claim result.cells.size == blocks.size
    and every at, block in blocks { result.cells[at].bins == block.bins }
  claim are_in_blocks(crosstab.reference_tallies, result.reference_cells, blocks)
  claim are_in_blocks(crosstab.pool_tallies, result.pool_cells, blocks)
  claim result.capped_at == capped_at
  claim if plan is some(planned) {
    result.drawn.size == planned.size
  } else {
    (if capped_at is some(cap) { result.drawn.size <= cap })
      and (capped_at == result.drawn.size
        or any cell in result.cells { result.drawn.size == cell.capacity })
  }

  claim lists_unplaced(crosstab, result.reference_cells, result.unmatched)
  claim if every block in blocks { has_pool(crosstab, block.tallies) } {
    not result.drawn.is_empty()
      and every cell in result.cells { cell.reference > 0 and cell.pool > 0 }
  }

  claim result.balance.size == crosstab.axes.size and every axis, balance in result.balance {
    axis < gap_limits.size
      and identical(balance.gap_limit, gap_limits[axis])
      and balance.name == crosstab.axes[axis].name
  }

  claim if plan is not none {
    every block in blocks {
      every tally in block.tallies {
        gives_own_share(crosstab, tally, result.drawn, matched_in(result.cells))
      }
    }
  }

  reference_cells = place(crosstab.reference_tallies, crosstab, blocks)
  pool_cells = place(crosstab.pool_tallies, crosstab, blocks)
  in_reference = lottery.count_by_urn(reference_cells, blocks.size)
  in_pool = lottery.count_by_urn(pool_cells, blocks.size)
  counts =
    List.filled_by(blocks.size, at => Counts { reference: in_reference[at], pool: in_pool[at] })
  matched: Size = counts.sum(cell => cell.reference)

  var rng = random.new(seed)
  (drawn, quotas) = if plan is some(planned) {
    if not keeps_own_shares(crosstab, blocks, planned, matched) {
      panic("a plan keeps each combination's share")
    }

    draw_by_combination(crosstab, planned, pool_cells, counts, matched, edit rng)
  } else {
    draw_by_cell(pool_cells, counts, matched, capped_at, edit rng)
  }

  cells = List.filled_by(blocks.size, at => Cell {
    bins: blocks[at].bins,
    reference: counts[at].reference,
    pool: counts[at].pool,
    drawn: quotas[at],
    capacity: quota.capacity(counts[at], matched),
  })

  unmatched = list_unmatched(crosstab, reference_cells)
  balance = List.filled_by(
    crosstab.axes.size,
    axis => balances.measure(
      crosstab,
      axis,
      drawn,
      gap_limits[axis],
      plan?.stopped_by.has(axis) else false,
    ),
  )
  var shortages = List<Shortage>()
  if plan is not none {
    shortages = list_shortages(crosstab, blocks, drawn.size, matched)
    is_explained = capped_at is not none
      or balance.any(one => one.stopped_sample and one.gap_limit is not none)
      or cells.any(cell => cell.capacity == drawn.size)
    if not is_explained { panic("the cap, a limit or a cell stopped the sample") }
  }

  Sample { drawn, cells, balance, unmatched, shortages, capped_at, reference_cells, pool_cells }
}

// Whether these records are each drawn once, and give each cell its quota, which is its share.
spec fn fills_cells(
  drawn: [Size],
  quotas: [Int],
  pool_cells: [Size?],
  counts: [Counts],
  matched: Int,
) -> Bool {
  (every later in 0..drawn.size {
    every earlier in 0..later { drawn[earlier] < drawn[later] }
  })
    and (every position in drawn {
      position < pool_cells.size and pool_cells[position] is not none
    })
    and quotas.size == counts.size
    and every at, cell in counts {
      quotas[at] == drawn.count(position => pool_cells.get(position) == some(some(at)))
        and is_proportional(quotas[at], cell.reference, drawn.size, matched)
        and can_supply(cell, drawn.size, matched)
    }
}

// Draws as many records as the cells can supply, up to the cap. Returns them, and how many each
// cell gave.
fn draw_by_cell(
  pool_cells: [Size?],
  counts: [Counts],
  matched: Size,
  cap: Int?,
  edit rng: Rng,
) -> (List<Size>, List<Int>) {
  proved require every at, cell in counts { cell.pool == pool_cells.count(place => place == at) }
  claim fills_cells(result.0, result.1, pool_cells, counts, matched)
  claim if cap is some(most) { result.0.size <= most }
  claim if cap != 0 and every cell in counts { cell.pool > 0 } { not result.0.is_empty() }
  claim cap == result.0.size
    or any cell in counts { not can_supply(cell, result.0.size + 1, matched) }

  supplied = quota.largest_size(counts, matched)
  size = min(supplied, cap else supplied)
  quotas = quota.apportion(counts, size, matched, count => rng.below(count))
  (lottery.pick(pool_cells, quotas, edit rng), quotas)
}

// Draws what the plan says from each combination. Returns the records, and how many each cell gave.
// The search that made the plan isn't proved, so its answer is checked here.
fn draw_by_combination(
  crosstab: Crosstab,
  plan: Plan,
  pool_cells: [Size?],
  counts: [Counts],
  matched: Size,
  edit rng: Rng,
) -> (List<Size>, List<Int>) {
  claim fills_cells(result.0, result.1, pool_cells, counts, matched)
  claim result.0.size == plan.size > 0 and plan.given.size == crosstab.tallies.size
  claim every at, count in plan.given { count == crosstab.drawn_from(at, result.0) }

  can_be_drawn = plan.given.sum() == plan.size > 0
    and plan.given.size == crosstab.tallies.size
    and every at, tally in crosstab.tallies { 0 <= plan.given[at] <= tally.counts.pool }
  if not can_be_drawn { panic("a plan asks for records that the pool has") }

  drawn = lottery.pick(crosstab.pool_tallies.map(tally => some(tally)), plan.given, edit rng)
  places = drawn.map(position => pool_cells[position])
  quotas = lottery.count_by_urn(places, counts.size).map(count => Int(count))
  is_fair = places.all(place => place is not none) and every at, cell in counts {
    (quotas[at] * matched - plan.size * cell.reference).abs() < matched
      and plan.size * cell.reference <= cell.pool * matched
  }

  if not is_fair { panic("a plan gives each cell its share") }
  (drawn, quotas)
}

// Whether the plan has each combination in a cell give its own share, rounded down, or all it has.
fn keeps_own_shares(crosstab: Crosstab, blocks: [Block], plan: Plan, matched: Size) -> Bool {
  blocks.all(block => {
    block.tallies.all(at => {
      counts = crosstab.tallies[at].counts
      plan.given[at] == counts.pool or (plan.given[at] + 1) * matched > plan.size * counts.reference
    })
  })
}

// Returns the cell of each record, given its tally.
fn place(record_tallies: [Size], crosstab: Crosstab, blocks: [Block]) -> List<Size?> {
  proved require are_apart(blocks)
  claim are_in_blocks(record_tallies, result, blocks)
  claim every cell in result {
    if cell is some(at) { at < blocks.size }
  }

  var cell_of_tally = List<Size?>.filled(crosstab.tallies.size, none)
  for at, block in blocks {
    spec before = cell_of_tally
    for done, member in block.tallies {
      invariant cell_of_tally.size == before.size and every tally, cell in cell_of_tally {
        if block.tallies[..done].has(tally) { cell == at } else { cell == before[tally] }
      }

      cell_of_tally[member] = at
    }
  }

  record_tallies.map(tally => cell_of_tally[tally])
}

// Whether a list has just the reference records that are in no cell, in order and with their names.
pub spec fn lists_unplaced(crosstab: Crosstab, places: [Size?], listed: [Unmatched]) -> Bool {
  (every position, cell in places {
    if cell is none { listed.any(record => record.position == position) }
  })
    and (every record in listed {
      record.position < places.size
        and places[record.position] is none
        and record.position < crosstab.reference_tallies.size
        and record.bins == crosstab.names(crosstab.reference_tallies[record.position])
    })
    and every at in 1..listed.size { listed[at - 1].position < listed[at].position }
}

// Lists the reference records that are in no cell.
pub fn list_unmatched(crosstab: Crosstab, reference_cells: [Size?]) -> List<Unmatched> {
  claim lists_unplaced(crosstab, reference_cells, result)

  var unmatched = List<Unmatched>()
  for position, cell in reference_cells {
    if cell is none {
      unmatched.push(Unmatched {
        position,
        bins: crosstab.labels(crosstab.reference_tallies[position]),
      })
    }
  }

  unmatched
}

fn list_shortages(
  crosstab: Crosstab,
  blocks: [Block],
  size: Size,
  matched: Size,
) -> List<Shortage> {
  // A shortfall is counted in whole parts of a record, so that equal ones tie exactly.
  var short = List<(Int, Size)>()
  for block in blocks {
    for tally in block.tallies {
      counts = crosstab.tallies[tally].counts
      shortfall = size * counts.reference - counts.pool * matched
      if shortfall > 0 { short.push((shortfall, tally)) }
    }
  }

  short.sort_by(((shortfall, tally)) => (-shortfall, crosstab.tallies[tally].bins[..]))
  short.map(((_, tally)) => {
    counts = crosstab.tallies[tally].counts
    Shortage {
      bins: crosstab.labels(tally),
      share: F64(size * counts.reference) / F64(matched),
      pool: counts.pool,
    }
  })
}

// Returns the names of the traits whose limits kept the sample from being larger. If there are
// none, there's a bottleneck, or the cap held the sample back.
pub fn Sample.stopped_by(self) -> List<Text> {
  @balance.filter(balance => balance.stopped_sample).map(balance => balance.name)
}

// Returns the cells that couldn't supply their share of a sample one record larger. With no limits,
// there's always at least one, unless the cap held the sample back.
pub fn Sample.bottlenecks(self) -> List<Cell> {
  claim not result.is_empty() or not @stopped_by().is_empty() or @capped_at is not none
  claim result
    == @cells.filter(cell => not can_supply(cell.counts(), @drawn.size + 1, matched_in(@cells)))

  @cells.filter(cell => cell.capacity == @drawn.size)
}

// Describes the cells, the bottlenecks, the balance and the unmatched records in plain text.
pub fn Sample.report(self) -> Text { report.describe(self) }
