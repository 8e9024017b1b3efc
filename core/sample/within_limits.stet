// A draw with limits. A search plans the cells and each combination's count, and the seed only
// picks the records. The search isn't proved, so `follow_plan` checks its answer on every call.

part of sample

// Draws the largest sample that's found within the limits, or else the closest.
pub fn draw_within_limits(
  crosstab: Crosstab,
  widest: Widest,
  gap_limits: [F64?],
  tight_cap: TightCap?,
  seed: Int,
) -> Sample {
  proved require are_widest(crosstab, widest.cells)
  claim is_sample_of(crosstab, result)
  claim result.capped_at == tight_cap?.cap
  claim if tight_cap is some(tight) { result.drawn.size <= tight.cap }
  claim has_gap_limits(crosstab, result.balance, gap_limits)
  claim gives_own_shares(crosstab, result)

  plan = search.plan(crosstab, widest.minimum, gap_limits.map(limit => limit else 1.0), tight_cap)
  final = FinalCells(crosstab, widest, :planned(plan.cell_of))
  follow_plan(crosstab, final, plan, gap_limits, tight_cap?.cap, seed)
}

// Whether there's a balance for each trait, with its name and its limit.
pub spec fn has_gap_limits(crosstab: Crosstab, balance: [Balance], gap_limits: [F64?]) -> Bool {
  balance.size == crosstab.axes.size and every axis, one in balance {
    axis < gap_limits.size
      and identical(one.gap_limit, gap_limits[axis])
      and one.name == crosstab.axes[axis].name
  }
}

// Whether each combination with reference records in a cell gave its own share.
pub spec fn gives_own_shares(crosstab: Crosstab, sample: Sample) -> Bool {
  every position, tally in crosstab.reference_tallies {
    if sample.reference_cells.get(position) is some(some(_)) {
      gives_own_share(crosstab, tally, sample.drawn, matched_in(sample.cells))
    }
  }
}

// Whether a tally gave its own share of the sample, rounded down, or all of its pool records.
pub spec fn gives_own_share(crosstab: Crosstab, tally: Size, drawn: [Size], matched: Int) -> Bool {
  given = crosstab.drawn_from(tally, drawn)
  tally < crosstab.tallies.size
    and (given == crosstab.tallies[tally].counts.pool
      or (given + 1) * matched > drawn.size * crosstab.tallies[tally].counts.reference)
}

// Draws what the plan says from each combination, and panics if that breaks a rule.
fn follow_plan(
  crosstab: Crosstab,
  take final: FinalCells,
  plan: Plan,
  gap_limits: [F64?],
  capped_at: Int?,
  seed: Int,
) -> Sample {
  proved require are_final(crosstab, final)
  claim is_sample_of(crosstab, result)
  claim result.drawn.size == plan.size and result.capped_at == capped_at
  claim has_gap_limits(crosstab, result.balance, gap_limits)
  claim gives_own_shares(crosstab, result)

  if not is_in_pool(crosstab, plan) { panic("a plan asks for records that the pool has") }

  var rng = random.new(seed)
  drawn = lottery.pick(crosstab.pool_tallies.map(tally => some(tally)), plan.given, edit rng)
  places = drawn.map(position => final.pool_cells[position])
  quotas = lottery.count_by_urn(places, final.counts.size).map(count => Int(count))
  balance = List.filled_by(crosstab.axes.size, axis => {
    balances.measure(crosstab, axis, drawn, gap_limits[axis], plan.stopped_by.has(axis))
  })

  if not places.all(place => place is not none) { panic("a plan draws only from its cells") }
  if not keeps_cell_shares(final, quotas, plan.size) { panic("a plan gives each cell its share") }
  if not keeps_own_shares(crosstab, final, plan) { panic("a plan keeps each combination's share") }
  if capped_at is none and not is_stopped(final, balance, plan.size) {
    panic("the cap, a limit or a cell stopped the sample")
  }

  // Each tally gave just what the plan said, so the check of the plan holds for the records too.
  prove every at, given in plan.given { given == crosstab.drawn_from(at, drawn) }
  prove every position, tally in crosstab.reference_tallies {
    if final.reference_cells[position] is not none {
      gives_own_share(crosstab, tally, drawn, final.matched)
    }
  }

  shortages = list_shortages(crosstab, final, plan.size)
  assemble(crosstab, final, drawn, quotas, balance, shortages, capped_at)
}

// Whether the plan's counts add up to its size, and each combination has that many pool records.
fn is_in_pool(crosstab: Crosstab, plan: Plan) -> Bool {
  plan.given.sum() == plan.size > 0
    and plan.given.size == crosstab.tallies.size
    and every at, tally in crosstab.tallies { 0 <= plan.given[at] <= tally.counts.pool }
}

// Whether each cell gave its share to within one record, and its pool holds the whole share.
fn keeps_cell_shares(final: FinalCells, quotas: [Int], size: Size) -> Bool {
  every at, cell in final.counts {
    (quotas[at] * final.matched - size * cell.reference).abs() < final.matched
      and size * cell.reference <= cell.pool * final.matched
  }
}

// Whether the plan has each combination in a cell give its own share, rounded down, or all it has.
fn keeps_own_shares(crosstab: Crosstab, final: FinalCells, plan: Plan) -> Bool {
  final.blocks.all(block => {
    block.tallies.all(at => {
      (counts, given) = (crosstab.tallies[at].counts, plan.given[at])
      given == counts.pool or (given + 1) * final.matched > plan.size * counts.reference
    })
  })
}

// Whether a trait's limit or a cell's pool accounts for the sample being no larger.
fn is_stopped(final: FinalCells, balance: [Balance], size: Size) -> Bool {
  balance.any(one => one.stopped_sample and one.gap_limit is not none)
    or final.counts.any(cell => quota.capacity(cell, final.matched) == size)
}

fn list_shortages(crosstab: Crosstab, final: FinalCells, size: Size) -> List<Shortage> {
  // A shortfall is counted in whole parts of a record, so that equal ones tie exactly.
  var short = List<(Int, Size)>()
  for block in final.blocks {
    for tally in block.tallies {
      counts = crosstab.tallies[tally].counts
      shortfall = size * counts.reference - counts.pool * final.matched
      if shortfall > 0 { short.push((shortfall, tally)) }
    }
  }

  short.sort_by(((shortfall, tally)) => (-shortfall, crosstab.tallies[tally].bins[..]))
  short.map(((_, tally)) => {
    counts = crosstab.tallies[tally].counts
    Shortage {
      bins: crosstab.labels(tally),
      share: F64(size * counts.reference) / F64(final.matched),
      pool: counts.pool,
    }
  })
}
