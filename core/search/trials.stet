// Chooses the cells and the counts for one size.
//
// Wide cells leave the most choice of counts, so they're what usually decides whether a size works.
// They're divided afterward, for the size that's drawn, as far as the limits allow.

part of search

// The best counts that were found for some cells, their gaps, and how far those are over the limits
// in all.
type Trial { cells: List<Tallies>, candidate: Candidate, gaps: List<F64>, excess: F64 }

fn Trial.size(self) -> Size { @candidate.allotment.size }
fn Trial.is_within(self) -> Bool { @excess == 0.0 }

// Whether it would be within its limits if so many records were in other bins.
fn Trial.is_near(self, records: Int) -> Bool { @excess * F64(@size()) <= F64(records) }

// Returns the first trial of this size that meets these limits, or else the closest.
fn Search.try_size(self, size: Size, limits: [F64]) -> Trial {
  claim result.size() == size

  wide = @try_wide(size, limits)
  if wide.is_within() or not wide.is_near(@effort.rounding) { return wide }

  fine = @try_fine(size, limits)
  if fine.excess < wide.excess { fine } else { wide }
}

// Tries cells that are divided along the tightest trait alone.
//
// If that trait has to merge, it matters which of its bins stand in for a short one. Counts that
// meet the limits with no division at all show which ones can, so the groupings follow those.
fn Search.try_wide(self, size: Size, limits: [F64]) -> Trial {
  claim result.size() == size

  tightest = @finest_first[0]
  earlier = if @best is some(best) { @given(best.candidate) } else { [] }
  wide = @finest_cells(@merge_size(size), Preferences(@crosstab, [tightest]))
  var closest = @try_cells(wide, size, limits, earlier)
  has_choice = closest.cells.any(cell => {
    cell.any(at => @crosstab.bin(at, tightest) != @crosstab.bin(cell[0], tightest))
  })

  if closest.is_within() or not has_choice or @effort.groupings == 0 { return closest }

  undivided = @try_cells(@widest.cells, size, limits, @given(closest.candidate))
  if not undivided.is_near(@widest.cells.size) { return closest }

  divider = @divider(size, @given(undivided.candidate))
  var seen = Set.of([closest.cells]), lot = random.new(size)
  for round in 0..@effort.groupings {
    // Each round strays further from the cuts that fit best.
    formed = divider.keep_fine_by(@widest.cells, cuts => lot.below(min(cuts, round + 1)))
    if seen.has(formed) { continue }

    seen.add(formed)
    trial = @try_cells(formed, size, limits, divider.given)
    if trial.is_within() { return trial }
    if trial.excess < closest.excess { closest = trial }
  }

  closest
}

// Tries cells that are divided as far as they can be.
//
// A bin that's short in one part of the table may have records to spare in another. So after each
// miss, the bins that came out short are preferred as stand-ins, and the cells are formed again.
fn Search.try_fine(self, size: Size, limits: [F64]) -> Trial {
  claim result.size() == size

  var preferences = Preferences(@crosstab, @finest_first)
  var closest: Trial? = none, last_cells = List<Tallies>()
  for _ in 0..@effort.rounds {
    formed = @finest_cells(size, preferences)
    if formed == last_cells { break }

    trial = @try_cells(formed, size, limits)
    if trial.is_within() { return trial }

    last_cells = formed
    var at = 0
    for edit bins in preferences.demand {
      for edit demand in bins {
        demand -= trial.candidate.surpluses[at]
        at += 1
      }
    }

    if trial.excess < (closest?.excess else F64.infinity()) { closest = trial }
  }

  closest else panic("there's at least one round")
}

// Divides the widest cells for as long as no part would be sparse at this size.
fn Search.finest_cells(self, size: Size, take preferences: Preferences) -> List<Tallies> {
  formed = cells.divide_widest(@crosstab, @widest, :finest(size, preferences))

  // That cuts an any-of list only in its order, so the tightest trait may have cuts left. No counts
  // have been chosen yet to rank those by. With counts of zero, each half is short by its whole
  // share, so the cut that fits best is the one that divides the reference records most evenly.
  @divider(size, List.filled(@crosstab.tallies.size, 0)).keep_fine(formed)
}

// Looks for counts that meet the limits in these cells, starting near any `earlier` ones.
fn Search.try_cells(
  self,
  take formed: List<Tallies>,
  size: Size,
  limits: [F64],
  earlier: [Int] = [],
) -> Trial {
  claim result.size() == size

  var lot = random.new(0)
  start = Allotment.new(@crosstab, formed, size, edit lot, earlier)
  candidate = balancing.repair(@crosstab, start, @allowed(limits, size))
  gaps =
    candidate.distances.map(distance => gap_of(distance, @crosstab.reference_tallies.size, size))
  Trial { cells: formed, candidate, gaps, excess: excess_of(gaps, limits) }
}

fn excess_of(gaps: [F64], limits: [F64]) -> F64 {
  var excess = 0.0
  for axis, gap in gaps { excess += max(gap - limits[axis], 0.0) }
  excess
}

// Divides a trial's cells wherever the parts are found to meet the limits too.
fn Search.refine(self, take trial: Trial) -> Trial {
  claim result.size() == trial.size()

  size = trial.size()
  finest = @try_fine(size, @limits)
  var best = if finest.is_within() { finest } else { trial }

  // New parts go to the end, so that if the tries run out, every cell has had its turn.
  var at: Size = 0, tries = @effort.refinements
  var divider = @divider(size, @given(best.candidate))
  while at < best.cells.size and tries > 0 {
    var is_divided = false
    for parts in divider.divisions(best.cells[at]).first_items(tries) {
      tries -= 1
      finer =
        @try_cells(best.cells[..at] + best.cells[at + 1..] + parts, size, @limits, divider.given)
      if finer.is_within() {
        divider.given = @given(finer.candidate)
        (best, is_divided) = (finer, true)
        break
      }
    }

    if not is_divided { at += 1 }
  }

  best
}

// How many records each tally gives.
fn Search.given(self, candidate: Candidate) -> List<Int> {
  var given = List<Int>.filled(@crosstab.tallies.size, 0)
  for portion in candidate.allotment.portions { given[portion.tally] = portion.gives.count }
  given
}

fn Search.divider(self, size: Size, take given: List<Int>) -> Divider {
  Divider {
    crosstab: @crosstab,
    widest: @widest,
    finest_first: @finest_first,
    size,
    given,
    merge_size: @merge_size(size),
  }
}

// The size that the tightest trait may merge for, in a sample of this size.
fn Search.merge_size(self, size: Size) -> Size { max(size, @uncapped_size) }

fn Search.allowed(self, limits: [F64], size: Size) -> List<Int> {
  limits.map(limit => @bounds.allowed(limit, size))
}
