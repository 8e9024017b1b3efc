// Chooses the cells and the counts for one size.

part of search

// The best counts that were found for some cells, their gaps, and how far those are over the limits
// in all.
type Trial { cells: List<Cell>, candidate: Candidate, gaps: List<F64>, excess: F64 }

fn Trial.size(self) -> Size { @candidate.allotment.size }
fn Trial.is_within(self) -> Bool { @excess == 0.0 }

// Returns the first trial of this size that meets these limits, or else the closest.
//
// A bin that's short in one part of the table may have records to spare in another. So after each
// miss, the bins that came out short are preferred as stand-ins, and the cells are formed again.
fn Search.try_size(self, size: Size, limits: [F64]) -> Trial {
  claim result.size() == size

  var preferences = Preferences(@crosstab, @finest_first)
  var closest: Trial? = none, last_cells = List<Cell>()
  for _ in 0..@rounds {
    formed = @form(size, preferences)
    if formed == last_cells { break }

    trial = @balance(formed, size, limits)
    if trial.is_within() { return trial }

    last_cells = formed
    var at = 0
    for edit bins in preferences.demand {
      for edit demand in bins {
        demand -= trial.candidate.surpluses[at]
        at += 1
      }
    }

    if trial.excess < (closest?.excess else F64.infinity()) { closest = trial }
  }

  closest else panic("there's at least one round")
}

fn Search.form(self, size: Size, take preferences: Preferences) -> List<Cell> {
  formed = cells.final_cells(@crosstab, @minimum, size, :finest(preferences))
  @divider(size, List.filled(@crosstab.tallies.size, 0)).keep_fine(formed)
}

fn Search.balance(self, take formed: List<Cell>, size: Size, limits: [F64]) -> Trial {
  claim result.size() == size

  var lot = random.new(0)
  start = Allotment.new(@crosstab, formed, size, edit lot)
  candidate = balancing.repair(@crosstab, start, @allowed(limits, size))
  gaps =
    candidate.distances.map(distance => gap_of(distance, @crosstab.reference_tallies.size, size))
  var excess = 0.0
  for axis, gap in gaps { excess += max(gap - limits[axis], 0.0) }
  Trial { cells: formed, candidate, gaps, excess }
}

// Divides a trial's cells wherever the parts are found to meet the limits too.
fn Search.refine(self, take trial: Trial) -> Trial {
  claim result.size() == trial.size()

  size = trial.size()
  var best = trial, at: Size = 0, tries = @refinements
  while at < best.cells.size and tries > 0 {
    divisions = @divider(size, @given(best.candidate)).divisions(best.cells[at])
    others = best.cells[..at] + best.cells[at + 1..]
    at += 1
    for parts in divisions.first_items(tries) {
      tries -= 1
      finer = @balance(others + parts, size, @limits)
      if finer.is_within() {
        best = finer
        at -= 1
        break
      }
    }
  }

  best
}

// How many records each tally gives.
fn Search.given(self, candidate: Candidate) -> List<Int> {
  var counts = List<Int>.filled(@crosstab.tallies.size, 0)
  for portion in candidate.allotment.portions { counts[portion.tally] = portion.gives.count }
  counts
}

fn Search.divider(self, size: Size, take given: List<Int>) -> Divider {
  Divider {
    crosstab: @crosstab,
    minimums: @minimums,
    matched: @matched,
    finest_first: @finest_first,
    size,
    given,
  }
}

fn Search.allowed(self, limits: [F64], size: Size) -> List<Int> {
  limits.map(limit => @bounds.allowed(limit, size))
}
