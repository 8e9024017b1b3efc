// Finds how large a sample can be within the limits, and what each combination gives to it.
//
// A size is tried by forming its cells and balancing them. One that fails doesn't rule out a larger
// one, which may round better, or have wider cells that leave more choice. So the search sweeps
// down from the top in ever finer steps, and bisects above each size that works. The sizes that
// work may be too few for a sweep to meet, so it then looks between those that came nearest.

import random
import ./allotment { Allotment }
import ./balance { gap_of }
import ./balancing { Candidate }
import ./bounds { Bounds }
import ./cells { Preferences, Widest, are_widest }
import ./crosstab { Crosstab, Tallies }
import ./dividing { Divider }
import ./quota { Counts, TightCap }

part search/effort, search/trials

pub data Plan {
  size: Size,
  // Each tally's cell, if it's in one.
  cell_of: List<Size?>,
  // How many records each tally gives.
  given: List<Int>,
  // The positions of the traits whose limits kept it from being larger, or that it's over.
  stopped_by: Set<Size>,
}

type Search {
  crosstab: read Crosstab,
  widest: Widest,
  limits: List<F64>,
  finest_first: List<Size>,
  effort: Effort,
  bounds: Bounds,
  // The most that the pool could supply with every permitted merge, or the cap if that's less.
  ceiling: Size,
  // What the study draws with no cap, if a cap holds it back, or else 0.
  uncapped_size: Size,
  // The gaps at each size that's been tried.
  tried: Map<Size, List<F64>> = Map(),
  // The largest trial that's within the limits, or else the closest.
  best: Trial? = none,
}
  claim are_widest(@crosstab, @widest.cells)
  claim if @best is some(best) { best.size() <= @ceiling }

// A tighter limit is kept finer, and equal limits go by the traits' order.
fn finest_first(limits: [F64]) -> List<Size> {
  List<Size>.filled_by(limits.size, at => at).sorted_by(at => limits[at])
}

// Plans the largest sample that it finds within the limits, or else the closest. It tries no size
// above the cap. Some reference record has to have a counterpart.
pub fn plan(
  crosstab: Crosstab,
  minimum: Counts,
  limits: [F64],
  tight_cap: TightCap? = none,
) -> Plan {
  proved require minimum.pool > 0
  claim if tight_cap is some(tight) { result.size <= tight.cap }

  (sorted, positions) = crosstab.sorted()
  var search = Search.new(sorted, minimum, limits, tight_cap)
  best = search.run()
  planned = if best.is_within() { search.finished_plan(best) } else { search.closest_plan(best) }
  Plan {
    ..planned,
    cell_of: positions.map(at => planned.cell_of[at]),
    given: positions.map(at => planned.given[at]),
  }
}

fn Search.new(crosstab: Crosstab, minimum: Counts, limits: [F64], tight_cap: TightCap?) -> Search {
  proved require minimum.pool > 0
  claim if tight_cap is some(tight) { result.ceiling <= tight.cap }

  widest = Widest.of(crosstab, minimum) else panic("some reference record has a counterpart")
  Search {
    crosstab,
    limits: copy limits,
    finest_first: finest_first(limits),
    effort: Effort(crosstab),
    bounds: Bounds.new(crosstab, widest.cells),
    ceiling: quota.up_to_cap(widest.capacity, tight_cap),
    uncapped_size: tight_cap?.uncapped_size else 0,
    widest,
  }
}

// Tries sizes until the effort is spent, and returns the best trial.
fn Search.run(edit self) -> Trial {
  claim result.size() <= old @ceiling

  budget = @effort.swept_sizes
  @sweep(:within_limits, budget)
  @close_in(budget + @effort.near_sizes)

  // If the draw is going to fail, half as many sizes again are tried for a closer sample to report.
  if @found() == 0 { @sweep(:closer, @tried.size + budget / 2) }

  @best else panic("a size is tried even if the limits rule them all out")
}

// Makes a trial that's within the limits as good as its size allows. Its cells are divided, its
// counts are evened out, and then its cells are divided wherever those counts happen to fit.
fn Search.finished_plan(self, trial: Trial) -> Plan {
  claim result.size == trial.size()

  size = trial.size()
  finer = @refine(trial)
  given = @given(balancing.polish(@crosstab, finer.candidate.allotment, @allowed(@limits, size)))
  finest = @divider(size, given).divide_freely(finer.cells)
  Plan { size, cell_of: @cell_of(finest), given, stopped_by: @stopped_by() }
}

// A trial that's over the limits is left as it is, since only its gaps will be reported.
fn Search.closest_plan(self, trial: Trial) -> Plan {
  claim result.size == trial.size()

  Plan {
    size: trial.size(),
    cell_of: @cell_of(trial.cells),
    given: @given(trial.candidate),
    stopped_by: @traits_over(trial.gaps),
  }
}

fn Search.cell_of(self, formed: [Tallies]) -> List<Size?> {
  var cell_of = List<Size?>.filled(@crosstab.tallies.size, none)
  for at, cell in formed {
    for tally in cell { cell_of[tally] = at }
  }

  cell_of
}

// The largest size that's known to have a sample within the limits, or 0.
fn Search.found(self) -> Size {
  if @best is some(best) and best.is_within() { best.size() } else { 0 }
}

// Which sizes a sweep tries: those that could be within the limits, or, once that has failed, those
// that could come closer than any has yet.
type Aim = within_limits | closer

fn Search.limits_for(self, aim: Aim) -> List<F64> {
  if aim is :within_limits { return @limits }

  // A size isn't worth a trial if it could only tie.
  slack = if @best is some(best) { best.excess * 0.999 } else { 1.0 }
  @limits.map(limit => limit + slack)
}

// Each pass steps a smaller part of the way down to what's been found. The last tries every size.
fn Search.sweep(edit self, aim: Aim, budget: Int) {
  var steps = 2
  loop {
    var high: Int = @ceiling, refused = @ceiling + 1, has_skipped = false
    while @bounds.largest_open(@limits_for(aim), @found() + 1, high) is some(size) {
      if @tried.size >= budget { return }
      if @attempt(size) { @climb(refused - 1, budget) }

      stride = max((size - @found()) / steps, 1)
      if stride > 1 { has_skipped = true }
      (high, refused) = (size - stride, size)
    }

    if not has_skipped { return }
    steps *= 2
  }
}

// Tries sizes between those that were tried, wherever a miss is smallest for the room beside it.
fn Search.close_in(edit self, budget: Int) {
  // The tried sizes that have no open one between them and the next.
  var closed = Set<Size>()
  while @tried.size < budget and @likeliest_stretch(closed) is some((low, high)) {
    middle = (low + high) / 2

    // Stating this keeps the proof that no size is above the ceiling quick.
    prove middle <= high <= @ceiling
    open = @bounds.largest_open(@limits, low + 1, middle)
      else @bounds.largest_open(@limits, middle + 1, high - 1)
    if open is some(size) {
      if @attempt(size) { @climb(high - 1, budget) }
    } else {
      closed.add(low)
    }
  }
}

// Returns two sizes with none tried between them. One record more or fewer seldom changes a miss by
// more than a record or two, except where the merges change. That can happen anywhere, so it's the
// smaller of their two misses that counts.
fn Search.likeliest_stretch(self, closed: Set<Size>) -> (Size, Size)? {
  claim if result is some((low, high)) { low < high <= @ceiling }

  var likeliest: (Size, Size)? = none, least_slope = 2.0
  var low = @found(), low_miss = F64.infinity()
  for high in @tried.keys().filter(size => @found() < size <= @ceiling).sorted() {
    miss = excess_of(@tried[high], @limits) * F64(high)
    slope = min(low_miss, miss) / F64(high - low)
    if high - low > 1 and slope < least_slope and not closed.has(low) {
      (likeliest, least_slope) = ((low, high), slope)
    }

    (low, low_miss) = (high, miss)
  }

  likeliest
}

// Bisects the sizes from what's been found up to this one. When the budget is spent, it still goes
// on until they're within 1% of each other.
fn Search.climb(edit self, top: Int, budget: Int) {
  proved require top <= @ceiling

  var low = @found() + 1, high = top
  while low <= high and (@tried.size < budget or high - low >= low / 100) {
    middle = (low + high).ceil_div(2)
    if @bounds.largest_open(@limits, low, middle) is some(size) and not @attempt(size) {
      high = size - 1
    } else {
      low = middle + 1
    }
  }
}

// Tries a size that's above what's been found, and returns whether it's within the limits.
fn Search.attempt(edit self, size: Size) -> Bool {
  proved require size <= @ceiling

  if @tried.has(size) { return false }

  trial = @try_size(size, @limits)
  @tried[size] = trial.gaps
  is_within = trial.is_within()
  if is_within or trial.excess < (@best?.excess else F64.infinity()) { @best = trial }
  is_within
}

fn Search.traits_over(self, gaps: [F64]) -> Set<Size> {
  Set.of(List<Size>.filled_by(gaps.size, axis => axis).filter(axis => gaps[axis] > @limits[axis]))
}

// Returns the traits that are over at the next size, and those that alone stand in the way of a
// later one. A limit of 0 may rule out the next size by rounding, and hide the real shortage.
fn Search.stopped_by(self) -> Set<Size> {
  if @found() == @ceiling { return Set() }

  var next = @found() + 1
  if @bounds.largest_open(@limits, next, next) is not none {
    // If the budget ran out, this is a little further on.
    next =
      @tried.keys().filter(size => size >= next).min() else panic("the top open size was tried")
  }

  gaps = @tried.get(next) else @try_size(next, @limits).gaps
  var traits = @traits_over(gaps)
  for axis, limit in @limits {
    if limit == 1.0 or traits.has(axis) { continue }

    var lifted = copy @limits
    lifted[axis] = 1.0
    size = @bounds.next_open(lifted, next, @ceiling) else continue

    // A limit with a record to spare wasn't in the way.
    if size == next and gaps[axis] + 1.0 / F64(size) <= limit { continue }
    trial = @try_size(size, lifted)
    if trial.is_within() and trial.gaps[axis] > limit { traits.add(axis) }
  }

  traits
}
