// Hands records from one combination to another, to bring a sample's gaps within their limits.
//
// With several traits, the best counts are a hard search. This one tries transfers by a fixed lot,
// and keeps those that do no harm. It works in whole numbers: a trait's *distance* is how far all
// of its bins are from their shares, in parts of which the reference group's size make one record.

import random { Rng }
import ./allotment { Allotment }
import ./crosstab { Crosstab }

pub type Candidate {
  pub readonly allotment: Allotment,
  // For each bin, trait by trait, how many parts it is above its share.
  pub readonly surpluses: List<Int>,
  pub readonly distances: List<Int>,
}

// What stays the same while the counts change. The bins of all the traits are numbered together.
type Layout {
  // The size of the whole reference group, which is how many parts make one record.
  reference_size: Size,
  // For each trait, the greatest distance that's within its limit, and the numbers of its bins.
  allowed: List<Int>,
  trait_bins: List<List<Size>>,
  // Each portion's bin for each trait, portion by portion.
  bins: List<Size>,
  // The portions whose counts can change, and those among them in each cell and in each bin.
  movable: List<Size>,
  in_cell: List<List<Size>>,
  in_bin: List<List<Size>>,
}

// Whether a transfer that neither helps nor harms is always made, or only if it evens out the bins.
type Ties = wander | even_out

// A round takes at least this many steps, so that a small table is searched well.
const shortest_round = 100

// A round of this many steps is slow enough that it has to gain more to count as progress.
const long_round = 100_000

// A round is progress if it takes more than one part in so many off what's left. Repairing is done
// for every trial, so it's quick to give up. Polishing is done once, and goes on for smaller gains.
const repair_gain_one_in = 16
const long_repair_gain_one_in = 5
const polish_gain_one_in = 64

// A search gives up after this many steps without real progress.
const patience = 1_000

// Returns the first counts that it finds within the allowed distances, or else the closest.
pub fn repair(crosstab: Crosstab, take allotment: Allotment, allowed: [Int]) -> Candidate {
  claim result.allotment.size == allotment.size

  var (layout, current) = lay_out(crosstab, allotment, allowed)
  var best = copy current, lot = random.new(0), idle = 0
  while layout.excess(best) > 0 and idle < patience and not layout.movable.is_empty() {
    // Some gains take several transfers, of which the first ones gain nothing, or even lose.
    if idle > 0 { layout.shake(edit current, edit lot) }
    layout.run_round(edit current, :wander, edit lot)
    layout.run_round(edit current, :even_out, edit lot)

    (before, after) = (layout.excess(best), layout.excess(current))
    is_long = layout.round_length() >= long_round
    least_gain = before / (if is_long { long_repair_gain_one_in } else { repair_gain_one_in })
    idle = if after < before - least_gain { 0 } else { idle + layout.round_length() }
    if after < before { best = current }
  }

  best
}

// Evens out the bins of every trait, limited or not, and stays within the allowed distances.
pub fn polish(crosstab: Crosstab, take allotment: Allotment, allowed: [Int]) -> Candidate {
  claim result.allotment.size == allotment.size

  var (layout, current) = lay_out(crosstab, allotment, allowed)
  var lot = random.new(0), idle = 0
  while idle < patience and not layout.movable.is_empty() {
    before = current.distances.sum()
    layout.run_round(edit current, :even_out, edit lot)
    is_progress = current.distances.sum() < before - before / polish_gain_one_in
    idle = if is_progress { 0 } else { idle + layout.round_length() }
  }

  current
}

fn lay_out(crosstab: Crosstab, take allotment: Allotment, allowed: [Int]) -> (Layout, Candidate) {
  var trait_bins = List<List<Size>>(), bin_count: Size = 0
  for axis in crosstab.axes {
    trait_bins.push(List<Size>.filled_by(axis.bins.size, bin => bin_count + bin))
    bin_count += axis.bins.size
  }

  var surpluses = List<Int>.filled(bin_count, 0)
  for tally in crosstab.tallies {
    for axis, bin in tally.bins {
      surpluses[trait_bins[axis][bin]] -= allotment.size * tally.counts.reference
    }
  }

  reference_size = crosstab.reference_tallies.size
  var bins = List<Size>(), movable = List<Size>()
  var in_cell = List<List<Size>>(), in_bin = List<List<Size>>.filled(bin_count, [])
  for at, portion in allotment.portions {
    can_move = portion.gives.least < portion.gives.most
    if can_move {
      movable.push(at)
      in_cell.grow_to(portion.cell + 1, [])
      in_cell[portion.cell].push(at)
    }

    for axis, own in crosstab.tallies[portion.tally].bins {
      bin = trait_bins[axis][own]
      bins.push(bin)
      surpluses[bin] += portion.gives.count * reference_size
      if can_move { in_bin[bin].push(at) }
    }
  }

  distances = trait_bins.map(numbers => numbers.sum(bin => surpluses[bin].abs()))
  layout = Layout {
    reference_size,
    allowed: copy allowed,
    trait_bins,
    bins,
    movable,
    in_cell,
    in_bin,
  }

  (layout, Candidate { allotment, surpluses, distances })
}

fn Layout.bin(self, portion: Size, axis: Size) -> Size { @bins[portion * @allowed.size + axis] }

fn Layout.round_length(self) -> Size { max(shortest_round, @movable.size) }

// How far the traits are over their limits in all.
fn Layout.excess(self, candidate: Candidate) -> Int {
  var excess = 0
  for axis, distance in candidate.distances { excess += max(distance - @allowed[axis], 0) }
  excess
}

// Has each portion trade with another in its cell, and then tries transfers between cells too.
fn Layout.run_round(self, edit candidate: Candidate, ties: Ties, edit lot: Rng) {
  for step in 0..@round_length() {
    portion = @movable[step % @movable.size]
    mate = one_of(@in_cell[candidate.allotment.portions[portion].cell], edit lot)
    @consider(edit candidate, portion, mate, ties, edit lot)
    @consider(edit candidate, mate, portion, ties, edit lot)
  }

  @aim_transfers(edit candidate, ties, edit lot)
}

// Tries transfers from bins above their shares, and to bins below. Unaimed ones would seldom meet
// the last few such bins among thousands.
fn Layout.aim_transfers(self, edit candidate: Candidate, ties: Ties, edit lot: Rng) {
  is_over = @excess(candidate) > 0
  var aims = List<(List<Size>, List<Size>)>()
  for axis, bins in @trait_bins {
    // While any trait is over its limit, the aims are for those that are.
    if is_over and candidate.distances[axis] <= @allowed[axis] { continue }
    above = bins.filter(bin => candidate.surpluses[bin] > 0 and not @in_bin[bin].is_empty())
    below = bins.filter(bin => candidate.surpluses[bin] < 0 and not @in_bin[bin].is_empty())
    if not above.is_empty() and not below.is_empty() { aims.push((above, below)) }
  }

  if aims.is_empty() { return }

  // These jump about in memory, so a large table with few bins gets fewer of them.
  for _ in 0..min(@round_length(), 30_000 + @in_bin.size) {
    (above, below) = aims[lot.below(aims.size)]
    var from = one_of(@in_bin[one_of(above, edit lot)], edit lot)
    var to = one_of(@in_bin[one_of(below, edit lot)], edit lot)
    match lot.below(3) {
      0 => to = @relative(candidate, from, edit lot)
      1 => from = @relative(candidate, to, edit lot)
      else => {}
    }

    @consider(edit candidate, from, to, ties, edit lot)
  }
}

fn one_of(numbers: [Size], edit lot: Rng) -> Size { numbers[lot.below(numbers.size)] }

// Picks a portion that has the same cell as this one, or the same bin of some trait.
fn Layout.relative(self, candidate: Candidate, portion: Size, edit lot: Rng) -> Size {
  axis = lot.below(@allowed.size + 1)
  if axis < @allowed.size { return one_of(@in_bin[@bin(portion, axis)], edit lot) }
  one_of(@in_cell[candidate.allotment.portions[portion].cell], edit lot)
}

// Makes a transfer between these portions, if there's room and it does no harm.
fn Layout.consider(
  self,
  edit candidate: Candidate,
  from: Size,
  to: Size,
  ties: Ties,
  edit lot: Rng,
) {
  room = candidate.allotment.room(from, to)
  if room == 0 or from == to { return }

  // Each scale is as likely as another, from one record to all that there's room for.
  records = room >> lot.below(64 - u64(room).leading_zeros())
  parts = records * @reference_size

  // `unevenness` has the sign of the change in the sum of the surpluses' squares.
  var harm = 0, unevenness = 0
  for axis, distance in candidate.distances {
    if @bin(from, axis) == @bin(to, axis) { continue }
    (giver, taker) = (candidate.surpluses[@bin(from, axis)], candidate.surpluses[@bin(to, axis)])
    over = distance - @allowed[axis]
    harm += max(over + added_distance(giver, taker, parts), 0) - max(over, 0)
    unevenness += taker - giver + parts
  }

  if harm < 0 or (harm == 0 and (ties is :wander or unevenness < 0)) {
    @transfer(edit candidate, from, to, records)
  }
}

// What it does to a trait's distance to move some parts between bins with these surpluses.
fn added_distance(giver: Int, taker: Int, parts: Int) -> Int {
  (giver - parts).abs() - giver.abs() + (taker + parts).abs() - taker.abs()
}

fn Layout.transfer(self, edit candidate: Candidate, from: Size, to: Size, records: Int) {
  candidate.allotment.hand_over(from, to, records)
  parts = records * @reference_size
  for axis in 0..@allowed.size {
    (giver, taker) = (@bin(from, axis), @bin(to, axis))
    if giver == taker { continue }
    candidate.distances[axis] += added_distance(
      candidate.surpluses[giver],
      candidate.surpluses[taker],
      parts,
    )
    candidate.surpluses[giver] -= parts
    candidate.surpluses[taker] += parts
  }
}

// Makes a few transfers whatever they cost.
fn Layout.shake(self, edit candidate: Candidate, edit lot: Rng) {
  for _ in 0..16 {
    from = one_of(@movable, edit lot)
    to = @relative(candidate, from, edit lot)
    @transfer(edit candidate, from, to, min(candidate.allotment.room(from, to), 1))
  }
}
