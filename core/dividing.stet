// Lists the ways to divide a cell, for a search that chooses among them by a sample's counts.
//
// cells.stet makes one choice for each cell, and cuts an any-of list only in its order. This tries
// every grouping of a few bins. Shares are counted in parts, of which `matched` make one record.

import ./crosstab { Crosstab, Tallies }
import ./cuts { Needs, is_sparse }
import ./quota { Counts }

pub data Divider {
  crosstab: read Crosstab,
  // For each tally, the fewest records that a cell with it may have.
  minimums: [Counts],
  // How many reference records are in cells.
  matched: Size,
  // Each trait's position, beginning with the tightest.
  finest_first: [Size],
  // The sample's size, and how many records each tally gives to it.
  size: Size,
  given: List<Int>,
  // The size that the tightest trait may merge for. It's larger if a cap holds the sample back.
  merge_size: Size,
}

// The tallies of a cell that are in one bin of a trait.
data Strip { tallies: Tallies, sum: Sum }

// Some tallies' records, and how many parts they give above their share.
data Sum { counts: Counts = Counts { reference: 0, pool: 0 }, surplus: Int = 0 }

fn Sum.plus(self, other: Sum) -> Sum {
  Sum { counts: @counts.plus(other.counts), surplus: @surplus + other.surplus }
}

fn Sum.minus(self, part: Sum) -> Sum {
  Sum { counts: @counts.minus(part.counts), surplus: @surplus - part.surplus }
}

// The strips that a cut takes from the rest: those from a start to an end, or one for each bit.
type Side = run(Size, Size) | bits(Int)

fn Side.has(self, strip: Size) -> Bool {
  match self {
    :run(start, end) => start <= strip < end
    :bits(chosen) => ((chosen >> strip) & 1) == 1
  }
}

data Cut { side: Side, halves: [Sum; 2] }

// Up to this many bins in no order are grouped in every way.
const few_bins = 12

// How many ways to divide a cell are offered for each trait.
const most_divisions = 8

// Returns some ways to divide a cell. A tighter trait's are first, and then those that fit best.
pub fn Divider.divisions(self, cell: Tallies) -> List<List<Tallies>> {
  @finest_first.flat_map(axis => {
    strips = @cutting_order(cell, axis)
    @cuts(strips, axis).first_items(most_divisions).map(cut => @keep_fine(halves(strips, cut)))
  })
}

// Divides cells for as long as that leaves every part with its share of the counts as they are.
pub fn Divider.divide_freely(self, take cells: List<Tallies>) -> List<Tallies> {
  var finished = List<Tallies>(), pending = cells
  while pending.pop() is some(cell) {
    if @free_division(cell) is some(parts) { pending.append(parts) } else { finished.push(cell) }
  }

  finished
}

fn Divider.free_division(self, cell: Tallies) -> List<Tallies>? {
  for axis in @finest_first {
    strips = @cutting_order(cell, axis)
    for cut in @cuts(strips, axis).first_items(most_divisions) {
      if @misfit(cut) >= @matched { break }

      parts = @keep_fine(halves(strips, cut))
      has_shares = parts.all(part => @sum(part).surplus.abs() < @matched)
      if has_shares and parts.sum(part => @drawn(part)) == @drawn(cell) { return parts }
    }
  }

  none
}

// Divides cells along the tightest trait, until it's merged only where a part would be sparse at
// the merge size. Returns the parts that have reference records.
pub fn Divider.keep_fine(self, take cells: List<Tallies>) -> List<Tallies> {
  @keep_fine_by(cells, _ => 0)
}

// `choose(n)` picks which of n cuts to make, where the first is the one that fits the counts best.
pub fn Divider.keep_fine_by(
  self,
  take cells: List<Tallies>,
  choose: fn(Int) -> Int,
) -> List<Tallies> {
  var finished = List<Tallies>(), pending = cells
  while pending.pop() is some(cell) {
    if @crosstab.counts(cell).reference == 0 { continue }

    strips = @cutting_order(cell, @finest_first[0])
    cuts = @cuts(strips, @finest_first[0])
    if cuts.any(cut => @has_no_sparse_half(cut, cell[0], @merge_size)) {
      pending.append(halves(strips, cuts[choose(cuts.size)]))
    } else {
      finished.push(cell)
    }
  }

  finished.sorted()
}

fn Divider.drawn(self, tallies: Tallies) -> Int { tallies.sum(at => @given[at]) }

fn Divider.sum(self, tallies: Tallies) -> Sum {
  counts = @crosstab.counts(tallies)
  Sum { counts, surplus: @drawn(tallies) * @matched - @size * counts.reference }
}

fn Divider.is_ordered(self, tally: Size, axis: Size) -> Bool {
  @crosstab.axes[axis].bins[@crosstab.bin(tally, axis)].is_ordered
}

// Returns a cell's strips in an order in which to cut them, or none of them if it has only one.
fn Divider.cutting_order(self, cell: Tallies, axis: Size) -> List<Strip> {
  if cell.all(at => @crosstab.bin(at, axis) == @crosstab.bin(cell[0], axis)) { return [] }

  strips = cell
    .sorted_by(at => @crosstab.bin(at, axis))
    .chunks_by(at => @crosstab.bin(at, axis))
    .map(tallies => Strip { tallies, sum: @sum(tallies) })
  if @is_ordered(cell[0], axis) { strips } else { offsetting(strips) }
}

// Follows each strip that's below its share with those that make up for it.
fn offsetting(strips: [Strip]) -> List<Strip> {
  largest_first = strips.sorted_by(strip => -strip.sum.surplus.abs())
  var above = largest_first.filter(strip => strip.sum.surplus >= 0)
  var below = largest_first.filter(strip => strip.sum.surplus < 0)
  var ordered = List<Strip>(), surplus = 0
  while (if surplus > 0 { below.pop() else above.pop() } else { above.pop() else below.pop() })
      is some(strip) {
    surplus += strip.sum.surplus
    ordered.push(strip)
  }

  ordered
}

// Returns the cuts that leave neither half sparse, beginning with those that fit the counts best.
fn Divider.cuts(self, strips: [Strip], axis: Size) -> List<Cut> {
  if strips.is_empty() { return [] }

  tally = strips[0].tallies[0]
  var cuts = all_cuts(strips, @is_ordered(tally, axis))
  cuts.retain(cut => @has_no_sparse_half(cut, tally, @size))
  cuts.sorted_by(cut => (@misfit(cut) >= @matched, lopsidedness(cut, strips.size), @misfit(cut)))
}

// The tally is any that's in the cell.
fn Divider.has_no_sparse_half(self, cut: Cut, tally: Size, sample_size: Size) -> Bool {
  Counts { reference, pool } = @minimums[tally]
  needs = Needs { reference, pool, sample_size, matched: @matched }
  cut.halves.all(half => not is_sparse(half.counts, needs))
}

// How far from its share a cut would leave either half, with the counts as they are.
fn Divider.misfit(self, cut: Cut) -> Int {
  max(cut.halves[0].surplus.abs(), cut.halves[1].surplus.abs())
}

// Many strips are cut near their middle, since taking a few at a time would be slow.
fn lopsidedness(cut: Cut, strips: Size) -> Int {
  :run(start, end) = cut.side else return 0
  if strips <= few_bins { 0 } else { max((2 * (end - start) - strips).abs(), strips / 2) }
}

fn all_cuts(strips: [Strip], is_ordered: Bool) -> List<Cut> {
  var sides = List<(Side, Sum)>(), total = Sum {}
  for at, strip in strips {
    if at > 0 { sides.push((:run(0, at), total)) }
    total = total.plus(strip.sum)
  }

  if not is_ordered and strips.size <= few_bins {
    // The last strip always stays, so that no cut is listed twice.
    sides.clear()
    for at, strip in strips[..strips.size - 1] {
      sides.push((:bits(1 << at), strip.sum))
      for lower in 1..1 << at {
        sides.push((:bits((1 << at) + lower), sides[lower - 1].1.plus(strip.sum)))
      }
    }
  } else if not is_ordered {
    for at in 1..strips.size - 1 { sides.push((:run(at, at + 1), strips[at].sum)) }
  }

  sides.map(((side, sum)) => Cut { side, halves: [sum, total.minus(sum)] })
}

fn halves(strips: [Strip], cut: Cut) -> List<Tallies> {
  var taken = Tallies(), rest = Tallies()
  for at, strip in strips {
    if cut.side.has(at) { taken.extend(strip.tallies) } else { rest.extend(strip.tallies) }
  }

  [taken.sorted(), rest.sorted()]
}
