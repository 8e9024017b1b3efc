// Lists the ways to divide a cell, for a search that chooses among them by a sample's counts.
//
// cells.stet makes one choice for each cell, and cuts an any-of list only in its order. This tries
// every grouping of a few bins. Shares are counted in parts, of which `matched` make one record.

import ./cells { Widest }
import ./crosstab { Crosstab, Tallies }
import ./cuts { Slab, is_sparse }
import ./quota { Counts }

pub data Divider {
  crosstab: read Crosstab,
  widest: read Widest,
  // Each trait's position, beginning with the tightest.
  finest_first: [Size],
  // The sample's size, and how many records each tally gives to it.
  size: Size,
  given: List<Int>,
  // The size that the tightest trait may merge for. It's larger if a cap holds the sample back.
  merge_size: Size,
}

// Some tallies' records, and how many parts they give above their share.
data Sum { counts: Counts = Counts { reference: 0, pool: 0 }, surplus: Int = 0 }

fn sum_of(slab: Slab) -> Sum { Sum { counts: slab.counts, surplus: slab.surplus } }

fn Sum.plus(self, other: Sum) -> Sum {
  Sum { counts: @counts.plus(other.counts), surplus: @surplus + other.surplus }
}

fn Sum.minus(self, part: Sum) -> Sum {
  Sum { counts: @counts.minus(part.counts), surplus: @surplus - part.surplus }
}

// The slabs that a cut takes from the rest: those from a start to an end, or one for each bit.
type Side = run(Size, Size) | bits(Int)

fn Side.has(self, slab: Size) -> Bool {
  match self {
    :run(start, end) => start <= slab < end
    :bits(chosen) => ((chosen >> slab) & 1) == 1
  }
}

data Cut { side: Side, halves: [Sum; 2] }

// Up to this many bins in no order are grouped in every way.
const few_bins = 12

// How many ways to divide a cell are offered for each trait.
const most_divisions = 8

// Returns some ways to divide a cell. A tighter trait's are first, and then those that fit best.
pub fn Divider.divisions(self, cell: Tallies) -> List<List<Tallies>> {
  @finest_first.flat_map(axis => {
    slabs = @cutting_order(cell, axis)
    @cuts(cell, axis, slabs)
      .first_items(most_divisions)
      .map(cut => @keep_fine(@halves(cell, axis, slabs, cut)))
  })
}

// Divides cells for as long as that leaves every part with its share of the counts as they are.
pub fn Divider.divide_freely(self, take cells: List<Tallies>) -> List<Tallies> {
  var finished = List<Tallies>(), pending = cells
  while pending.pop() is some(cell) {
    if @free_division(cell) is some(parts) { pending.append(parts) } else { finished.push(cell) }
  }

  finished
}

fn Divider.free_division(self, cell: Tallies) -> List<Tallies>? {
  for axis in @finest_first {
    slabs = @cutting_order(cell, axis)
    for cut in @cuts(cell, axis, slabs).first_items(most_divisions) {
      if @misfit(cut) >= @widest.matched { break }

      parts = @keep_fine(@halves(cell, axis, slabs, cut))
      has_shares = parts.all(part => @sum(part).surplus.abs() < @widest.matched)
      if has_shares and parts.sum(part => @drawn(part)) == @drawn(cell) { return parts }
    }
  }

  none
}

// Divides cells along the tightest trait, until it's merged only where a part would be sparse at
// the merge size. Returns the parts that have reference records.
pub fn Divider.keep_fine(self, take cells: List<Tallies>) -> List<Tallies> {
  @keep_fine_by(cells, _ => 0)
}

// `choose(n)` picks which of n cuts to make, where the first is the one that fits the counts best.
pub fn Divider.keep_fine_by(
  self,
  take cells: List<Tallies>,
  choose: fn(Int) -> Int,
) -> List<Tallies> {
  tightest = @finest_first[0]
  var finished = List<Tallies>(), pending = cells
  while pending.pop() is some(cell) {
    if @crosstab.counts(cell).reference == 0 { continue }

    slabs = @cutting_order(cell, tightest)
    cuts = @cuts(cell, tightest, slabs)
    if cuts.any(cut => @has_no_sparse_half(cut, cell[0], @merge_size)) {
      pending.append(@halves(cell, tightest, slabs, cuts[choose(cuts.size)]))
    } else {
      finished.push(cell)
    }
  }

  finished.sorted()
}

fn Divider.drawn(self, tallies: Tallies) -> Int { tallies.sum(at => @given[at]) }

fn Divider.sum(self, tallies: Tallies) -> Sum {
  counts = @crosstab.counts(tallies)
  Sum { counts, surplus: @drawn(tallies) * @widest.matched - @size * counts.reference }
}

fn Divider.is_ordered(self, tally: Size, axis: Size) -> Bool {
  @crosstab.axes[axis].bins[@crosstab.bin(tally, axis)].is_ordered
}

// Returns a cell's slabs in an order in which to cut them, or none of them if it has only one.
fn Divider.cutting_order(self, cell: Tallies, axis: Size) -> List<Slab> {
  if cell.all(at => @crosstab.bin(at, axis) == @crosstab.bin(cell[0], axis)) { return [] }

  slabs = cell
    .sorted_by(at => @crosstab.bin(at, axis))
    .chunks_by(at => @crosstab.bin(at, axis))
    .map(tallies => {
      Sum { counts, surplus } = @sum(tallies)
      Slab { bin: @crosstab.bin(tallies[0], axis), counts, surplus }
    })

  if @is_ordered(cell[0], axis) { slabs } else { offsetting(slabs) }
}

// Follows each slab that's below its share with those that make up for it.
fn offsetting(slabs: [Slab]) -> List<Slab> {
  largest_first = slabs.sorted_by(slab => -slab.surplus.abs())
  var above = largest_first.filter(slab => slab.surplus >= 0)
  var below = largest_first.filter(slab => slab.surplus < 0)
  var ordered = List<Slab>(), surplus = 0
  while (if surplus > 0 { below.pop() else above.pop() } else { above.pop() else below.pop() })
      is some(slab) {
    surplus += slab.surplus
    ordered.push(slab)
  }

  ordered
}

// Returns the cuts that leave neither half sparse, beginning with those that fit the counts best.
fn Divider.cuts(self, cell: Tallies, axis: Size, slabs: [Slab]) -> List<Cut> {
  if slabs.is_empty() { return [] }

  var cuts = all_cuts(slabs, @is_ordered(cell[0], axis))
  cuts.retain(cut => @has_no_sparse_half(cut, cell[0], @size))
  cuts.sorted_by(
    cut => (@misfit(cut) >= @widest.matched, lopsidedness(cut, slabs.size), @misfit(cut))
  )
}

// The tally is any that's in the cell.
fn Divider.has_no_sparse_half(self, cut: Cut, tally: Size, sample_size: Size) -> Bool {
  needs = @widest.needs(tally, sample_size)
  cut.halves.all(half => not is_sparse(half.counts, needs))
}

// How far from its share a cut would leave either half, with the counts as they are.
fn Divider.misfit(self, cut: Cut) -> Int {
  max(cut.halves[0].surplus.abs(), cut.halves[1].surplus.abs())
}

// Many slabs are cut near their middle, since taking a few at a time would be slow.
fn lopsidedness(cut: Cut, slabs: Size) -> Int {
  :run(start, end) = cut.side else return 0
  if slabs <= few_bins { 0 } else { max((2 * (end - start) - slabs).abs(), slabs / 2) }
}

fn all_cuts(slabs: [Slab], is_ordered: Bool) -> List<Cut> {
  var sides = List<(Side, Sum)>(), total = Sum {}
  for at, slab in slabs {
    if at > 0 { sides.push((:run(0, at), total)) }
    total = total.plus(sum_of(slab))
  }

  if not is_ordered and slabs.size <= few_bins {
    // The last slab always stays, so that no cut is listed twice.
    sides.clear()
    for at, slab in slabs[..slabs.size - 1] {
      sides.push((:bits(1 << at), sum_of(slab)))
      for lower in 1..1 << at {
        sides.push((:bits((1 << at) + lower), sides[lower - 1].1.plus(sum_of(slab))))
      }
    }
  } else if not is_ordered {
    for at in 1..slabs.size - 1 { sides.push((:run(at, at + 1), sum_of(slabs[at]))) }
  }

  sides.map(((side, sum)) => Cut { side, halves: [sum, total.minus(sum)] })
}

fn Divider.halves(self, cell: Tallies, axis: Size, slabs: [Slab], cut: Cut) -> List<Tallies> {
  var taken_bins = Set<Size>()
  for at, slab in slabs {
    if cut.side.has(at) { taken_bins.add(slab.bin) }
  }

  var taken = Tallies(), rest = Tallies()
  for tally in cell {
    if taken_bins.has(@crosstab.bin(tally, axis)) { taken.push(tally) } else { rest.push(tally) }
  }

  [taken.sorted(), rest.sorted()]
}
