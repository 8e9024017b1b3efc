// Says how many records each combination gives to a sample of one size. No seed has a part in it.

import random { Rng }
import ./crosstab { Crosstab, Tallies }
import ./quota { Counts }

// How many records something gives, and the fewest and the most that it may.
pub data Range { least: Int, count: Int, most: Int }

// What one combination gives, and the position of its cell.
pub data Portion { tally: Size, cell: Size, gives: Range }

pub type Allotment {
  pub readonly size: Size,
  // One for each tally that's in a cell, cell by cell.
  pub readonly portions: List<Portion>,
  cells: List<Range>,
}

// Gives each combination its own share, rounded down, or all that it has. The remainder goes first
// to those that are furthest below the reference group's mix, and then to all that have records to
// spare. With one trait, no other way to fill these cells has a smaller gap.
//
// `lot` breaks ties. If `earlier` has a count for each tally, such as a sample of nearly this size
// gave, then the remainder goes toward those counts before all that.
pub fn Allotment.new(
  crosstab: Crosstab,
  cells: [Tallies],
  size: Size,
  edit lot: Rng,
  earlier: [Int] = [],
) -> Allotment {
  require can_supply_all(crosstab, cells, size)
  require earlier.is_empty() or earlier.size == crosstab.tallies.size
  require every at, count in earlier { count <= crosstab.tallies[at].counts.pool }
  claim result.size == size

  matched = cells.sum(cell => crosstab.counts(cell).reference)
  var allotment = Allotment { size, portions: [], cells: [] }
  for at, cell in cells {
    var given = 0
    for tally in cell {
      counts = crosstab.tallies[tally].counts
      least = min(size * counts.reference / matched, counts.pool)
      gives = Range { least, count: least, most: counts.pool }
      allotment.portions.push(Portion { tally, cell: at, gives })
      given += least
    }

    share = size * crosstab.counts(cell).reference
    allotment.cells.push(Range {
      least: share / matched,
      count: given,
      most: share.ceil_div(matched),
    })
  }

  if not earlier.is_empty() { allotment.follow(earlier) }
  allotment.round_up(crosstab, edit lot)
  allotment.fill(cells, edit lot)
  allotment
}

// Whether the cells have reference records, and each holds its exact share of this size.
fn can_supply_all(crosstab: Crosstab, cells: [Tallies], size: Size) -> Bool {
  counts = cells.map(cell => crosstab.counts(cell))
  matched = counts.sum(cell => cell.reference)
  matched > 0 and counts.all(cell => size * cell.reference <= cell.pool * matched)
}

// How many more cells can have their shares rounded up.
fn Allotment.round_ups_left(self) -> Int { @size - @cells.sum(cell => max(cell.least, cell.count)) }

// Raises each combination toward an earlier count, until its cell has its share, rounded down.
fn Allotment.follow(edit self, earlier: [Int]) {
  for at in 0..@portions.size {
    portion = @portions[at]
    cell = @cells[portion.cell]
    records = min(earlier[portion.tally] - portion.gives.count, cell.least - cell.count)
    if records > 0 { @add(at, records) }
  }
}

// Adds a record to each combination that's below the reference group's mix, while there's room.
fn Allotment.round_up(edit self, crosstab: Crosstab, edit lot: Rng) {
  var wanting = List<(Int, Size)>()
  for at, portion in @portions {
    surplus = portion.gives.count * crosstab.reference_tallies.size
      - @size * crosstab.tallies[portion.tally].counts.reference
    if surplus < 0 and portion.gives.count < portion.gives.most { wanting.push((surplus, at)) }
  }

  lot.shuffle(edit wanting)
  wanting.sort_by_int(((surplus, _)) => surplus)
  var round_ups = @round_ups_left()
  for (_, at) in wanting {
    cell = @cells[@portions[at].cell]
    if cell.count >= cell.least {
      if cell.count == cell.most or round_ups == 0 { continue }
      round_ups -= 1
    }

    @add(at, 1)
  }
}

// Brings each cell up to its share, in proportion to what its combinations have to spare.
fn Allotment.fill(edit self, cells: [Tallies], edit lot: Rng) {
  var quotas = @cells.map(cell => max(cell.least, cell.count))
  open = List<Size>.filled_by(@cells.size, at => at).filter(at => quotas[at] < @cells[at].most)
  for at in lot.sample(open, @round_ups_left()) { quotas[at] += 1 }

  var first: Size = 0
  for at, cell in cells {
    remainder = quotas[at] - @cells[at].count
    if remainder > 0 {
      spare = @portions[first..first + cell.size].map(portion => {
        left = portion.gives.most - portion.gives.count
        Counts { reference: left, pool: left }
      })

      extras =
        quota.apportion(spare, remainder, spare.sum(left => left.reference), n => lot.below(n))
      for offset, extra in extras { @add(first + offset, extra) }
    }

    first += cell.size
  }
}

fn Allotment.add(edit self, portion: Size, records: Int) {
  @portions[portion].gives.count += records
  @cells[@portions[portion].cell].count += records
}

// Returns the most records that one portion can hand over to another.
pub fn Allotment.room(self, from: Size, to: Size) -> Int {
  (giver, taker) = (@portions[from], @portions[to])
  within_cells = room_between(giver.gives, taker.gives)
  if giver.cell == taker.cell or within_cells == 0 { return within_cells }
  min(within_cells, room_between(@cells[giver.cell], @cells[taker.cell]))
}

fn room_between(giver: Range, taker: Range) -> Int {
  min(giver.count - giver.least, taker.most - taker.count)
}

pub fn Allotment.hand_over(edit self, from: Size, to: Size, records: Int) {
  require 0 <= records <= @room(from, to)

  @add(from, -records)
  @add(to, records)
}
