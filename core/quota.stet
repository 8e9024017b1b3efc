// Works out how large a sample can be, and how many records each cell gives to it.
//
// Shares are taken among the `matched` reference records, which are those that are in cells.

// How many records of each group are in a cell.
pub data Counts { reference: Size, pool: Size }

pub fn Counts.plus(self, other: Counts) -> Counts {
  Counts { reference: @reference + other.reference, pool: @pool + other.pool }
}

pub fn Counts.minus(self, part: Counts) -> Counts {
  Counts { reference: @reference - part.reference, pool: @pool - part.pool }
}

// A cap that holds a sample back, and how many records the study draws without it.
pub data TightCap { cap: Int, uncapped_size: Size }

pub fn up_to_cap(size: Int, tight_cap: TightCap?) -> Int { min(size, tight_cap?.cap else size) }

// Whether a cell's pool holds its exact share of a sample of this size.
pub spec fn can_supply(cell: Counts, size: Int, matched: Int) -> Bool {
  size * cell.reference <= cell.pool * matched
}

// Whether a count is less than one record away from a cell's exact share of a sample.
pub spec fn is_proportional(count: Int, reference: Int, size: Int, matched: Int) -> Bool {
  (count - 1) * matched < size * reference < (count + 1) * matched
}

// Returns the size of the largest sample whose share this cell can supply.
pub fn capacity(cell: Counts, matched: Size) -> Int {
  require cell.reference > 0
  claim result >= 0
  claim can_supply(cell, result, matched)
  claim not can_supply(cell, result + 1, matched)

  cell.pool * matched / cell.reference
}

// Returns the size of the largest sample whose share every cell can supply.
pub fn largest_size(cells: [Counts], matched: Size) -> Int {
  require not cells.is_empty(), cells.all(cell => cell.reference > 0)
  claim result >= 0
  claim every cell in cells { can_supply(cell, result, matched) }
  claim any cell in cells { not can_supply(cell, result + 1, matched) }

  var size = capacity(cells[0], matched)
  for cell in cells { size = min(size, capacity(cell, matched)) }
  size
}

// Shares a sample among the cells. Each share is rounded down, and its fraction is carried to the
// next cell, beginning with a random part of a record. `below(n)` draws a number from 0 to n - 1.
//
// So each cell gets exactly its share on average. Rounding up the largest fractions instead would
// shut out the same rare cells in every draw.
//
// After each rounding, the carry is drawn again from those that fit the quotas so far. One draw for
// the whole table would round a repeating pattern the same way each time, such as the men of every
// town up and the women down. This is Chromy's sequential method.
pub fn apportion(cells: [Counts], size: Int, matched: Size, below: fn(Int) -> Int) -> List<Int> {
  require size >= 0, matched > 0
  require matched == cells.sum(cell => cell.reference)
  claim result.size == cells.size and result.sum() == size
  claim every at, cell in cells {
    result[at] >= 0 and is_proportional(result[at], cell.reference, size, matched)
  }

  claim every at, cell in cells {
    if can_supply(cell, size, matched) { result[at] <= cell.pool }
  }

  // `owed` is how far the quotas so far are below their shares. Like the carry and a share, it's
  // counted in parts of a record, of which `matched` make one.
  var quotas = List<Int>(), carry = below(matched), owed = 0
  for at, cell in cells {
    invariant 0 <= carry < matched and 0 <= carry - owed < matched
    invariant quotas.sum() * matched + owed == size * cells[..at].sum(done => done.reference)

    share = size * cell.reference
    quota = (share + carry) / matched
    quotas.push(quota)
    if share != quota * matched {
      owed += share - quota * matched
      carry = max(owed, 0) + below(matched - owed.abs())
    }
  }

  quotas
}
