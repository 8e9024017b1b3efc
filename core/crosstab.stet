// Counts the records of both groups by their combination of bins.

import ./axis { Axis, Merge }
import ./quota { Counts }

// Something to match on.
pub data Trait<Record> {
  name: Text,
  // Names the bin that a record is in. Names are compared exactly.
  bin_of: fn(Record) -> Text,
  // The ways in which bins may merge. A bin that none of them lists is never merged.
  merges: List<Merge> = [],
}

// A combination of bins that some record has. `bins` has a bin's number for each axis.
pub data Tally { bins: List<Size>, counts: Counts }

pub data Crosstab {
  axes: List<Axis>,
  tallies: List<Tally>,
  // For each record, the position of its tally.
  reference_tallies: List<Size>,
  pool_tallies: List<Size>,
}

pub fn tabulate<Record>(reference: [Record], pool: [Record], traits: [Trait<Record>]) -> Crosstab {
  claim if succeeds {
    result.reference_tallies.size == reference.size and result.pool_tallies.size == pool.size
  }

  var combinations = Map<List<Text>, Size>()
  reference_tallies = classify(reference, traits, edit combinations)
  pool_tallies = classify(pool, traits, edit combinations)

  var axes = List<Axis>()
  for at, matched in traits {
    seen = Set.of(combinations.map((labels, _) => labels[at]))
    axes.push(Axis.new(matched.name, matched.merges, seen))
  }

  var tallies = combinations.map((labels, _) => Tally {
    bins: List.filled_by(axes.size, at => axes[at].number(labels[at])),
    counts: Counts { reference: 0, pool: 0 },
  })

  for at in reference_tallies { tallies[at].counts.reference += 1 }
  for at in pool_tallies { tallies[at].counts.pool += 1 }
  Crosstab { axes, tallies, reference_tallies, pool_tallies }
}

// Returns the number of each record's combination of bins, and adds the combinations that are new.
fn classify<Record>(
  records: [Record],
  traits: [Trait<Record>],
  edit combinations: Map<List<Text>, Size>,
) -> List<Size> {
  var numbers = List<Size>()
  for record in records {
    next = combinations.size
    numbers.push(combinations.get_or_insert(traits.map(matched => matched.bin_of(record)), next))
  }

  numbers
}

// Returns the names of a tally's bins, one for each trait.
pub fn Crosstab.labels(self, tally: Size) -> List<Text> {
  List.filled_by(@axes.size, axis => @axes[axis].bins[@bin(tally, axis)].label)
}

// Returns the families of a tally's bins. Two tallies may share a cell only if theirs are the same.
pub fn Crosstab.families(self, tally: Size) -> List<Size> {
  List.filled_by(@axes.size, axis => @axes[axis].bins[@bin(tally, axis)].family)
}

pub fn Crosstab.bin(self, tally: Size, axis: Size) -> Size { @tallies[tally].bins[axis] }

pub fn Crosstab.counts(self, tallies: [Size]) -> Counts {
  Counts {
    reference: tallies.sum(at => @tallies[at].counts.reference),
    pool: tallies.sum(at => @tallies[at].counts.pool),
  }
}
