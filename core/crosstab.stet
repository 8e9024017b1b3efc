// Counts the records of both groups by their combination of bins.

import ./axis { Axis, Merge, RepeatedBin, families_are_lists }
import ./quota { Counts }
import ./rules { bins_of, has_counterpart, may_pair, times_listed }

part proofs/crosstab

// Something to match on.
pub data Trait<Record> {
  name: Text,
  // Names the bin that a record is in. Names are compared exactly.
  bin_of: fn(Record) -> Text,
  // The ways in which bins may merge. A bin that none of them lists is never merged.
  merges: List<Merge> = [],
  // The largest gap that the sample may have on this trait, from 0 to 1. Once any trait has a
  // limit, the draw is as large as the limits allow, and a trait with none counts as having a limit
  // of 1.
  gap_limit: F64? = none,
}

// A combination of bins that some record has. `bins` has a bin's number for each axis.
pub data Tally { bins: List<Size>, counts: Counts }

// The positions of some tallies. It's all that a cell is, until a sample gives it names and counts.
pub type Tallies = List<Size>

pub type Crosstab {
  pub readonly axes: List<Axis>,
  pub readonly tallies: List<Tally>,
  // For each record, the position of its tally.
  pub readonly reference_tallies: List<Size>,
  pub readonly pool_tallies: List<Size>,
}
  claim every tally in @tallies {
    tally.bins.size == @axes.size and every at, axis in @axes { tally.bins[at] < axis.bins.size }
  }
  claim every at in @reference_tallies { at < @tallies.size }
  claim every at in @pool_tallies { at < @tallies.size }
  claim every at, tally in @tallies {
    tally.counts.reference == @reference_tallies.count_of(at)
      and tally.counts.pool == @pool_tallies.count_of(at)
  }

// The names of a tally's bins, one for each trait.
pub spec fn Crosstab.names(self, tally: Int) -> [Text] {
  require 0 <= tally < @tallies.size
  claim result.size == @axes.size
  claim every at, axis in @axes { result[at] == axis.bins[@tallies[tally].bins[at]].label }

  range_list(0, @axes.size).map(at => @axes[at].bins[@tallies[tally].bins[at]].label)
}

// The number of a tally's bin on one axis.
pub spec fn Crosstab.number(self, tally: Int, axis: Int) -> Size {
  if 0 <= tally < @tallies.size and 0 <= axis < @axes.size { @tallies[tally].bins[axis] } else { 0 }
}

// Whether two tallies' bins are in the same family on every axis.
pub spec fn Crosstab.are_related(self, a: Int, b: Int) -> Bool {
  0 <= a < @tallies.size and 0 <= b < @tallies.size and every at, axis in @axes {
    axis.bins[@number(a, at)].family == axis.bins[@number(b, at)].family
  }
}

// A tally's family on each axis.
pub spec fn Crosstab.family_key(self, tally: Int) -> [Size] {
  claim result.size == @axes.size
  claim if 0 <= tally < @tallies.size {
    every at, axis in @axes { result[at] == axis.bins[@number(tally, at)].family }
  }

  range_list(0, @axes.size).map(at => @family(tally, at))
}

pub spec fn Crosstab.family(self, tally: Int, axis: Int) -> Size {
  if 0 <= tally < @tallies.size and 0 <= axis < @axes.size {
    @axes[axis].bins[@number(tally, axis)].family
  } else {
    0
  }
}

// Whether a tally is related to one that has pool records.
pub spec fn Crosstab.reaches_pool(self, tally: Int) -> Bool {
  any other in 0..@tallies.size {
    @tallies[other].counts.pool > 0 and @are_related(tally, other)
  }
}

// How many of the pool records at these positions have this tally.
pub spec fn Crosstab.drawn_from(self, tally: Int, drawn: [Size]) -> Int {
  drawn.count(position => @pool_tallies.get(position) is some(own) and own == tally)
}

// Whether no two tallies have the same names.
pub spec fn Crosstab.has_distinct_names(self) -> Bool {
  every a in 0..@tallies.size {
    every b in 0..@tallies.size { a == b or @names(a) != @names(b) }
  }
}

// Whether there's an axis for each trait, with its merges.
pub spec fn Crosstab.has_traits<Record>(self, traits: [Trait<Record>]) -> Bool {
  @axes.size == traits.size and every at, trait in traits { @axes[at].merges == trait.merges }
}

// Whether each record's tally has exactly the names that the traits give that record.
pub spec fn Crosstab.has_records<Record>(
  self,
  tallies: [Size],
  records: [Record],
  traits: [Trait<Record>],
) -> Bool {
  tallies.size == records.size and every position, record in records {
    tallies[position] < @tallies.size and @names(tallies[position]) == bins_of(record, traits)
  }
}

pub fn tabulate<Record>(reference: [Record], pool: [Record], traits: [Trait<Record>]) -> Crosstab {
  claim if succeeds {
    result.has_traits(traits)
      and result.has_records(result.reference_tallies, reference, traits)
      and result.has_records(result.pool_tallies, pool, traits)
  }

  claim if succeeds { result.has_distinct_names() }
  claim if succeeds {
    every at, trait in traits { result.axes[at].name == trait.name }
  }

  claim if succeeds {
    every trait in traits {
      every bin: Text { times_listed(bin, trait.merges) <= 1 }
    }
  }

  claim if fails RepeatedBin { trait_name, bin } {
    any trait in traits {
      trait.name == trait_name and times_listed(bin, trait.merges) > 1
    }
  }

  var combinations = Map<List<Text>, Size>()
  reference_tallies = classify(reference, traits, edit combinations)
  pool_tallies = classify(pool, traits, edit combinations)

  var axes = List<Axis>()
  for at, trait in traits {
    invariant axes.size == at and every done in 0..at {
      axes[done].merges == traits[done].merges and axes[done].name == traits[done].name
    }

    seen = Set.of(combinations.map((labels, _) => labels[at]))
    axes.push(Axis.new(trait.name, trait.merges, seen))
  }

  var tallies = combinations.map((labels, _) => Tally {
    bins: number_bins(axes, labels),
    counts: Counts { reference: 0, pool: 0 },
  })

  count_records(edit tallies, reference_tallies, pool_tallies)
  prove every at, entry in combinations.entry_list() {
    are_numbers(tallies[at].bins, entry.key, axes)
  }

  crosstab = Crosstab { axes, tallies, reference_tallies, pool_tallies }
  prove every at, entry in combinations.entry_list() {
    if entry.key.size == traits.size { crosstab.names(at) == entry.key }
  }

  crosstab
}

// Whether these are the numbers of the bins with these labels, one on each axis.
spec fn are_numbers(bins: [Size], labels: [Text], axes: [Axis]) -> Bool {
  bins.size == axes.size and every at, axis in axes {
    bins[at] < axis.bins.size and at < labels.size and axis.bins[bins[at]].label == labels[at]
  }
}

fn number_bins(axes: [Axis], labels: [Text]) -> List<Size> {
  claim are_numbers(result, labels, axes)

  List.filled_by(axes.size, at => axes[at].number(labels[at]))
}

fn count_records(edit tallies: [Tally], reference_tallies: [Size], pool_tallies: [Size]) {
  claim every at, before in old tallies {
    tallies[at].bins == before.bins
      and tallies[at].counts.reference == before.counts.reference + reference_tallies.count_of(at)
      and tallies[at].counts.pool == before.counts.pool + pool_tallies.count_of(at)
  }

  for at in reference_tallies { tallies[at].counts.reference += 1 }
  for done, at in pool_tallies {
    invariant every number, before in old tallies {
      tallies[number].bins == before.bins
        and tallies[number].counts.reference
          == before.counts.reference + reference_tallies.count_of(number)
        and tallies[number].counts.pool
          == before.counts.pool + pool_tallies[..done].count_of(number)
    }

    tallies[at].counts.pool += 1
  }
}

// Whether each combination's number is its position in the map.
spec fn is_numbered(combinations: Map<List<Text>, Size>) -> Bool {
  every at, entry in combinations.entry_list() { entry.value == at }
}

// Returns the number of each record's combination of bins, and adds the combinations that are new.
fn classify<Record>(
  records: [Record],
  traits: [Trait<Record>],
  edit combinations: Map<List<Text>, Size>,
) -> List<Size> {
  proved require is_numbered(combinations)
  claim is_numbered(combinations)
  claim every at in (old combinations).size..combinations.size {
    combinations.entry_list()[at].key.size == traits.size
  }

  claim (old combinations).entry_list().is_prefix_of(combinations.entry_list())
  claim result.size == records.size
  claim every position, record in records {
    result[position] < combinations.size
      and combinations.entry_list()[result[position]].key == bins_of(record, traits)
  }

  var numbers = List<Size>()
  for record in records {
    next = combinations.size
    numbers.push(combinations.get_or_insert(name_bins(record, traits), next))
  }

  numbers
}

fn name_bins<Record>(record: Record, traits: [Trait<Record>]) -> List<Text> {
  claim result == bins_of(record, traits)

  traits.map(trait => trait.bin_of(record))
}

// Returns the same table with its tallies in the order of their bins, and each tally's new
// position. A large table is several times quicker to go through in that order. It's the same table
// however the records or the any-of lists were ordered, so neither can change what's found in it.
pub fn Crosstab.sorted(self) -> (Crosstab, List<Size>) {
  axes = @axes.map(axis => axis.sorted())
  bins = List.filled_by(@tallies.size, at => number_bins(axes, @labels(at)))
  order = List<Size>.filled_by(@tallies.size, at => at).sorted_by(at => bins[at][..])
  var positions = List<Size>.filled(order.size, 0)
  for position, at in order { positions[at] = position }

  reference_tallies = @reference_tallies.map(at => positions[at])
  pool_tallies = @pool_tallies.map(at => positions[at])
  var tallies = order.map(at => Tally { bins: bins[at], counts: Counts { reference: 0, pool: 0 } })
  count_records(edit tallies, reference_tallies, pool_tallies)
  (Crosstab { axes, tallies, reference_tallies, pool_tallies }, positions)
}

// Returns the names of a tally's bins, one for each trait.
pub fn Crosstab.labels(self, tally: Size) -> List<Text> {
  claim if tally < @tallies.size { result == @names(tally) }

  List.filled_by(@axes.size, axis => @axes[axis].bins[@bin(tally, axis)].label)
}

// Returns the families of a tally's bins. Two tallies may share a cell only if theirs are the same.
pub fn Crosstab.families(self, tally: Size) -> List<Size> {
  claim if tally < @tallies.size { result == @family_key(tally) }

  List.filled_by(@axes.size, axis => @axes[axis].bins[@bin(tally, axis)].family)
}

pub fn Crosstab.bin(self, tally: Size, axis: Size) -> Size { @tallies[tally].bins[axis] }

pub fn Crosstab.counts(self, tallies: [Size]) -> Counts {
  Counts {
    reference: tallies.sum(at => @tallies[at].counts.reference),
    pool: tallies.sum(at => @tallies[at].counts.pool),
  }
}
