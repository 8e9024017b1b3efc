// Lemmas about the families of an axis.

part of axis

proof fn families_stay(before: [Bin], bins: [Bin], done: [Merge], merges: [Merge]) {
  require before.is_prefix_of(bins), has_lists(before, done)
  require every number in 0..before.size { is_alone_or_listed(before, number, merges) }
  claim has_lists(bins, done)
  claim every number in 0..before.size { is_alone_or_listed(bins, number, merges) }
}

// Two bins are in one family exactly if the caller lets them merge.
pub proof fn families_are_lists(axis: Axis, a: Int, b: Int) {
  require 0 <= a < axis.bins.size, 0 <= b < axis.bins.size
  claim (axis.bins[a].family == axis.bins[b].family)
    == may_merge(axis.bins[a].label, axis.bins[b].label, axis.merges)
}

// A family's bins are numbered together, and are all in order or all in none.
pub proof fn family_is_unbroken(axis: Axis, low: Int, number: Int, high: Int) {
  require 0 <= low <= number <= high < axis.bins.size
  require axis.bins[low].family == axis.bins[high].family
  claim axis.bins[number].family == axis.bins[low].family
  claim axis.bins[number].is_ordered == axis.bins[low].is_ordered
}

proof fn run_is_permitted(axis: Axis, low: Int, high: Int) {
  require 0 <= low <= high < axis.bins.size
  require axis.bins[low].family == axis.bins[high].family

  spec run = axis.bins[low..=high].map(bin => bin.label)
  claim is_permitted(run, axis.merges)

  spec first = axis.bins[high].family
  prove every merge in axis.merges {
    if is_family(axis.bins, first, merge) and high < first + listed_in(merge).size {
      permits(merge, run)
    }
  } by {
    prove listed_in(merge)[low - first..low - first + run.size] == run
  }
}

proof fn heap_is_permitted(axis: Axis, numbers: [Size]) {
  require numbers.size > 0, numbers.strictly_sorted((a, b) => a < b)
  require every number in numbers { number < axis.bins.size }
  require every number in numbers { axis.bins[number].family == axis.bins[numbers[0]].family }
  require not axis.bins[numbers[0]].is_ordered

  spec heap = numbers.map(number => axis.bins[number].label)
  claim is_permitted(heap, axis.merges)

  spec high = numbers[numbers.size - 1]
  spec first = axis.bins[high].family
  prove every number in numbers { first <= number <= high }
}

proof fn run_has_members(axis: Axis, numbers: [Size], low: Size, high: Size) {
  require low <= high < axis.bins.size, numbers.has(low), numbers.has(high)
  require every number in numbers { low <= number <= high }
  require axis.bins[low].family == axis.bins[high].family, axis.bins[low].is_ordered

  spec run = axis.bins[low..=high].map(bin => bin.label)
  claim axis.names_span(run, numbers)
}

proof fn heap_has_members(axis: Axis, numbers: [Size], sorted: [Size]) {
  require every number: Size { sorted.has(number) == numbers.has(number) }
  require every number in sorted { number < axis.bins.size }
  claim axis.names_span(sorted.map(number => axis.bins[number].label), numbers)
}
