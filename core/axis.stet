// Numbers the bins of one trait, and knows which of them may merge.

import ./rules { is_permitted, listed_in, may_merge, permits, times_listed }

part proofs/axis

// Permission to merge some of a trait's bins.
pub type Merge =
  // These bins are in order, and any unbroken run of them may merge.
  | neighbors(List<Text>)
  // Any of these bins may merge with any of the others.
  | any_of(List<Text>)

// A bin that's listed twice has no one place among the others, so it isn't clear what may merge.
pub data RepeatedBin { trait_name: Text, bin: Text }

// A bin's family is the bins that it may merge with, which is named by the number of the first.
pub data Bin { label: Text, family: Size, is_ordered: Bool = false }

pub type Axis {
  pub readonly name: Text,
  // A bin's number is its position here.
  pub readonly bins: List<Bin>,
  numbers: Map<Text, Size>,
  // The caller's own lists.
  pub readonly merges: ProofOnly<List<Merge>>,
}
  claim is_index(@numbers, @bins)
  // The families are the caller's lists, and each other bin is alone.
  claim has_lists(@bins, @merges)
  claim every number in 0..@bins.size { is_alone_or_listed(@bins, number, @merges) }

// Whether the map gives each bin's number by its label, so that no two bins have one label.
spec fn is_index(numbers: Map<Text, Size>, bins: [Bin]) -> Bool {
  (every number, bin in bins { numbers.get(bin.label) == number })
    and every label, number in numbers { number < bins.size and bins[number].label == label }
}

// Whether the bins from `first` on are those of this list, in its order, as one family.
spec fn is_family(bins: [Bin], first: Int, merge: Merge) -> Bool {
  listed = listed_in(merge)
  0 <= first <= bins.size - listed.size and every number in first..first + listed.size {
    bins[number].label == listed[number - first]
      and bins[number].family == first
      and bins[number].is_ordered == (merge is :neighbors(_))
  }
}

spec fn has_lists(bins: [Bin], merges: [Merge]) -> Bool {
  every merge in merges {
    any first in 0..=bins.size { is_family(bins, first, merge) }
  }
}

spec fn is_alone_or_listed(bins: [Bin], number: Int, merges: [Merge]) -> Bool {
  require 0 <= number < bins.size

  first = bins[number].family
  first == number or any merge in merges {
    is_family(bins, first, merge) and first <= number < first + listed_in(merge).size
  }
}

// The bins that may merge come first, as they were listed. The others are sorted, so that their
// numbers don't depend on the order of the records.
pub fn Axis.new(name: Str, merges: [Merge], seen: Set<Text>) -> Axis {
  claim if succeeds { result.merges == merges and result.name == name }
  claim if fails RepeatedBin { trait_name, bin } {
    trait_name == name and times_listed(bin, merges) > 1
  }

  claim if succeeds {
    every bin: Text { times_listed(bin, merges) <= 1 }
  }

  var bins = List<Bin>(), numbers = Map<Text, Size>()
  for at, merge in merges {
    invariant every bin: Text { times_listed(bin, merges[..at]) == Int(numbers.has(bin)) }

    spec before = bins
    add_family(edit bins, edit numbers, name, merge)
    proof families_stay(before, bins, merges[..at], merges)
  }

  for label in seen.keys().sorted() {
    if not numbers.has(label) {
      add(edit bins, edit numbers, Bin { label, family: bins.size })
    }
  }

  Axis { name, bins, numbers, merges: proof_only(merges) }
}

// Numbers the bins of one list.
fn add_family(edit bins: List<Bin>, edit numbers: Map<Text, Size>, name: Str, merge: Merge) {
  proved require is_index(numbers, bins)
  claim is_index(numbers, bins) and (old bins).is_prefix_of(bins)
  claim if succeeds {
    is_family(bins, old bins.size, merge) and bins.size == old bins.size + listed_in(merge).size
  }

  claim if succeeds {
    every bin: Text {
      Int(numbers.has(bin)) == Int((old numbers).has(bin)) + listed_in(merge).count_of(bin)
    }
  }

  claim if fails RepeatedBin { trait_name, bin } {
    trait_name == name and Int((old numbers).has(bin)) + listed_in(merge).count_of(bin) > 1
  }

  family = bins.size
  labels = match merge {
    :neighbors(listed) | :any_of(listed) => listed
  }

  for at, label in labels {
    invariant every bin: Text {
      Int(numbers.has(bin)) == Int((old numbers).has(bin)) + labels[..at].count_of(bin)
    }

    if numbers.has(label) { fail RepeatedBin { trait_name: name, bin: label } }
    add(edit bins, edit numbers, Bin { label, family, is_ordered: merge is :neighbors(_) })
  }
}

fn add(edit bins: List<Bin>, edit numbers: Map<Text, Size>, take bin: Bin) {
  numbers[bin.label] = bins.size
  bins.push(bin)
}

// Returns the same bins and merges, with each any-of list in the order of its labels.
pub fn Axis.sorted(self) -> Axis {
  merges: List<Merge> = @bins.chunks_by(bin => bin.family).map(family => {
    labels = family.map(bin => bin.label)
    if family[0].is_ordered { Merge.neighbors(labels) } else { Merge.any_of(labels.sorted()) }
  })

  Axis.new(@name, merges, Set()) catch _ { panic("no two bins have one label") }
}

pub fn Axis.number(self, label: Str) -> Size {
  claim result < @bins.size and @bins[result].label == label

  @numbers.get(label) else panic("an axis has every label that was seen")
}

// Whether a bin is part of what these bins merge into.
pub spec fn Axis.spans(self, numbers: [Size], number: Int) -> Bool {
  require 0 <= number < @bins.size

  if @bins[number].is_ordered {
    (any low in numbers { low <= number }) and any high in numbers { number <= high }
  } else {
    any member in numbers { member == number }
  }
}

// Whether these labels have each of these bins, and no bin beyond what they span.
pub spec fn Axis.names_span(self, labels: [Text], numbers: [Size]) -> Bool {
  every number, bin in @bins {
    if labels.has(bin.label) {
      @spans(numbers, number)
    } else {
      every member in numbers { member != number }
    }
  }
}

// Returns the labels of what these bins merge into. A run includes the empty bins inside it.
pub fn Axis.merged_labels(self, numbers: [Size]) -> List<Text> {
  proved require numbers.size > 0, every number in numbers { number < @bins.size }
  proved require every number in numbers { @bins[number].family == @bins[numbers[0]].family }
  claim is_permitted(result, @merges)
  claim @names_span(result, numbers)

  sorted = Set.of(numbers).keys().sorted()
  prove every number: Size { sorted.has(number) == numbers.has(number) }
  prove sorted.strictly_sorted((a, b) => a < b)
  (low, high) = (sorted[0], sorted[sorted.size - 1])
  prove numbers.has(low) and numbers.has(high)
  prove every number in numbers { low <= number <= high }
  if not @bins[low].is_ordered {
    proof heap_is_permitted(self, sorted)
    proof heap_has_members(self, numbers, sorted)
    return sorted.map(number => @bins[number].label)
  }

  proof run_is_permitted(self, low, high)
  proof run_has_members(self, numbers, low, high)
  @bins[low..=high].map(bin => bin.label)
}
