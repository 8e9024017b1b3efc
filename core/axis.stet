// Numbers the bins of one trait, and knows which of them may merge.

// Permission to merge some of a trait's bins.
pub type Merge =
  // These bins are in order, and any unbroken run of them may merge.
  | neighbors(List<Text>)
  // Any of these bins may merge with any of the others.
  | any_of(List<Text>)

// A bin that's listed twice has no one place among the others, so it isn't clear what may merge.
pub data RepeatedBin { trait_name: Text, bin: Text }

// A bin's family is the bins that it may merge with, which is named by the number of the first.
pub data Bin { label: Text, family: Size, is_ordered: Bool = false }

pub type Axis {
  pub readonly name: Text,
  // A bin's number is its position here.
  pub readonly bins: List<Bin>,
  numbers: Map<Text, Size>,
}

// The bins that may merge come first, as they were listed. The others are sorted, so that their
// numbers don't depend on the order of the records.
pub fn Axis.new(name: Str, merges: [Merge], seen: Set<Text>) -> Axis {
  var axis = Axis { name, bins: [], numbers: Map() }
  for merge in merges {
    family = axis.bins.size
    labels = match merge {
      :neighbors(listed) | :any_of(listed) => listed
    }

    for label in labels {
      if axis.numbers.has(label) { fail RepeatedBin { trait_name: name, bin: label } }
      axis.add(Bin { label, family, is_ordered: merge is :neighbors(_) })
    }
  }

  for label in seen.keys().sorted() {
    if not axis.numbers.has(label) { axis.add(Bin { label, family: axis.bins.size }) }
  }

  axis
}

fn Axis.add(edit self, take bin: Bin) {
  @numbers[bin.label] = @bins.size
  @bins.push(bin)
}

pub fn Axis.number(self, label: Str) -> Size {
  @numbers.get(label) else panic("an axis has every label that was seen")
}

// Returns the labels of what these bins merge into. A run includes the empty bins inside it.
pub fn Axis.merged_labels(self, numbers: [Size]) -> List<Text> {
  // Every final cell passes through here, so none can hold a merge that wasn't permitted.
  require numbers.all(number => @bins[number].family == @bins[numbers[0]].family)

  sorted = Set.of(numbers).keys().sorted()
  if not @bins[sorted[0]].is_ordered { return sorted.map(number => @bins[number].label) }
  @bins[sorted[0]..=sorted[sorted.size - 1]].map(bin => bin.label)
}
