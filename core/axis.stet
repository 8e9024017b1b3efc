// Numbers the bins of one trait.

pub type Axis {
  pub readonly name: Text,
  // A bin's number is its position here.
  pub readonly labels: List<Text>,
  numbers: Map<Text, Size>,
}

// The bins are sorted, so that their numbers don't depend on the order of the records.
pub fn Axis.new(name: Str, seen: Set<Text>) -> Axis {
  var axis = Axis { name, labels: [], numbers: Map() }
  for label in seen.keys().sorted() { axis.add(label) }
  axis
}

fn Axis.add(edit self, label: Str) {
  @numbers[label] = @labels.size
  @labels.push(label)
}

pub fn Axis.number(self, label: Str) -> Size {
  @numbers.get(label) else panic("an axis has every label that was seen")
}
