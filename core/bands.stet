// Turns a number, such as an age, into a bin.

pub type Bands {
  edges: List<F64>,
  // The bands' names from lowest to highest, as `:neighbors` wants them.
  pub readonly labels: List<Text>,
} where labels.size == edges.size + 1

// Each edge is the lowest number of a band, and one more band lies below them all. They can be in
// any order and can repeat, as quantiles often do.
pub fn Bands.new(edges: [F64]) -> Bands {
  require edges.all(edge => not edge.is_nan())

  var rising = edges.sorted_by(edge => edge)
  rising.dedup()
  labels = List.filled_by(rising.size + 1, at => match (rising.get(at - 1), rising.get(at)) {
    (none, none) => "any"
    (none, some(high)) => "under {high}"
    (some(low), some(high)) => "{low} to under {high}"
    (some(low), none) => "{low} and over"
  })

  Bands { edges: rising, labels }
}

// Returns the name of a number's band. NaN is in a bin of its own, "missing", which isn't a band.
pub fn Bands.label(self, number: F64) -> Text {
  if number.is_nan() { return "missing" }
  @labels[@edges.partition_point(edge => edge <= number)]
}
