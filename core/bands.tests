import sim
import tasks

fn age_band(age: F64) -> Text { Bands.new([30.0, 45.5]).label(age) }

test age_band {
  -F64.infinity() => "under 30"
  29.99           => "under 30"
  30.0            => "30 to under 45.5"
  45.5            => "45.5 and over"
  F64.infinity()  => "45.5 and over"
  0.0 / 0.0       => "missing"
}

test "edges can be in any order, and can repeat" {
  expect Bands.new([9.0, 0.0, 9.0, -0.0]).labels == ["under 0", "0 to under 9", "9 and over"]
}

test "an edge that's NaN is refused" {
  sim.allow_panics(1)
  edges = each<List<F64>>([0.0 / 0.0], [1.0, 0.0 / 0.0, 2.0])
  expect tasks.isolated(() => Bands.new(edges).labels) fails tasks.StopReport { .. }
}

test "with no edges there's one band" { expect Bands.new([]).label(5.0) == "any" }

test "edges that are very close still name different bands" {
  expect Set.of(Bands.new([1.0, 1.0 + F64.epsilon(), 1.0 + 2.0 * F64.epsilon()]).labels).size == 4
}

test "a number is in the band between the edges around it" (numbers: List<F64>, other: F64) {
  edges = numbers.filter(edge => not edge.is_nan())
  bands = Bands.new(edges)
  expect Set.of(bands.labels + ["missing"]).size == bands.labels.size + 1

  var distinct = List<F64>()
  for edge in edges { distinct.push_unique(edge) }
  expect bands.labels.size == distinct.size + 1
  for number in (numbers + [other]).filter(number => not number.is_nan()) {
    expect bands.label(number) == bands.labels[distinct.count(edge => edge <= number)]
  }
}

test "each of many bands is named by its own edges" {
  bands = Bands.new(List.filled_by(100, at => F64(at * 37 % 100)))
  expect every low in 0..99 { bands.label(F64(low) + 0.5) == "{low} to under {low + 1}" }
}
