// Bin names are compared exactly, in records and in merges.

import subsample { Merge, Options, Trait, Unmatched, draw }
import ./helpers { itself }

// Different names that trimming, folding, parsing or shortening would confuse.
fn lookalikes() -> List<Text> {
  long = "x".repeat(300)
  ["north", "North", " north", "north ", "north\n", "north\u{a0}", "north\u{0}", "", " "]
    + ["caf\u{e9}", "cafe\u{301}", "cafe", "1", "01", "1.0", long + "a", long + "b"]
}

fn by_name(take merges: List<Merge> = []) -> List<Trait<Text>> {
  [Trait<Text> { name: "name", bin_of: itself, merges }]
}

test "names that look alike are different bins, and are reported as they were given" {
  names = lookalikes()
  sample = draw(names, names, by_name(), 1)
  expect sample.cells.flat_map(cell => cell.bins[0]) == names.sorted()
  expect sample.cells.size == names.size
  expect sample.balance[0].bins.map(counts => counts.bin) == names.sorted()
}

test "a name has no counterpart in one that looks like it" {
  name = each(lookalikes())
  others = lookalikes().filter(other => other != name)
  listed: List<Unmatched> = [Unmatched { position: 0, bins: [name] }]
  expect draw([name], others, by_name(), 1) fails :nothing_matches(listed)
}

test "a merge lists just the name that it spells" {
  name = each(lookalikes())
  merge = each<Merge>(:neighbors([name, "south"]), :any_of([name, "south"]))
  options = Options { leave_out_unmatched: true }
  sample = draw(lookalikes(), ["south"], by_name([merge]), 1, options)
  expect sample.cells.map(cell => cell.bins) == [[[name, "south"]]]
  expect sample.unmatched.size == lookalikes().size - 1
}

test "names that look alike aren't repeats in a merge" {
  expect draw(["north"], ["north"], by_name([:neighbors(lookalikes())]), 1).drawn == [0]
}

fn part(record: (Text, Text), at: Size) -> Text {
  if at == 0 { record.0 } else { record.1 }
}

test "the names of two traits don't run together" {
  glue = each("", " ", ",", "|", "/", "\t", "\u{0}", " + ")
  traits = List.filled_by(2, at => Trait<(Text, Text)> { name: "part", bin_of: part(_, at) })
  expect draw([("a{glue}b", "c")], [("a", "b{glue}c")], traits, 1) fails :nothing_matches(_)
}

test "the report shows why a name with a stray space has no counterpart" {
  options = Options { leave_out_unmatched: true }
  report = draw(["south", "south ", ""], ["south"], by_name(), 1, options).report()
  expect report.ends_with("name      positions\n\"south \"  1\n\"\"        2\n")
}

test "the report quotes no name that can be read as it is" {
  name = each("60+", "São Paulo", "北京", `12" pizza`, `a\b`, "-5 to under 0")
  expect draw<Text>([name], [name], by_name(), 1).report().contains("\n{name}  ")
}

test "the report doesn't show one bin as if it were a merge" {
  report = draw(["sales + support"], ["sales + support"], by_name(), 1).report()
  expect report.contains("\n\"sales + support\"  ")
}
