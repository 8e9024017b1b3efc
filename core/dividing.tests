import ../tests/helpers { any_of, groups, letter_trait, neighbors }
import ./axis { Merge }

// Has one cell of the whole table divided, and names the parts. The first trait is the tighter, and
// `given` is in the table's order.
fn parts(
  table: Str,
  merges: [Merge],
  given: [Int],
  divide: fn(Divider, List<Tallies>) -> List<Tallies>,
) -> List<Text> {
  (reference, pool) = groups(table)
  traits = List.filled_by(merges.size, at => letter_trait(at, [merges[at]]))
  counted = crosstab.tabulate(reference, pool, traits)
  widest = Widest.of(counted, Counts { reference: 1, pool: 1 }) else panic("some records match")
  finest_first = List<Size>.filled_by(merges.size, at => at)
  divider = Divider {
    crosstab: counted,
    widest,
    finest_first,
    size: given.sum(),
    given: copy given,
    merge_size: given.sum(),
  }

  divide(divider, [List<Size>.filled_by(counted.tallies.size, at => at)])
    .map(cell => cell.map(at => counted.labels(at).join("")).join(" "))
    .sorted()
}

test "bins in no order are paired, though no bin could leave alone and no run could either" {
  (merge, expected) =
    each<(Merge, List<Text>)>((any_of("abcd"), ["a d", "b c"]), (neighbors("abcd"), ["a b c d"]))

  table = "a 1/0, b 1/5, c 1/15, d 1/20"
  expect parts(table, [merge], [0, 5, 15, 20], (divider, cells) => divider.keep_fine(cells))
    == expected
}

test "a short bin stays with the one that makes up for it in the counts" {
  (given, expected) =
    each<([Int; 3], List<Text>)>(([4, 16, 10], ["a b", "c"]), ([4, 10, 16], ["a c", "b"]))

  table = "a 1/4, b 1/50, c 1/50"
  expect parts(table, [any_of("abc")], given, (divider, cells) => divider.keep_fine(cells))
    == expected
}

test "a looser trait is divided freely only where the parts already have their shares" {
  (table, merges) = ("ax 1/50, ay 1/50, bx 1/50, by 1/50", [any_of("ab"), any_of("xy")])
  expect parts(table, merges, [10, 10, 15, 5], (divider, cells) => divider.divide_freely(cells))
    == ["ax", "ay", "bx by"]
}
