import ../tests/helpers { any_of, group, letter_trait, neighbors }
import ./axis { Merge }

// Has one cell of the whole table divided, and names the parts. The first trait is the tighter, and
// `given` is in the reference group's order.
fn parts(
  reference: Str,
  pool: Str,
  merges: [Merge],
  given: [Int],
  divide: fn(Divider, List<Tallies>) -> List<Tallies>,
) -> List<Text> {
  traits = List.filled_by(merges.size, at => letter_trait(at, [merges[at]]))
  counted = crosstab.tabulate(group(reference), group(pool), traits)
  widest = Widest.of(counted, Counts { reference: 1, pool: 1 }) else panic("some records match")
  finest_first = List<Size>.filled_by(merges.size, at => at)
  divider = Divider {
    crosstab: counted,
    widest,
    finest_first,
    size: given.sum(),
    given: copy given,
    merge_size: given.sum(),
  }

  divide(divider, [List<Size>.filled_by(counted.tallies.size, at => at)])
    .map(cell => cell.map(at => counted.labels(at).join("")).join(" "))
    .sorted()
}

test "bins in no order are paired, though no bin could leave alone and no run could either" {
  (merge, expected) =
    each<(Merge, List<Text>)>((any_of("abcd"), ["a d", "b c"]), (neighbors("abcd"), ["a b c d"]))

  (reference, pool) = ("a b c d", "b*5 c*15 d*20")
  expect parts(
    reference,
    pool,
    [merge],
    [0, 5, 15, 20],
    (divider, cells) => divider.keep_fine(cells),
  ) == expected
}

test "a short bin stays with the one that makes up for it in the counts" {
  (given, expected) =
    each<([Int; 3], List<Text>)>(([4, 16, 10], ["a b", "c"]), ([4, 10, 16], ["a c", "b"]))

  (reference, pool) = ("a b c", "a*4 b*50 c*50")
  expect parts(
    reference,
    pool,
    [any_of("abc")],
    given,
    (divider, cells) => divider.keep_fine(cells),
  ) == expected
}

test "a looser trait is divided freely only where the parts already have their shares" {
  (reference, pool) = ("ax ay bx by", "ax*50 ay*50 bx*50 by*50")
  merges = [any_of("ab"), any_of("xy")]
  expect parts(
    reference,
    pool,
    merges,
    [10, 10, 15, 5],
    (divider, cells) => divider.divide_freely(cells),
  ) == ["ax", "ay", "bx by"]
}
