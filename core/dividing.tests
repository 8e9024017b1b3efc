import ../tests/helpers { any_of, group, letter_trait, neighbors }
import ./axis { Merge }

// Has one cell of the whole table divided, and names the parts. The first trait is the tighter, and
// `drawn` is the sample that the cuts are to fit.
fn parts(
  reference: Str,
  pool: Str,
  merges: [Merge],
  drawn: [Text],
  divide: fn(Divider, List<Tallies>) -> List<Tallies>,
) -> List<Text> {
  traits = List.filled_by(merges.size, at => letter_trait(at, [merges[at]]))
  counted = crosstab.tabulate(group(reference), group(pool), traits)
  widest = Widest.of(counted, Counts { reference: 1, pool: 1 }) else panic("some records match")
  finest_first = List<Size>.filled_by(merges.size, at => at)
  given = List<Int>.filled_by(counted.tallies.size, at => {
    drawn.count(record => record == counted.labels(at).join(""))
  })

  divider = Divider {
    crosstab: counted,
    widest,
    finest_first,
    size: drawn.size,
    given,
    merge_size: drawn.size,
  }

  divide(divider, [List<Size>.filled_by(counted.tallies.size, at => at)])
    .map(cell => cell.map(at => counted.labels(at).join("")).join(" "))
    .sorted()
}

test "bins in no order are paired, though no bin could leave alone and no run could either" {
  (merge, expected) =
    each<(Merge, List<Text>)>((any_of("abcd"), ["a d", "b c"]), (neighbors("abcd"), ["a b c d"]))

  (reference, pool) = ("a b c d", "b*5 c*15 d*20")
  expect parts(reference, pool, [merge], group(pool), (divider, cells) => divider.keep_fine(cells))
    == expected
}

test "a short bin stays with the one that makes up for it in the counts" {
  (drawn, expected) =
    each<(Str, List<Text>)>(("a*4 b*16 c*10", ["a b", "c"]), ("a*4 b*10 c*16", ["a c", "b"]))

  (reference, pool) = ("a b c", "a*4 b*50 c*50")
  expect parts(
    reference,
    pool,
    [any_of("abc")],
    group(drawn),
    (divider, cells) => divider.keep_fine(cells),
  ) == expected
}

test "a looser trait is divided freely only where the parts already have their shares" {
  (reference, pool) = ("ax ay bx by", "ax*50 ay*50 bx*50 by*50")
  merges = [any_of("ab"), any_of("xy")]
  expect parts(
    reference,
    pool,
    merges,
    group("ax*10 ay*10 bx*15 by*5"),
    (divider, cells) => divider.divide_freely(cells),
  ) == ["ax", "ay", "bx by"]
}
