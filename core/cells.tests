import ../tests/helpers { any_of, group, letter_trait, neighbors }
import ./crosstab { tabulate }

test "no cell needs more than every permitted merge could give it" {
  counted = tabulate(group("a b c*4 z"), group("a*3 c*40"), [letter_trait(0, [any_of("ab")])])
  widest = Widest.of(counted, Counts { reference: 3, pool: 5 }) else panic("some records match")
  expect widest.cells == [[0, 1], [2]]
  expect widest.needs(1, 100) == Needs { reference: 2, pool: 3, sample_size: 9, matched: 6 }
  expect widest.needs(2, 8) == Needs { reference: 3, pool: 5, sample_size: 8, matched: 6 }
}

test "there are no widest cells if nothing matches" {
  counted = tabulate(group("a"), group("b"), [letter_trait(0)])
  expect Widest.of(counted, Counts { reference: 1, pool: 5 }) is none
}

test "where either trait could merge, the one that's to be finest is kept apart" {
  traits = [letter_trait(0, [any_of("ab")]), letter_trait(1, [any_of("xy")])]
  counted = tabulate(group("ax bx ay by"), group("ax*9 bx*9 ay*9"), traits)
  widest = Widest.of(counted, Counts { reference: 1, pool: 5 }) else panic("some records match")
  expect form(counted, widest, :finest(0, Preferences(counted, [0, 1])))
    .any(block => block.bins == [["b"], ["x", "y"]])
  expect form(counted, widest, :finest(0, Preferences(counted, [1, 0])))
    .any(block => block.bins == [["a", "b"], ["y"]])
}

// The tallies are ax, bx, cx, ay, by and cy. Only the pool has cy.
fn planned(take merge: axis.Merge, take cell_of: List<Size?>) -> List<Text> {
  traits = [letter_trait(0, [merge]), letter_trait(1, [any_of("xy")])]
  counted = tabulate(group("ax bx cx ay by"), group("ax bx cx ay by cy"), traits)
  widest = Widest.of(counted, Counts { reference: 1, pool: 1 }) else panic("some records match")
  form(counted, widest, :planned(cell_of))
    .map(block => block.bins.map(bins => bins.join("")).join(","))
}

test "planned cells are formed as they are, though they could be finer" {
  expect planned(neighbors("abc"), [0, 0, 0, 0, 0, 0]) == ["abc,xy"]
  expect planned(neighbors("abc"), [0, 1, 1, 2, 2, none]) == ["a,x", "ab,y", "bc,x"]
  expect planned(any_of("abc"), [0, 1, 0, 0, 1, 0]) == ["ac,xy", "b,xy"]
}
