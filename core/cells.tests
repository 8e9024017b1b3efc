import ../tests/helpers { any_of, group, letter_trait, neighbors }
import ./crosstab { tabulate }

test "where either trait could merge, the one that's to be finest is kept apart" {
  traits = [letter_trait(0, [any_of("ab")]), letter_trait(1, [any_of("xy")])]
  counted = tabulate(group("ax bx ay by"), group("ax*9 bx*9 ay*9"), traits)
  minimum = Counts { reference: 1, pool: 5 }
  expect form(counted, minimum, 0, :finest(Preferences(counted, [0, 1])))
    .any(block => block.bins == [["b"], ["x", "y"]])
  expect form(counted, minimum, 0, :finest(Preferences(counted, [1, 0])))
    .any(block => block.bins == [["a", "b"], ["y"]])
}

// The tallies are ax, bx, cx, ay, by and cy. Only the pool has cy.
fn planned(take merge: axis.Merge, take cell_of: List<Size?>) -> List<Text> {
  traits = [letter_trait(0, [merge]), letter_trait(1, [any_of("xy")])]
  counted = tabulate(group("ax bx cx ay by"), group("ax bx cx ay by cy"), traits)
  form(counted, Counts { reference: 1, pool: 1 }, 0, :planned(cell_of))
    .map(block => block.bins.map(bins => bins.join("")).join(","))
}

test "planned cells are formed as they are, though they could be finer" {
  expect planned(neighbors("abc"), [0, 0, 0, 0, 0, 0]) == ["abc,xy"]
  expect planned(neighbors("abc"), [0, 1, 1, 2, 2, none]) == ["a,x", "ab,y", "bc,x"]
  expect planned(any_of("abc"), [0, 1, 0, 0, 1, 0]) == ["ac,xy", "b,xy"]
}
