import ../tests/helpers { any_of, group, letter_trait }
import ./crosstab { tabulate }

test "where either trait could merge, the one that's to be finest is kept apart" {
  traits = [letter_trait(0, [any_of("ab")]), letter_trait(1, [any_of("xy")])]
  counted = tabulate(group("ax bx ay by"), group("ax*9 bx*9 ay*9"), traits)
  minimum = Counts { reference: 1, pool: 5 }
  expect form(counted, minimum, 0, Preferences(counted, [0, 1]))
    .any(block => block.bins == [["b"], ["x", "y"]])
  expect form(counted, minimum, 0, Preferences(counted, [1, 0]))
    .any(block => block.bins == [["a", "b"], ["y"]])
}
