import ../tests/helpers { letter_trait }

test "both groups are counted under the same combinations" {
  traits = [letter_trait(0), letter_trait(1)]
  crosstab = tabulate<Text>(["bx", "ay", "bx"], ["ax", "bx"], traits)
  expect crosstab.axes.map(axis => axis.bins.map(bin => bin.label)) == [["a", "b"], ["x", "y"]]
  expect crosstab.reference_tallies == [0, 1, 0] and crosstab.pool_tallies == [2, 0]
  expect crosstab.labels(1) == ["a", "y"]
  expect crosstab.tallies == [
    Tally { bins: [1, 0], counts: Counts { reference: 2, pool: 1 } },
    Tally { bins: [0, 1], counts: Counts { reference: 1, pool: 0 } },
    Tally { bins: [0, 0], counts: Counts { reference: 0, pool: 1 } },
  ]
}

test "a sorted table has the same tallies, in the order of their bins" {
  traits = [letter_trait(0)]
  crosstab = tabulate<Text>(["c", "a", "c"], ["b", "c"], traits)
  (sorted, positions) = crosstab.sorted()
  expect positions == [2, 0, 1]
  expect positions.map(at => sorted.tallies[at]) == crosstab.tallies
  expect sorted.reference_tallies == [2, 0, 2] and sorted.pool_tallies == [1, 2]
}
