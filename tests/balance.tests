import subsample { Balance, BinCounts, Options, draw }
import ./helpers { group, letter_trait, neighbors }

test "an exact match closes the gap" {
  sample = draw(group("b a*3"), group("a*6 b*12 c*6"), [letter_trait(0, [neighbors("cdba")])], 1)
  expect sample.balance == [
    Balance {
      name: "letter 1",
      bins: [
        BinCounts { bin: "c", reference: 0, pool: 6, drawn: 0 },
        BinCounts { bin: "b", reference: 1, pool: 12, drawn: 2 },
        BinCounts { bin: "a", reference: 3, pool: 6, drawn: 6 },
      ],
      gap_before: 0.5,
      gap_after: 0.0,
    },
  ]
}

test "a merge doesn't hide the gap between its bins" {
  sample = draw(group("a b*3"), group("b*8"), [letter_trait(0, [neighbors("ab")])], 1)
  expect sample.balance[0].gap_after == 0.25
}

test "leaving records out doesn't hide their gap" {
  options = Options { leave_out_unmatched: true }
  sample = draw(group("a b*3"), group("b*8"), [letter_trait(0)], 1, options)
  expect sample.balance[0].gap_after == 0.25
}
