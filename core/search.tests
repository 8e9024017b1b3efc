import ../tests/helpers { any_of, group, letter_trait, neighbors }

const minimum = Counts { reference: 1, pool: 5 }

test "tighter limits come first, and equal ones keep their order" {
  expect finest_first([1.0, 0.05, 0.0, 0.05, 1.0]) == [2, 1, 3, 0, 4]
}

test "a plan is as large as its limit allows" {
  traits = [letter_trait(0, [neighbors("abc")])]
  counted = crosstab.tabulate(group("a*50 b*30 c*20"), group("a*20 b*200 c*200"), traits)
  expect plan(counted, minimum, [0.1]).given == [20, 20, 10]
  expect plan(counted, minimum, [1.0]).given == [20, 200, 200]
}

test "a larger size is found beyond a long run of sizes that fail" {
  // Up to 220 records, the second trait takes all of the shortage. Past that, both share it.
  traits = [letter_trait(0, [any_of("ab")]), letter_trait(1, [any_of("xy")])]
  counted = crosstab.tabulate(group("ax ay bx by"), group("ax*10 ay*100 bx*100 by*100"), traits)
  expect plan(counted, minimum, [0.1, 0.1]).size == 75
  expect plan(counted, minimum, [0.11, 0.11]).size == 282
}

test "if no size is within the limit, the plan is for the closest" {
  // A tenth of the reference group is left out, and past 18 records there's too little "a" as well.
  traits = [letter_trait(0, [any_of("ab")])]
  counted = crosstab.tabulate(group("a*5 b*4 z"), group("a*9 b*200"), traits)
  closest = plan(counted, minimum, [0.05])
  expect closest.given[0] * 10 >= closest.size * 5 and closest.given[1] * 10 >= closest.size * 4
}

test "a plan stops at the cap, or at the largest size below it that's within the limit" {
  traits = [letter_trait(0, [neighbors("abc")])]
  counted = crosstab.tabulate(group("a*50 b*30 c*20"), group("a*20 b*200 c*200"), traits)
  expect plan(counted, minimum, [0.1], TightCap { cap: 45, uncapped_size: 50 }).size == 45
  expect plan(counted, minimum, [0.0], TightCap { cap: 39, uncapped_size: 40 }).given == [15, 9, 6]
}

test "if no size up to the cap is within the limit, the plan is for the closest of those" {
  counted = crosstab.tabulate(group("a*5 b*3 c*2"), group("a*20 b*20 c*20"), [letter_trait(0)])
  expect plan(counted, minimum, [0.0], TightCap { cap: 5, uncapped_size: 40 }).given == [2, 1, 1]
}
