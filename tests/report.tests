import subsample { Merge, Options, OverLimit, Problem, TightCap, Trait, Unmatched, draw }
import ./helpers { any_of, digits, group, itself, letter_trait }

test "the report shows the bottlenecks, the balance and who was left out" {
  traits = [letter_trait(0, [any_of("ab")]), letter_trait(1)]
  options = Options { leave_out_unmatched: true }
  sample = draw(group("ax*4 cx ay bx*2 cx cy"), group("ax*12 ay*8"), traits, 1, options)
  expect sample.report() == """
    Drew 14 of 20 pool records, to match 7 of 10 reference records.

    Cells, by the largest sample that each could supply:
    letter 1  letter 2  reference  pool  drawn  capacity
    a + b     x                 6    12     12        14  bottleneck
    a         y                 1     8      2        56

    letter 1  reference    pool  sample
    a             50.0%  100.0%  100.0%
    b             20.0%    0.0%    0.0%
    c             30.0%    0.0%    0.0%
    (gap)                 50.0%   50.0%

    letter 2  reference   pool  sample
    x             80.0%  60.0%   85.7%
    y             20.0%  40.0%   14.3%
    (gap)                20.0%    5.7%

    Reference records left out, with no counterpart in the pool:
    letter 1  letter 2  positions
    c         x         4, 8
    c         y         9

    """
}

test "with limits, the report shows each with its gap, what stopped the sample and whom to recruit" {
  traits = [letter_trait(0, [any_of("abc")], 0.25), letter_trait(1), letter_trait(2, [], 0.0004)]
  sample = draw(group("axp*2 bxp cxp"), group("axp*3 bxp*2 cxp*40"), traits, 1)
  expect sample.report().starts_with("""
    Drew 10 of 45 pool records, to match 4 of 4 reference records.

    Cells, by the largest sample that each could supply:
    letter 1   letter 2  letter 3  reference  pool  drawn  capacity
    a + b + c  x         p                 4    45     10        45

    Limits on the gaps:
    trait     limit    gap
    letter 1  25.0%  25.0%  kept the sample from being larger
    letter 2   none   0.0%
    letter 3  0.04%  0.00%

    Combinations to recruit, whose pool is short of their share:
    letter 1  letter 2  letter 3  share  pool
    a         x         p          5.00     3
    b         x         p          2.50     2

    letter 1  reference   pool  sample

    """)
}

fn message(problem: Problem) -> Text { "{problem}" }

test "a problem says what's wrong" {
  listed: List<Unmatched> = [Unmatched { position: 3, bins: ["a"] }]
  expect message(:empty_reference) == "the reference group is empty"
  expect message(:repeated_bin("age", "old")) == "the merges for age list the bin old twice"
  expect message(:repeated_bin("age\n", "")) == `the merges for "age\u{a}" list the bin "" twice`
  expect message(:nothing_matches(listed)) == "no reference record has a counterpart in the pool"
  expect message(:unmatched(listed))
    == "the pool has no counterpart for 1 reference record: "
      + "permit more merges, or set leave_out_unmatched"
}

test "a problem with limits gives them in full, and says that its gaps are the closest found" {
  expect message(:invalid_limit("age", 1.5)) == "the limit for age is 1.5, and must be from 0 to 1"
  over: List<OverLimit> = [
    OverLimit { trait_name: "age", limit: 0.05, gap: 0.1 },
    OverLimit { trait_name: "", limit: 0.02, gap: 0.02001 },
  ]

  expect message(:over_limits(over, none))
    == "no sample was found within the limits: in the closest one found, "
      + "age has a gap of 0.1, over its limit of 0.05, "
      + `and "" has a gap of 0.02001, over its limit of 0.02`
}

test "a missed limit says if the cap was the cause, with both numbers" {
  over: List<OverLimit> = [OverLimit { trait_name: "age", limit: 0.0, gap: 0.05 }]
  expect message(:over_limits(over, TightCap { cap: 9, uncapped_size: 40 }))
    == "no sample was found within the limits because of the cap of 9 (the study draws 40 without it): "
      + "in the closest one found, age has a gap of 0.05, over its limit of 0"
}

test "a problem with the cap gives it" {
  expect message(:invalid_cap(-3)) == "the cap is -3, and must be at least 1"
}

test "the report has a row for each of hundreds of cells, and marks every bottleneck" {
  records = List.filled_by(300, number => number)
  report = draw(records, records, [Trait<Int> { name: "number", bin_of: digits }], 1).report()
  expect report.count("bottleneck") == 300 and report.count("0.3%") == 900
}

test "a cell of a thousand merged bins doesn't make the report megabytes long" {
  // The pool has only the first thousand numbers, so the others merge into one cell.
  reference = List.filled_by(2_000, number => number)
  merges: List<Merge> = [:any_of(reference.map(number => digits(number)))]
  traits = [Trait<Int> { name: "number", bin_of: digits, merges }]
  sample = draw(reference, reference[..1_000], traits, 1, Options { min_pool: 1 })
  expect sample.cells.size == 1_000 and sample.report().size < 200_000
}

// Anything in the report that the caller's data can make as long as it likes.
type Long = trait_name | bin_name | unmatched_name | merged_bins | unmatched_positions

// Reports on 100 cells and 100 unmatched bins, with one thing that's this long.
fn report_with(long: Long, length: Size) -> Text {
  var pool = List.filled_by(100, number => "matched-{number}"), merges = List<Merge>()
  var reference = pool + List.filled_by(100, number => "unmatched-{number}")
  var name = "name"
  match long {
    :trait_name => name = "x".repeat(length)
    :bin_name => (reference[0], pool[0]) = ("x".repeat(length), "x".repeat(length))
    :unmatched_name => reference.push("x".repeat(length))
    :merged_bins => {
      merges.push(:neighbors([pool[0]] + List.filled_by(length, digits) + [reference[100]]))
    }
    :unmatched_positions => reference.grow_by(length, "elsewhere")
  }

  traits = [Trait<Text> { name, bin_of: itself, merges }]
  draw(reference, pool, traits, 1, Options { leave_out_unmatched: true }).report()
}

test "whatever is long in the report is printed whole, and doesn't pad the other rows" {
  (long, length) = (each(Long.all), each<Size>(100, 1_000, 5_000))
  report = report_with(long, length)
  expect report.lines().any(line => line.size > length)
  expect report.lines().count(line => line.size > 100) <= 3
}

test "columns line up by their width on screen, apart from a row that's too wide" {
  names: List<Text> = ["x".repeat(60), "y".repeat(61), "北京"]
  report = draw(names, names, [Trait<Text> { name: "name", bin_of: itself }], 1).report()
  counts = "          1     1      1         3  bottleneck"
  expect report.lines()[4..7]
    == [names[0] + counts, names[1] + counts, names[2] + " ".repeat(56) + counts]
}
