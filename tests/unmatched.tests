// However many reference records have no counterpart, each is listed wherever the list appears.

import subsample { Options, Trait, Unmatched, draw }

// Only every third record has a counterpart. The others fill one long row of the report, and many
// short ones.
fn town(position: Int) -> Text {
  match position % 3 {
    0 => "home"
    1 => "abroad"
    else => "village-{position}"
  }
}

const size = 6_000

fn reference() -> List<Int> { List.filled_by(size, position => position) }

fn traits() -> List<Trait<Int>> { [Trait<Int> { name: "town", bin_of: town }] }

fn listed(positions: [Int]) -> List<Unmatched> {
  positions.map(position => Unmatched { position, bins: [town(position)] })
}

test "a failure and a sample both list thousands of records in full" {
  strangers = listed(reference().filter(position => position % 3 != 0))
  expect draw(reference(), [0], traits(), 1) fails :unmatched(strangers)
  expect draw(reference(), [], traits(), 1) fails :nothing_matches(listed(reference()))

  sample = draw(reference(), [0], traits(), 1, Options { leave_out_unmatched: true })
  expect sample.unmatched == strangers
}

test "the report prints every record that was left out, beside its bin" {
  report = draw(reference(), [0], traits(), 1, Options { leave_out_unmatched: true }).report()
  expect report.starts_with("Drew 1 of 1 pool records, to match 2000 of 6000 reference records.")

  (_, rows) = report.cut_text("positions\n")
  var printed = List<Unmatched>()
  for row in (rows else "").lines() {
    words = row.words().list()
    for word in words[1..] {
      position = word.trim_suffix(",").to_int() else panic("a row has a bin, and then positions")
      printed.push(Unmatched { position, bins: [words[0]] })
    }
  }

  printed.sort_by(record => record.position)
  expect printed == listed(reference().filter(position => position % 3 != 0))
}
