// Describes a sample in plain text, for a person to read.

import unicode
import ./balance { Balance }
import ./sample { Sample }
import ./spelling { gap_label, spell }

pub fn describe(sample: Sample) -> Text {
  var sections: List<Text> = [summary(sample), cell_table(sample)]
  if sample.balance.any(balance => balance.gap_limit is not none) {
    sections.push(limit_table(sample))
  }

  if not sample.shortages.is_empty() { sections.push(shortage_table(sample)) }
  for balance in sample.balance { sections.push(balance_table(sample, balance)) }
  if not sample.unmatched.is_empty() { sections.push(unmatched_table(sample)) }
  sections.join("\n")
}

fn summary(sample: Sample) -> Text {
  all = sample.reference_cells.size
  capped = sample.capped_at.map(cap => "The cap of {cap} held the sample back.\n") else ""
  "Drew {sample.drawn.size} of {sample.pool_cells.size} pool records, "
    + "to match {all - sample.unmatched.size} of {all} reference records.\n"
    + capped
}

fn cell_table(sample: Sample) -> Text {
  var rows: List<List<Text>> = [trait_names(sample) + ["reference", "pool", "drawn", "capacity"]]
  for cell in sample.cells.sorted_by(cell => cell.capacity) {
    var row = cell.bins.map(bins => spell_all(bins).join(" + "))
    row.append(["{cell.reference}", "{cell.pool}", "{cell.drawn}", "{cell.capacity}"])
    if cell.capacity == sample.drawn.size { row.push("bottleneck") }
    rows.push(row)
  }

  "Cells, by the largest sample that each could supply:\n" + layout(rows, sample.balance.size, 4)
}

fn limit_table(sample: Sample) -> Text {
  var rows: List<List<Text>> = [["trait", "limit", "gap"]]
  for balance in sample.balance {
    places = places_for(balance.gap_limit else 1.0)
    var row: List<Text> = [
      spell(balance.name),
      balance.gap_limit.map(limit => percent(limit, places)) else "none",
      percent(balance.gap_after, places),
    ]

    if balance.stopped_sample { row.push("kept the sample from being larger") }
    rows.push(row)
  }

  "Limits on the gaps:\n" + layout(rows, 1, 2)
}

// The decimal places that a limit needs as a percentage, so that 0.04% doesn't read as 0.0%.
fn places_for(limit: F64) -> Int {
  (_, digits) = (limit * 100.0).to_fixed(8).cut('.')
  max((digits else "").trim_end_chars("0").size, 1)
}

fn shortage_table(sample: Sample) -> Text {
  var rows: List<List<Text>> = [trait_names(sample) + ["share", "pool"]]
  for short in sample.shortages {
    rows.push(spell_all(short.bins) + [short.share.to_fixed(2), "{short.pool}"])
  }

  "Combinations to recruit, whose pool is short of their share:\n"
    + layout(rows, sample.balance.size, 2)
}

fn balance_table(sample: Sample, balance: Balance) -> Text {
  var rows: List<List<Text>> = [[spell(balance.name), "reference", "pool", "sample"]]
  for counts in balance.bins {
    rows.push([
      spell(counts.bin),
      percent(F64(counts.reference) / F64(sample.reference_cells.size)),
      percent(F64(counts.pool) / F64(sample.pool_cells.size)),
      percent(F64(counts.drawn) / F64(sample.drawn.size)),
    ])
  }

  rows.push([gap_label, "", percent(balance.gap_before), percent(balance.gap_after)])
  layout(rows, 1, 3)
}

fn unmatched_table(sample: Sample) -> Text {
  var rows: List<List<Text>> = [trait_names(sample) + ["positions"]]
  for bins, records in sample.unmatched.group_by(record => record.bins) {
    rows.push(spell_all(bins) + [records.map(record => "{record.position}").join(", ")])
  }

  "Reference records left out, with no counterpart in the pool:\n"
    + layout(rows, sample.balance.size + 1, 0)
}

fn trait_names(sample: Sample) -> List<Text> { sample.balance.map(balance => spell(balance.name)) }

fn spell_all(names: [Text]) -> List<Text> { names.map(name => spell(name)) }

fn percent(share: F64, places: Int = 1) -> Text { "{(share * 100.0).to_fixed(places)}%" }

// An entry that's wider than this doesn't widen its column, and pushes the rest of its own row
// along instead. Otherwise one cell of many merged bins would pad every other row to its length.
const widest_aligned = 60

// Lines up some columns of names, and then some of numbers.
fn layout(rows: [List<Text>], names: Size, numbers: Size) -> Text {
  var widths = List<Int>()
  for row in rows {
    widths.grow_to(row.size, 0)
    for at, entry in row {
      width = unicode.display_width(entry)
      if width <= widest_aligned { widths[at] = max(widths[at], width) }
    }
  }

  var lines = ""
  for row in rows {
    padded = List.filled_by(row.size, at => if names <= at < names + numbers {
      unicode.pad_start(row[at], widths[at])
    } else {
      unicode.pad_end(row[at], widths[at])
    })

    lines.add("{padded.join("  ").trim_end()}\n")
  }

  lines
}
