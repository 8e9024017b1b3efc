// Writes out the rows that a sample's report should have. report.tests checks their layout.

import subsample { Sample }
import ./helpers { drawn_from }
import ./model { share }
import ./studies { Study }

// The report has a row for every cell, bin and unmatched record.
pub fn check_report(study: Study, sample: Sample) {
  printed = sample.report().lines().map(line => line.words().list().join(" "))
  names = List.filled_by(study.merges.size, at => "letter {at + 1}")
  (size, matched) = (sample.drawn.size, study.reference.size - sample.unmatched.size)
  var rows: List<Text> = [
    "Drew {size} of {study.pool.size} pool records, to match {matched} of {study.reference.size} reference records.",
  ]

  if sample.capped_at is some(cap) { rows.push("The cap of {cap} held the sample back.") }
  rows.append(["", "Cells, by the largest sample that each could supply:"])
  rows.push("{names.join(" ")} reference pool drawn capacity")
  for cell in sample.cells.sorted_by(cell => cell.capacity) {
    bins = cell.bins.map(merged => merged.join(" + ")).join(" ")
    mark = if sample.bottlenecks().has(cell) { " bottleneck" } else { "" }
    rows.push("{bins} {cell.reference} {cell.pool} {cell.drawn} {cell.capacity}{mark}")
  }

  if not study.limits.is_empty() { rows.append(limit_rows(study, sample, names)) }

  groups = [study.reference, study.pool, drawn_from(sample, study.pool)]
  for at, balance in sample.balance {
    rows.append(["", "{names[at]} reference pool sample"])
    for counts in balance.bins {
      shares = groups.map(records => percent(share(records, at, counts.bin[0])))
      rows.push("{counts.bin} {shares.join(" ")}")
    }

    rows.push("(gap) {percent(balance.gap_before)} {percent(balance.gap_after)}")
  }

  if not sample.unmatched.is_empty() {
    rows.append(["", "Reference records left out, with no counterpart in the pool:"])
    rows.push("{names.join(" ")} positions")
    for bins, records in sample.unmatched.group_by(record => record.bins) {
      rows.push("{bins.join(" ")} {records.map(record => "{record.position}").join(", ")}")
    }
  }

  expect printed == rows
}

fn limit_rows(study: Study, sample: Sample, names: [Text]) -> List<Text> {
  var rows: List<Text> = ["", "Limits on the gaps:", "trait limit gap"]
  for at, name in names {
    limit = study.limit(at).map(fraction => percent(fraction)) else "none"
    mark = if sample.stopped_by().has(name) { " kept the sample from being larger" } else { "" }
    rows.push("{name} {limit} {percent(sample.balance[at].gap_after)}{mark}")
  }

  if not sample.shortages.is_empty() {
    rows.append(["", "Combinations to recruit, whose pool is short of their share:"])
    rows.push("{names.join(" ")} share pool")
    for short in sample.shortages {
      rows.push("{short.bins.join(" ")} {short.share.to_fixed(2)} {short.pool}")
    }
  }

  rows
}

fn percent(fraction: F64) -> Text { "{(fraction * 100.0).to_fixed(1)}%" }
