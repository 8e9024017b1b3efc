// Whatever a trait or a bin is called, a reader can tell its exact name from what's printed.

import subsample { Options, Trait, draw }
import unicode
import ./helpers { itself }

// Names are made of these, so that they often look like the report's own punctuation.
const pieces: List<Text> = ["a", "é", " ", "+", " + ", "\"", "\\", `\u{a}`, "(gap)", "\n", "\t"]
  + ["\u{0}", "\u{a0}", "\u{200b}", "\u{200e}", "\u{202e}", "\u{3164}"]

type Name = List<u8> where it.size <= 3

fn spell_out(name: Name) -> Text { name.map(at => pieces[Int(at) % pieces.size]).join("") }

// Reads a name from the start of a row, and returns it with the rest of the row.
fn read_name(row: Str) -> (Text, Str) {
  if row.strip_prefix("\"") is some(quoted) {
    (inside, rest) = quoted.cut('"')
    parts = inside.split_text(`\u{`).list()
    var name = copy parts[0]
    for escaped in parts[1..] {
      (digits, after) = escaped.cut('}')
      code = digits.parse_digits(16) else panic("an escape has a number")
      name.push_char(Char.of(u32(code)) else panic("an escape names a character"))
      name.add(after else "")
    }

    return (name, rest else "")
  }

  end = min(row.find_bytes("  ") else row.size, row.find_bytes(" + ") else row.size)
  (row[..end], row[end..])
}

// The names in the first column of each row.
fn first_column(rows: [Str]) -> List<List<Text>> {
  rows.map(row => {
    var names = List<Text>(), rest = row
    loop {
      (name, after) = read_name(rest)
      names.push(name)
      rest = after.strip_prefix(" + ") else break
    }

    names
  })
}

fn is_visible(c: Char) -> Bool {
  unicode.is_printable(c) and not unicode.is_default_ignorable(c)
}

test "every name reads back from the report" (a: Name, b: Name, c: Name, d: Name, title: Name) {
  var bins = List<Text>()
  for name in [a, b, c, d].map(name => spell_out(name)) + ["w", "x", "y", "z"] {
    bins.push_unique(name)
  }

  // The first two bins merge, the third is a cell alone, and the fourth has no counterpart.
  name = spell_out(title)
  traits = [Trait<Text> { name, bin_of: itself, merges: [:any_of(bins[..2])] }]
  sample = draw(bins[..4], bins[1..3], traits, 1, Options { leave_out_unmatched: true })
  report = sample.report()
  expect report.lines().all(line => line.char_list().all(shown => is_visible(shown)))

  [_, cells, balance, unmatched] = report.split_text("\n\n").map(section => section.lines())
    else panic("the report has four sections")
  expect first_column(cells[1..]) == [[name], bins[..2], [bins[2]]]
  expect first_column(balance[..1]) == [[name]]
  for at, counts in sample.balance[0].bins { expect first_column(balance)[at + 1] == [counts.bin] }
  expect balance.count(row => row.starts_with("(gap)  ")) == 1
  expect first_column(unmatched[1..]) == [[name], [bins[3]]]
}
