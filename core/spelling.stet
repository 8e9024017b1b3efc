// Writes the name of a trait or a bin for a person to read.
//
// Names are compared exactly, so a stray space can be why a record has no counterpart. Printed
// bare, it would be lost in a table's padding.

import unicode

// The label of the row that follows a trait's bins in the report.
pub const gap_label = "(gap)"

// Returns the name as it is, or in quotes if it could be misread. There, a character that can't be
// seen is written as in `\u{a0}`, and so are a quote and a backslash.
pub fn spell(name: Str) -> Text {
  if is_plain(name) { return name }

  var quoted = "\""
  for c in name.chars {
    if is_visible(c) and c is not '"' | '\\' {
      quoted.push_char(c)
    } else {
      quoted.add("\\u\{{Int(c).to_radix(16)}}")
    }
  }

  quoted + "\""
}

// The report puts two spaces between columns, and " + " between merged bins.
fn is_plain(name: Str) -> Bool {
  name.split(' ').all(word => word != "" and word != "+")
    and name.chars.all(c => is_visible(c))
    and not name.starts_with("\"")
    and name != gap_label
}

fn is_visible(c: Char) -> Bool {
  unicode.is_printable(c) and not unicode.is_default_ignorable(c)
}
