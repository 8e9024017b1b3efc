// A record in these tests is a text with one letter for each trait, such as "ax".

import subsample { Merge, Sample, Trait }

fn letter(record: Text, at: Size) -> Text { record[at..at + 1] }

pub fn letter_trait(
  at: Size,
  take merges: List<Merge> = [],
  gap_limit: F64? = none,
) -> Trait<Text> {
  Trait<Text> { name: "letter {at + 1}", bin_of: letter(_, at), merges, gap_limit }
}

pub fn letters(word: Str) -> List<Text> { word.char_list().map(c => "{c}") }

pub fn neighbors(word: Str) -> Merge { :neighbors(letters(word)) }

// Makes a group from a description such as "ax*3 by". A count is at most 255.
pub fn group(description: Str) -> List<Text> {
  var records = List<Text>()
  for word in description.words() {
    (record, times) = word.cut('*')
    count = (times else "1").to_int() else panic("a count follows each *")
    records.grow_by(u8(count), record)
  }

  records
}

// Describes each cell as in "ab,x 3/8": its bins for each trait, and its reference and pool counts.
pub fn outline(sample: Sample) -> List<Text> {
  sample.cells.map(cell => {
    "{cell.bins.map(bins => bins.join("")).join(",")} {cell.reference}/{cell.pool}"
  })
}

pub fn any_of(word: Str) -> Merge { :any_of(letters(word)) }
