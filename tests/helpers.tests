// A record in these tests is a text with one letter for each trait, such as "ax".

import subsample { Merge, Sample, Trait }

fn letter(record: Text, at: Size) -> Text { record[at..at + 1] }

pub fn letter_trait(
  at: Size,
  take merges: List<Merge> = [],
  gap_limit: F64? = none,
) -> Trait<Text> {
  Trait<Text> { name: "letter {at + 1}", bin_of: letter(_, at), merges, gap_limit }
}

pub fn letters(word: Str) -> List<Text> { word.char_list().map(c => "{c}") }

pub fn neighbors(word: Str) -> Merge { :neighbors(letters(word)) }

// Makes a group from a description such as "ax*3 by". A count is at most 255.
pub fn group(description: Str) -> List<Text> {
  var records = List<Text>()
  for word in description.words() {
    (record, times) = word.cut('*')
    count = (times else "1").to_int() else panic("a count follows each *")
    records.grow_by(u8(count), record)
  }

  records
}

// Describes each cell as in "ab,x 3/8": its bins for each trait, and its reference and pool counts.
pub fn outline(sample: Sample) -> List<Text> {
  sample.cells.map(cell => {
    "{cell.bins.map(bins => bins.join("")).join(",")} {cell.reference}/{cell.pool}"
  })
}

pub fn any_of(word: Str) -> Merge { :any_of(letters(word)) }

// Makes a reference group and a pool from a table such as "ax 40/5, ay 20/200".
// A count is at most 65,535.
pub fn groups(table: Str) -> (List<Text>, List<Text>) {
  var reference = List<Text>(), pool = List<Text>()
  for entry in table.split(',') {
    [record, counts] = entry.words().list() else panic("an entry is a record and its counts")
    sizes = counts.split('/').map(count => count.to_int() else panic("a count is a number"))
    reference.grow_by(u16(sizes[0]), record)
    pool.grow_by(u16(sizes[1]), record)
  }

  (reference, pool)
}
