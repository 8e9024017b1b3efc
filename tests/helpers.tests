// A record in these tests is a text with one letter for each trait, such as "ax".

import subsample { Merge, Options, Sample, Trait, draw }

fn letter(record: Text, at: Size) -> Text { record[at..at + 1] }

pub fn letter_trait(
  at: Size,
  take merges: List<Merge> = [],
  gap_limit: F64? = none,
) -> Trait<Text> {
  Trait<Text> { name: "letter {at + 1}", bin_of: letter(_, at), merges, gap_limit }
}

// These name the bin of a record that's a whole name, or a number.
pub fn itself(record: Text) -> Text { record }
pub fn digits(number: Int) -> Text { "{number}" }

pub fn letters(word: Str) -> List<Text> { word.char_list().map(c => "{c}") }

pub fn neighbors(word: Str) -> Merge { :neighbors(letters(word)) }
pub fn any_of(word: Str) -> Merge { :any_of(letters(word)) }

// Makes a group from a description such as "ax*3 by". A count is at most 65,535, so that a damaged
// one can't fill memory.
pub fn group(description: Str) -> List<Text> {
  var records = List<Text>()
  for word in description.words() {
    (record, times) = word.cut('*')
    count = (times else "1").to_int() else panic("a count follows each *")
    records.grow_by(u16(count), record)
  }

  records
}

pub fn drawn_from(sample: Sample, pool: [Text]) -> List<Text> { sample.drawn.map(at => pool[at]) }

// Describes each cell as in "ab,x 3/8": its bins for each trait, and its reference and pool counts.
pub fn outline(sample: Sample) -> List<Text> {
  sample.cells.map(cell => {
    "{cell.bins.map(bins => bins.join("")).join(",")} {cell.reference}/{cell.pool}"
  })
}

pub const scarce_a = group("a*20 b*200 c*200")

// Matches a reference group that's half "a". With the defaults, this draws 40.
pub fn three_bins(
  limit: F64? = none,
  cap: Int? = none,
  target_size: Size = 0,
  seed: Int = 1,
  pool: [Text] = scarce_a,
  take merges: List<Merge> = [neighbors("abc")],
) -> Sample {
  traits = [letter_trait(0, merges, limit)]
  draw(group("a*50 b*30 c*20"), pool, traits, seed, Options { target_size, cap })
}
