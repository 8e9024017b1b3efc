// Traits for tables with more bins than there are letters. A record has a number for each trait,
// and that number is its bin.

import subsample { Merge, Trait }

fn bin<n>(record: [Int; n], at: Size) -> Text { "{record[at]}" }

pub fn numbered_bins(count: Size) -> List<Text> { List.filled_by(count, number => "{number}") }

pub fn numbered_trait<n>(
  at: Size,
  take merges: List<Merge> = [],
  gap_limit: F64? = none,
) -> Trait<[Int; n]> {
  Trait<[Int; n]> { name: "trait {at}", bin_of: bin(_, at), merges, gap_limit }
}
