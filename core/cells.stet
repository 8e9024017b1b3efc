// Decides which tallies make up each final cell.

import ./crosstab { Crosstab }

// The tallies of one final cell, and the names of its bins for each trait.
pub data Block { tallies: List<Size>, bins: List<List<Text>> }

// Returns the final cells, in the order of their bins. Each has records of both groups.
pub fn form(crosstab: Crosstab) -> List<Block> {
  var blocks = List<Block>()
  for at, tally in crosstab.tallies {
    if tally.counts.reference > 0 and tally.counts.pool > 0 {
      blocks.push(Block { tallies: [at], bins: crosstab.labels(at).map(label => [label]) })
    }
  }

  blocks.sorted_by(block => crosstab.tallies[block.tallies[0]].bins)
}
