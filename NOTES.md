# Notes

## Open questions about the spec
- **How large is "largest"?** Here it's the largest size at which every cell has its exact share in
  the pool, before rounding. A larger sample can sometimes stay within one record by always rounding
  the scarcest cell down, but that can halve a small cell's share, so it isn't done.
- **When is a cell "too sparse"?** The spec gives no number. Here the caller sets two minimums, which
  default to 5 pool records and 1 reference record.
- **Should a draw go on when some reference records have no counterpart?** Here it fails and lists
  them, unless the caller has said to leave them out. Then the sample lists them.

## Rules that must always hold
1. Each final cell gets its proportional count to within one record.
2. No record is drawn twice.
3. Bins merge only in ways that I permitted, and only to help a sparse cell.
4. Reference records with no counterpart in the pool are listed, never quietly dropped.
5. The sample is as large as the pool can supply, and the bottlenecks are the cells that stop it
   from being larger.
6. Within a cell, every pool record has the same chance, and my seed gives the same sample again.

## Other rules
- Shares are rounded up or down at random, so that each cell gets exactly its share on average. A
  cell's count can differ by one between seeds, but the cells and the sample's size can't.
- The cells don't depend on the order of the records. Which records a seed draws does.
- A cell that's still sparse after every permitted merge is kept, if it has any pool record.
- A pool record in a bin that the reference group lacks is drawn only if that bin was merged to help
  a sparse cell.
- A sparse bin tends to join its nearer and smaller neighbor. In an `:any_of` list, sparse bins join
  each other first, and then the smallest bins that are enough. This is a greedy choice, and it isn't
  promised to make the fewest merges, or the largest sample unless `target_size` asks for that.
- Bin names are compared exactly, so "North" isn't "north". A listed bin needn't have any records.
- With no traits, the whole pool is drawn.
- `Bands` puts NaN in a bin named "missing", which merges only if it's listed. An edge can't be NaN.
