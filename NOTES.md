# Notes

## Open questions about the spec
- **How large is "largest"?** Here it's the largest size at which every cell has its exact share in
  the pool, before rounding. A larger sample can sometimes stay within one record by always rounding
  the scarcest cell down, but that can halve a small cell's share, so it isn't done.
- **When is a cell "too sparse"?** The spec gives no number. Here the caller sets two minimums, which
  default to 5 pool records and 1 reference record.
- **Should a draw go on when some reference records have no counterpart?** Here it fails and lists
  them, unless the caller has said to leave them out. Then the sample lists them.
- **Should merges be chosen to make the sample large?** Here they aim to disturb few bins,
  and only `target_size` asks for size. So 1,000 `:any_of` bins with no pool records all join one
  bin of 5, and a pool of 5,000 gives a sample of 9. Sharing them among the full bins would give
  5,000, but would merge every bin.
- **Should a cell name a run by its two ends?** Here it lists every bin of the run, even the empty
  ones. So 120,000 records matched on 1,000 towns and 30,000 birth dates give 12 million names.
  Naming just the ends would avoid that, but would change the type of `Cell.bins`.

## Rules that must always hold
1. Each final cell gets its proportional count to within one record.
2. No record is drawn twice.
3. Bins merge only in ways that I permitted, and only to help a sparse cell.
4. Reference records with no counterpart in the pool are listed, never quietly dropped.
5. The sample is as large as the pool can supply, and the bottlenecks are the cells that stop it
   from being larger.
6. Within a cell, every pool record has the same chance, and my seed gives the same sample again.

## Other rules
- Shares are rounded up or down at random, so that each cell gets exactly its share on average. A
  cell's count can differ by one between seeds, but the cells and the sample's size can't.
- No pattern in the table makes the cells of one bin all round the same way. A bin that's in many
  cells can still be several records from its share, by chance.
- Between equally good merges, the choice is by a lot that's the same for every seed, so that
  neither end of a list is favored.
- The cells don't depend on the order of the records. Which records a seed draws does.
- A cell that's still sparse after every permitted merge is kept, if it has any pool record.
- A pool record in a bin that the reference group lacks is drawn only if that bin was merged to help
  a sparse cell.
- A sparse bin tends to join its nearer and smaller neighbor. With one trait, a list's only bin with
  reference records gets the shortest run that's enough. In an `:any_of` list, sparse bins join each
  other first, and then the smallest bins that are enough. This is a greedy choice, and it isn't
  promised to make the fewest merges or the shortest runs.
- Bin names are compared exactly, so "North" isn't "north". A listed bin needn't have any records.
- The report and a problem's message put a name in quotes if it could be misread: if it's empty, or
  has a stray space, an invisible character or the report's own punctuation, such as " + ".
- In the report, an entry that's wider than 60 columns is printed whole, and shifts only its own row.
- With no traits, the whole pool is drawn.
- `Bands` puts NaN in a bin named "missing", which merges only if it's listed. An edge can't be NaN.
