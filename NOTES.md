# Notes

## Open questions about the spec
None.

## Rules that must always hold
1. Each final cell gets its proportional count to within one record.
2. No record is drawn twice.
3. Bins merge only in ways that I permitted, and only to help a sparse cell or, with limits, to meet
   them. Where finer cells are found that meet the limits at the same size, those are used. The tightest
   trait, which is the first among equals, merges only for a cell that's below a minimum or can't supply
   its share of the size drawn. If a cap holds the sample back, it may also merge for the size that the
   study draws with no cap.
4. Reference records with no counterpart in the pool are listed, never quietly dropped.
5. With no limits, the sample is as large as its cells can supply, up to my cap. In every draw, the
   bottlenecks are the cells that couldn't supply their share of a sample one record larger.
6. My seed gives the same sample again. With no limits, every pool record of a cell has the same
   chance. With limits, every pool record of a combination has.
7. No sample comes back with a gap above a limit that I set, whatever the seed.
8. With limits, a combination gives its own share, rounded down, or all that it has.
9. With limits, the size, the cells and each combination's count are the same for every seed, every
   order of the records and every order of an `:any_of` list.
10. The cap, or at least one trait or one cell, is named as what stopped the sample.
11. With no limits and no cap, every draw and report is exactly as it was before there were limits.
12. No sample has more records than my cap.
13. With a cap that's at least the size I would have got, every draw and report is exactly as with none.
14. The sample says that the cap held it back exactly when the study would have drawn more without it.
15. A failure for my limits blames the cap exactly when the study has a sample without it.

## Other rules
- Every cell has its exact share in the pool, before rounding. A sample is never made larger by
  always rounding the scarcest cell down, which could halve a small cell's share.
- A cell is too sparse when it's below either of the caller's two minimums, which default to 5 pool
  records and 1 reference record.
- A draw fails and lists the reference records that have no counterpart, unless the caller has said
  to leave them out. Then the sample lists them.
- Merges aim to disturb few bins, and only `target_size` or a limit asks for size. So without those,
  1,000 `:any_of` bins with no pool records all join one bin of 5, and a pool of 5,000 gives 9.
- A cell lists every bin of its run, even the empty ones.
- With no limits, shares are rounded up or down at random, so that each cell gets exactly its share
  on average. A cell's count can differ by one between seeds, but the cells and the size can't.
- With no limits, no pattern in the table makes the cells of one bin all round the same way. A bin
  that's in many cells can still be several records from its share, by chance.
- Between equally good merges, the choice is by a lot that's the same for every seed, so that
  neither end of a list is favored.
- The cells don't depend on the order of the records. Which records a seed draws does.
- A cell that's still sparse after every permitted merge is kept, if it has any pool record.
- A pool record in a bin that the reference group lacks is drawn only if that bin was merged to help
  a sparse cell, or to meet a limit.
- A sparse bin tends to join its nearer and smaller neighbor. With one trait, a list's only bin with
  reference records gets the shortest run that's enough. In an `:any_of` list, sparse bins join each
  other first, and then the smallest bins that are enough. This is a greedy choice, and it isn't
  promised to make the fewest merges or the shortest runs.
- Bin names are compared exactly, so "North" isn't "north". A listed bin needn't have any records.
- The report and a problem's message put a name in quotes if it could be misread: if it's empty, or
  has a stray space, an invisible character or the report's own punctuation, such as " + ".
- In the report, an entry that's wider than 60 columns is printed whole, and shifts only its own row.
- With no traits, the whole pool is drawn.
- `Bands` puts NaN in a bin named "missing", which merges only if it's listed. An edge can't be NaN.
- A limit of 1 is still a limit: it makes the draw as large as it can be, and ignores `target_size`.
- A limit that isn't from 0 to 1 is refused after an empty reference group and a repeated bin, and
  before anything about the pool.
- A combination's share, like a cell's, is taken among the reference records that are in cells.
- A trait stopped the sample if it was over its limit at the next larger size that was tried or ruled
  out, or if lifting its limit alone was found to give a larger sample.
- With limits, a sparse bin may join a further or larger bin than usual, if the usual merges miss the
  limits.
- Within the limits, the remainder of each cell goes where it evens out the traits, limited or not.
- The report prints a limit and its gap with as many decimal places as the limit needs.
- The closest sample is the one whose gaps are over their limits by the least in total.
- The tightest trait doesn't merge just to give a larger sample. The others merge first, so their
  limits can stop the draw while it still has room. Its bins stay apart if each can supply its share
  with the other traits merged, even if some of their combinations are short.
- A cap that holds the sample back gives as many records as can be drawn up to it. A target size above
  the cap counts as the cap, and a cell's capacity is still what its pool could supply.
- A cap of less than 1 is refused after an empty reference group, and before any other failure.
- A study that fails with no cap fails in the same way with any valid one, even if the closest sample
  that `:over_limits` describes is above the cap.
- If the limits keep a sample below a cap that held it back, those traits are named as well as the cap.
