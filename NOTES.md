# Notes

## Open questions about the spec
None.

## Rules that must always hold
1. Each final cell gets its proportional count to within one record. With limits, each combination in
   it also gives its own share, rounded down, or all that it has. Both shares are taken among the
   reference records that are in cells.
2. No record is drawn twice.
3. Bins merge only in ways that I permitted, and only to help a sparse cell or, with limits, to meet
   them. Where finer cells are found that meet the limits at the same size, those are used. The tightest
   trait, which is the first among equals, merges only for a cell that's below a minimum or can't supply
   its share of the size drawn. If a cap holds the sample back, it may also merge for the size that the
   study draws with no cap.
4. Reference records with no counterpart in the pool are listed, never quietly dropped.
5. No sample has more records than my cap, or a gap above a limit that I set, whatever the seed. With no
   limits, it's as large as its cells can supply, up to that cap.
6. The cap, or at least one trait or one bottleneck, is named as what stopped the sample. The
   bottlenecks are the cells that couldn't supply their share of a sample one record larger.
7. My seed gives the same sample again. The size and the cells are the same for every seed and every
   order of the records. With no limits, every pool record of a cell has the same chance. With limits,
   every pool record of a combination has, and no seed, order of the records or order of an `:any_of`
   list changes the size, the cells or a combination's count.
8. A cap is named exactly when it made the difference. A sample says that the cap held it back exactly
   when the study would have drawn more without it, and otherwise the draw and its report are just as
   with no cap. A failure for my limits blames the cap exactly when the study has a sample without it.

## Other rules
Merging:
- Merges aim to disturb few bins, and only `target_size` or a limit asks for size. So without those,
  1,000 `:any_of` bins with no pool records all join one bin of 5, and a pool of 5,000 gives 9.
- A sparse bin tends to join its nearer and smaller neighbor. With one trait, a list's only bin with
  reference records gets the shortest run that's enough. In an `:any_of` list, sparse bins join each
  other first, and then the smallest bins that are enough. This is a greedy choice, and it isn't
  promised to make the fewest merges or the shortest runs. With limits, a sparse bin may join a further
  or larger bin, if the usual merges miss the limits.
- Between equally good merges, the choice is by a lot that's the same for every seed, so that
  neither end of a list is favored.
- A cell that's still sparse after every permitted merge is kept, if it has any pool record.
- A pool record in a bin that the reference group lacks is drawn only if that bin was merged to help
  a sparse cell, or to meet a limit.
- The tightest trait doesn't merge just to give a larger sample. Its bins stay apart if each can supply
  its share with the other traits merged, even if some of their combinations are short.

Drawing:
- With no limits, shares are rounded up or down at random, so that each cell gets exactly its share on
  average, and its count can differ by one between seeds. No pattern in the table makes the cells of
  one bin all round the same way, though by chance that bin can still be several records from its share.
- Which records a seed draws depends on the order of the records.
- With no traits, the whole pool is drawn.
- A limit of 1 is still a limit: it makes the draw as large as it can be, and ignores `target_size`.
- Within the limits, the remainder of each cell goes where it evens out the traits, limited or not.
- A trait stopped the sample if it was over its limit at the next larger size that was tried or ruled
  out, or if lifting its limit alone was found to give a larger sample.

Failing:
- If several things are wrong, the failure is the first of these: an empty reference group, an invalid
  cap, a repeated bin, an invalid limit, records with no counterpart, and a missed limit.
- The closest sample, which `:over_limits` describes, is the one whose gaps are over their limits by
  the least in total. It can be above the cap, if the study fails with no cap too.

Names and the report:
- Bin names are compared exactly, so "North" isn't "north". A listed bin needn't have any records.
- `Bands` puts NaN in a bin named "missing", which merges only if it's listed. An edge can't be NaN.
- The report and a problem's message put a name in quotes if it could be misread: if it's empty, or
  has a stray space, an invisible character or the report's own punctuation, such as " + ".
- In the report, an entry that's wider than 60 columns is printed whole, and shifts only its own row.
- The report prints a limit and its gap with as many decimal places as the limit needs.
