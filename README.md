# subsample
This is a Stet package for making two groups fair to compare. Say that you want to compare new customers
with old ones, but the groups differ in age and region. You give it a *reference group* (the new ones), a
larger *pool* (the old ones) and the *traits* to match on. It draws the largest random sample of the pool
that has the reference group's mix of those traits.

Each trait sorts the records into *bins*, such as age bands, and the bins of all the traits make a table
of *cells*. The package merges cells that have too few records, in the ways that you permit. It then
reports which cells limit the size, and how well the groups were balanced before and after. If you set
[limits](#limits) on the imbalance, it draws the largest sample that it finds within them. If you set a
[cap](#a-cap), it draws no more than you can afford.

## A first draw
Make a program, and add this package to it. FOLDER is where you keep the package.
```sh
stet new study tool empty
cd study
stet add FOLDER research/subsample
```
Put this in src/main.stet:
```stet
import research/subsample { Bands, Options, Trait }

data Customer { age: F64, region: Text }

const ages = Bands.new([30.0, 60.0])

fn age_band(customer: Customer) -> Text { ages.label(customer.age) }
fn region(customer: Customer) -> Text { customer.region }

fn customers(count: Size, age: F64, region: Str) -> List<Customer> {
  List.filled(count, Customer { age, region })
}

fn main() {
  reference = customers(6, 25.0, "north") + customers(3, 40.0, "south") + customers(1, 41.0, "west")
  pool = customers(12, 22.0, "north") + customers(80, 50.0, "south") + customers(2, 35.0, "west")
  traits = [
    Trait<Customer> { name: "age", bin_of: age_band, merges: [:neighbors(ages.labels)] },
    Trait<Customer> { name: "region", bin_of: region, merges: [:any_of(["south", "west"])] },
  ]

  seed = 2027
  sample = subsample.draw(reference, pool, traits, seed, Options { min_pool: 5 })
  Console.print(sample.report())

  matched = sample.drawn.map(position => pool[position])
  Console.print("{matched.size} customers to compare")
}
```
Then `stet run` prints:
```text
Drew 20 of 94 pool records, to match 10 of 10 reference records.

Cells, by the largest sample that each could supply:
age             region        reference  pool  drawn  capacity
under 30        north                 6    12     12        20  bottleneck
30 to under 60  south + west          4    82      8       205

age             reference   pool  sample
under 30            60.0%  12.8%   60.0%
30 to under 60      40.0%  87.2%   40.0%
(gap)                      47.2%    0.0%

region  reference   pool  sample
south       30.0%  85.1%   40.0%
west        10.0%   2.1%    0.0%
north       60.0%  12.8%   60.0%
(gap)              55.1%   10.0%

20 customers to compare
```
The young northerners are the *bottleneck*: the pool has only 12, and they must be 60% of the sample, so it
stops at 20. The pool has too few westerners, so they were merged with the south. A trait's *gap* is the
share of the pool or the sample that would have to change bins to have the reference group's mix.

For a fuller study, run `stet run demo/main.stet` in the package's folder. With no limits, a pool of a
million records took from 0.2 to 3 seconds, depending on how sparse its table was.

## Traits
A trait's `bin_of` names the bin that a record is in. `Bands` does that for numbers. Its `merges` say
which bins may merge, and a bin that isn't listed never does. List each bin at most once.

| Merge | What it permits |
|-|-|
| `:neighbors(bins)` | Any unbroken run of these bins. Give two lists for a line that mustn't be crossed. |
| `:any_of(bins)` | Any of these bins with any of the others. |

With no limits, bins merge only where the table is sparse, so the west may join the south in one age band
and stay apart in the rest. [With limits](#limits), bins may also stay merged in order to meet them.
**Put the most important trait first,** since earlier traits are kept finer, unless a later one has a
tighter limit. In a very sparse table, a later trait can come out less balanced than it was in the pool,
so read the gaps, or set limits on them.

A cell lists every bin of its run, even the empty ones. Put a number with thousands of values in
`Bands` before you cross it with other traits, or those lists can take more memory than the records.

## Options
| Option | Default | Meaning |
|-|-|-|
| `min_pool` | 5 | A cell with fewer pool records is sparse. |
| `min_reference` | 1 | A cell with fewer reference records is sparse. |
| `target_size` | 0 | A cell that can't supply its share of a sample this large is sparse. Raise it to trade balance for size. If it's out of reach, you get the largest sample that your merges allow. It's ignored once any trait has a limit. |
| `leave_out_unmatched` | false | Draw even if some reference records have no counterpart. |
| `cap` | none | The most records to draw. A cap of less than 1 fails with `:invalid_cap`. |

A reference record has no counterpart if no permitted merge puts it in a cell with a pool record.
`draw` then fails with `:unmatched`, which lists those records. With `leave_out_unmatched`, it matches
the others, and the sample has the list. It also fails with `:nothing_matches` (and the same list),
`:empty_reference` or `:repeated_bin`, or for a cap or a limit, as described below.

## A cap
If your budget covers only 10 people, change the first example's draw to:
```stet
sample = subsample.draw(reference, pool, traits, seed, Options { cap: 10 })
```
The report begins:
```text
Drew 10 of 94 pool records, to match 10 of 10 reference records.
The cap of 10 held the sample back.

Cells, by the largest sample that each could supply:
age             region        reference  pool  drawn  capacity
under 30        north                 6    12      6        20
30 to under 60  south + west          4    82      4       205
```
If the study would have drawn more than the cap, it draws as many as it can up to the cap, and
`sample.capped_at` has the cap. The counts, the balance and the report describe the records that were
drawn, and a cell's capacity is still what its pool could supply. Otherwise the cap changes nothing: you
get the same sample or the same failure, and `capped_at` is none.

**`target_size` asks for at least so many records, and `cap` allows at most so many.** A target merges
bins to reach its size, and the sample may come out larger. A cap only holds the sample back, and with no
limits it never asks for a merge. A target above the cap counts as the cap. So with no limits, set both
to 300 to get exactly 300, if your merges can supply them.

With limits, a sample that's held back may keep the merges of the sample that the study draws with no
cap, if finer cells don't meet the limits. It can still be smaller than the cap, since not every size is
within them. **A cap can cost much, where no size near it is within the limits.** One study draws 382 with
no cap, 300 with a cap of 300, and 31 with a cap of 200. The traits that kept it below the cap are then
named too.

A small sample has larger gaps from rounding alone, and if none is found within both the cap and the
limits, `draw` fails with `:over_limits`. That failure then has a `TightCap`, with the `cap` and the
`uncapped_size` that the study draws without it, and its message says that the cap was the cause.

A cap that holds the sample back takes up to about twice as long, since the study is first drawn without it.

## Limits
A trait's `gap_limit` is the largest gap that you'll accept on it, from 0 to 1. That's the gap in the
report: over the bins before merging, and against the whole reference group, left-out records
included. A gap that's equal to its limit is within it. Any other number fails with `:invalid_limit`.

**Once any trait has a limit, a trait with none counts as having a limit of 1.** The draw then gives up
all of that trait's balance, as far as its merges permit, for a larger sample. So set a limit on every
trait that you care about.

```stet
import research/subsample { Merge, Trait }

data Customer { age: Text, region: Text }

fn age_of(customer: Customer) -> Text { customer.age }
fn region_of(customer: Customer) -> Text { customer.region }

// A group has so many young northerners, and so many of each other kind.
fn group(young_north: Size, others: Size) -> List<Customer> {
  List.filled(young_north, Customer { age: "young", region: "north" })
    + List.filled(others, Customer { age: "young", region: "south" })
    + List.filled(others, Customer { age: "old", region: "north" })
    + List.filled(others, Customer { age: "old", region: "south" })
}

fn main() {
  ages: Merge = :neighbors(["young", "old"])
  regions: Merge = :any_of(["north", "south"])
  traits = [
    Trait<Customer> { name: "age", bin_of: age_of, merges: [ages], gap_limit: 0.02 },
    Trait<Customer> { name: "region", bin_of: region_of, merges: [regions], gap_limit: 0.05 },
  ]

  Console.print(subsample.draw(group(25, 25), group(10, 100), traits, 2027).report())
}
```
The report begins:
```text
Drew 55 of 310 pool records, to match 100 of 100 reference records.

Cells, by the largest sample that each could supply:
age    region         reference  pool  drawn  capacity
young  north + south         50   110     27       220
old    north + south         50   200     28       400

Limits on the gaps:
trait   limit   gap
age      2.0%  0.9%
region   5.0%  4.5%  kept the sample from being larger

Combinations to recruit, whose pool is short of their share:
age    region  share  pool
young  north   13.75    10
```
With limits, the draw differs in these ways. A *combination* is one unmerged bin of each trait.
- **Merges.** Bins merge for a cell that's below a minimum, or can't supply its share of the size that's
  drawn. They may also stay merged though no cell is short, where that's what meets the limits. Above, old
  northerners make up for young ones. Where finer cells are found that meet the limits at the same size,
  those are used. The size comes first, so **cells are often much wider than with no limits.**
- **The tightest trait** is the one with the smallest limit, or the first among equals. It merges only for
  a cell that's short. If a cap holds the sample back, it may also merge for the size that's drawn with no
  cap. So a looser limit can stop the draw while the tightest still has room, as it does above.
  **Loosening one limit can therefore give a smaller sample,** if it changes which trait is the tightest.
  In one study, limits of 0.2 and 0.2 give 144 records, and 0.21 and 0.2 give 44.
- **Filling a cell.** Each combination gives at least its own share, rounded down, or all of its pool
  records if it has fewer. Only the remainder comes from the cell's other records.
- **Chance.** The size, the cells, each combination's count and the gaps are the same for every seed,
  every order of the records and every order of an `:any_of` list. The seed picks only which of a
  combination's records are drawn, and they all have the same chance. Records in different combinations
  of one cell needn't, and shares are rounded to keep the gaps small, so **a rare combination may be left
  out for every seed.**
- **Failure.** If no sample is found within the limits, `draw` fails with `:over_limits`. That has each
  trait that was over in the closest sample found, with its limit and its gap, and then the cap, if
  [that was the cause](#a-cap). Any other failure comes first.

### How large the sample is
The very largest sample can be a hard search, so **it's the largest that was found.** A larger one may
exist, and so may one where `:over_limits` says that none was found. What's promised is this:
- Sizes that one trait alone must be over at are ruled out, and the largest size that's left is tried
  first. If that works, as it often does with one trait, no sample can be larger.
- Otherwise about 100 sizes are tried, or all that are left if that's fewer, and then up to 100 more
  between those that came nearest. A table with thousands of combinations gets fewer tries, down to about 10.
- If a trait is named as what stopped the sample, a size within about 1% above it was tried or ruled
  out. If none is, the sample is at your cap, or your merges can't give a larger one, whatever the limits.
- At each size, every trait but the tightest is tried with all of its merges. So giving one of those
  `:any_of` in place of `:neighbors` should cost no more than a few records of rounding.
- The tightest trait's merges and the counts are found by trial, and not by trying them all. With over
  100,000 combinations and bins, only one way to merge that trait is tried with the others merged.

The sizes of 9,900 random studies, of up to 60 combinations, were once compared with a search of every size
and every way to merge the tightest trait. Five drew fewer, and the worst by 10%. That search isn't part of
this project, so the tests don't repeat the comparison.

With limits, a pool of a million records took up to about 5 seconds with up to 30,000 combinations, and up
to 20 with hundreds of thousands.

## The sample
`draw` returns a `Sample`, which has these fields and methods.

| Name | What it holds |
|-|-|
| `drawn` | The drawn records' positions in the pool, counted from 0, in rising order. |
| `cells` | Each final cell's bins, its counts, and its `capacity`: the largest sample whose share it could supply. |
| `bottlenecks()` | The cells that couldn't supply their share of a sample one record larger. With limits or a cap, there may be none. |
| `stopped_by()` | The names of the traits whose limits kept the sample from being larger. There's always one of these, or a bottleneck, unless the cap held the sample back. |
| `capped_at` | The cap, if it held the sample back, which is when the study would have drawn more without it. Otherwise none. |
| `shortages` | With limits, whom to recruit: each combination in a cell whose pool is less than its exact share, with its `bins`, `share` and `pool`. The largest shortfall is first, and ties are in the order of their bins. |
| `balance` | For each trait, the counts in its bins as they were before merging, `gap_before` and `gap_after`, its `gap_limit`, and whether that `stopped_sample`. Gaps are measured against the whole reference group. |
| `unmatched` | The reference records that were left out, with their positions and bins. |
| `reference_cells`, `pool_cells` | Each record's cell, for an analysis by strata. |
| `report()` | Any cap that held the sample back, and the cells, bottlenecks, limits, shortages, balance and unmatched records as plain text. |

## What's proved
These hold for every call of `draw` that returns or fails. The claims on `draw` and `Sample` state them
about your own records, traits and lists, in the terms of core/rules.stet.
- **Bins merge only as you permitted.** For each trait, a cell has one bin, or an unbroken run of one
  `:neighbors` list, or bins from one `:any_of` list.
- **A record is in a cell exactly if that cell covers its bins,** as your `bin_of` spelled them. No
  two cells cover one record, and a cell's counts are those of its records.
- **A reference record is listed exactly if it has no counterpart.** Each is listed once, in order and
  with its own bins, in `sample.unmatched`, `:unmatched` and `:nothing_matches` alike. Every other
  one is in a cell, and none is left out unless you asked for that.
- **No record is drawn twice.** Each comes from a cell, and the sample is never empty.
- **Each cell gets its share to within one record,** and its pool holds the whole share. Shares are
  taken among the reference records that are in cells.
- **The bottlenecks are exactly the cells that couldn't supply their share of a sample one record larger.**
- **With no limits, the sample is as large as its cells and your cap allow.**
- **No sample has more records than your cap.**
- **A cap that's at least the size you'd have got gives the very same sample as no cap.** A sample says
  that the cap held it back exactly if it would have been larger without it. Both are proved for studies
  that have a sample with no cap. That the others fail in the same way with one is only tested.
- **A failure for your limits blames the cap exactly when the study has a sample without it,** and then
  gives that cap and that sample's size.
- **No sample's `gap_after` is above its trait's limit,** whatever the seed. This is checked on every
  call: `draw` measures the gaps, and fails with `:over_limits` if one is over. The measuring is only tested.
- **With limits, each combination in a cell gives its own share, rounded down, or all that it has.**
- **With limits, something is named as what stopped the sample:** a bottleneck, the cap, or a trait with
  a limit. That it's the right trait is only tested.
- **Bad input never gives a sample.** That's an empty reference group, a bin that a trait's merges list
  twice, a limit that isn't from 0 to 1, or a cap of less than 1.
- **A failure's reason is true, except perhaps for `:over_limits`.** That one is proved only to list some
  of your limits, each with a gap above it. A sample within them may still exist.

With limits, a search picks the size, the cells and the counts, and all that's proved of it is that the size is
within the cap. Its answer is **checked on every call,** and `draw` panics if it fails the check. So
with limits, these rest on that check: the shares of cells and combinations, the cap, that the sample
comes from cells and isn't empty, that each cell has pool records, and that something is named. The cells
are cut again by proved code, which panics if the search's can't come from permitted merges.

Where the proofs stop:
- They don't say how large a sample within limits is, or that one is ever found. With both
  limits and a cap, a study may draw far fewer than the cap, or fail though it succeeds with no cap.
- They don't say which of the permitted merges are made. A cell that was merged needlessly, or left
  sparse, would meet them all. So would a sample of a few records from a cell that was merged badly.
- They're about one cell at a time. A bin that's spread over many cells may be further from its share.
- They don't say that the draw is random, or that `report()` prints the sample rightly.
- They don't say that `draw` ends, or that it can't panic. Indexes, overflow and a few of the
  package's own assumptions are checked at run time, as is that an edge of `Bands` isn't NaN.
- They take your `bin_of` as it is, even if it uses `Bands`.
- The prover has checked them for the record types that this package itself uses. To have one proved
  for your type, put a claim on your call of `draw`.

## What's only tested
Most of these are tested on examples, and on random studies whose answers are worked out again by plain
searches of the records. The scripts in test/ also draw from a million records, with and without limits
and a cap.
- **Which merges are made.** The tests check that sparse cells merge, for the minimums and the target size,
  and that with no limits no others do. They check which bins a sparse one joins, and that earlier traits,
  or the tightest, are kept finer. With limits, small studies are searched for a finer cell that would do.
- **How large the sample is.** With limits, small studies are compared at every cap with a search of every
  size, every merge of the tightest trait and every count. Larger ones are drawn in two ways, to see that
  a changed limit, more merges or a higher cap doesn't lose the sample. With no limits, the tests check that
  a cap that holds the sample back is reached exactly, and that a target above it counts as the cap.
- **That the draw is fair.** Thousands of seeds show that the records of a cell, or with limits of a
  combination, have equal chances, with or without a cap. They also show that with no limits, rounding is
  right on average. Tables of hundreds of towns show that neither rounding nor ties between merges lean
  one way.
- **That a draw can be repeated.** Four samples are recorded, and every bit of the seed counts. Shuffling
  the records changes no cell. With limits, no seed, order of the records or order of an `:any_of` list
  changes a count.
- **What a sample or a failure says.** That's the gaps, the shortages, which traits are named as stopping
  the sample, and which sample was the closest.
- **What's printed.** The report has a row for every cell, bin and unmatched record, its names can be read
  back exactly, and a long one doesn't pad the other rows. Each failure's message has an example.
- **That `Bands` puts a number in the right band.**
- **That a limit of 0 takes only seconds** on a million records, whichever trait has it.

To check all of this yourself, run `stet prove --thorough` and then `stet test --thorough --scripts`.
