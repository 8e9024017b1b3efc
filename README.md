# subsample
Draws the largest random subset of a pool that has a reference group's mix of traits. It
cross-tabulates both groups, merges sparse cells in the ways that you permit, and reports which cells
limit the size, and how well the groups were balanced before and after.

Add it to a Stet program with `stet add FOLDER research/subsample`.

```stet
import research/subsample { Bands, Options, Trait }

data Customer { age: F64, region: Text }

const ages = Bands.new([30.0, 60.0])

fn age_band(customer: Customer) -> Text { ages.label(customer.age) }
fn region(customer: Customer) -> Text { customer.region }

fn customers(count: Size, age: F64, region: Str) -> List<Customer> {
  List.filled(count, Customer { age, region })
}

fn main() {
  reference = customers(6, 25.0, "north") + customers(3, 40.0, "south") + customers(1, 41.0, "west")
  pool = customers(12, 22.0, "north") + customers(80, 50.0, "south") + customers(2, 35.0, "west")
  traits = [
    Trait<Customer> { name: "age", bin_of: age_band, merges: [:neighbors(ages.labels)] },
    Trait<Customer> { name: "region", bin_of: region, merges: [:any_of(["south", "west"])] },
  ]

  seed = 2027
  sample = subsample.draw(reference, pool, traits, seed, Options { min_pool: 5 })
  Console.print(sample.report())

  matched = sample.drawn.map(position => pool[position])
  Console.print("{matched.size} customers to compare")
}
```
```text
Drew 20 of 94 pool records, to match 10 of 10 reference records.

Cells, by the largest sample that each could supply:
age             region        reference  pool  drawn  capacity
under 30        north                 6    12     12        20  bottleneck
30 to under 60  south + west          4    82      8       205

age             reference   pool  sample
under 30            60.0%  12.8%   60.0%
30 to under 60      40.0%  87.2%   40.0%
(gap)                      47.2%    0.0%

region  reference   pool  sample
south       30.0%  85.1%   40.0%
west        10.0%   2.1%    0.0%
north       60.0%  12.8%   60.0%
(gap)              55.1%   10.0%

20 customers to compare
```
demo/main.stet is a fuller study. A pool of a million records took from 0.2 to 3 seconds, by how sparse
its table was.

## Traits
A trait's `bin_of` names the bin that a record is in. `Bands` does that for numbers. Its `merges` say
which bins may merge, and a bin that isn't listed never does. List each bin at most once.

| Merge | What it permits |
|-|-|
| `:neighbors(bins)` | Any unbroken run of these bins. Give two lists for a line that mustn't be crossed. |
| `:any_of(bins)` | Any of these bins with any of the others. |

Bins merge only where the table is sparse, so the west may join the south in one age band and stay
apart in the rest. **Put the most important trait first,** since earlier traits are kept finer. In a
very sparse table, a later trait can come out less balanced than it was in the pool, so read the gaps.

A cell lists every bin of its run, even the empty ones. Put a number with thousands of values in
`Bands` before you cross it with other traits, or those lists can take more memory than the records.

| Option | Default | Meaning |
|-|-|-|
| `min_pool` | 5 | A cell with fewer pool records is sparse. |
| `min_reference` | 1 | A cell with fewer reference records is sparse. |
| `target_size` | 0 | A cell that can't supply its share of a sample this large is sparse. Raise it to trade balance for size. If it's out of reach, you get the largest sample that your merges allow. |
| `leave_out_unmatched` | false | Draw even if some reference records have no counterpart. |

A reference record has no counterpart if no permitted merge puts it in a cell with a pool record.
`draw` then fails with `:unmatched`, which lists those records. With `leave_out_unmatched`, it matches
the others, and the sample has the list. It also fails with `:nothing_matches` (and the same list),
`:empty_reference` or `:repeated_bin`.

## The sample
| Name | What it holds |
|-|-|
| `drawn` | The drawn records' positions in the pool, counted from 0, in rising order. |
| `cells` | Each final cell's bins, its counts, and its `capacity`: the largest sample whose share it could supply. |
| `bottlenecks()` | The cells with the smallest capacity, which is the sample's size. |
| `balance` | For each trait, the counts in its bins as they were before merging, and `gap_before` and `gap_after`. A gap is the share of the pool or the sample that would have to change bins to match the whole reference group. |
| `unmatched` | The reference records that were left out, with their positions and bins. |
| `reference_cells`, `pool_cells` | Each record's cell, for an analysis by strata. |
| `report()` | The cells, bottlenecks, balance and unmatched records as plain text. |

## What's proved
These hold for every call of `draw` that returns or fails. They're stated about your own records,
traits and lists, by the claims on `draw` and `Sample`, in the terms of core/rules.stet.
- **Bins merge only as you permitted.** For each trait, a cell has one bin, or an unbroken run of one
  `:neighbors` list, or bins from one `:any_of` list.
- **A record is in a cell exactly if that cell covers its bins,** as your `bin_of` spelled them. No
  two cells cover one record, and a cell's counts are those of its records.
- **A reference record is listed exactly if it has no counterpart.** Each is listed once, in order and
  with its own bins, in `sample.unmatched`, `:unmatched` and `:nothing_matches` alike. Every other
  one is in a cell, and none is left out unless you asked for that.
- **No record is drawn twice,** and each comes from a cell.
- **Each cell gets less than one record more or fewer than its share.** Shares are taken among the
  reference records that are in cells.
- **The sample is as large as its cells allow, and is never empty.** Every cell's pool holds its exact
  share of the sample, and some cell's wouldn't if the sample had one more record. The bottlenecks
  are exactly those cells.
- **`draw` fails only for the reason that it gives.** It never gives a sample if the reference group
  is empty or a trait's merges list a bin twice.

Where the proofs stop:
- They don't say which of the permitted merges are made. A cell that was merged needlessly, or left
  sparse, would meet them all. So would a sample of a few records from a cell that was merged badly.
- They're about one cell at a time. They don't say how near its share a bin is that's in many cells.
- They don't say that `draw` ends, or that it can't panic. Indexes, overflow and a few of the
  package's own assumptions are checked at run time, as is that an edge of `Bands` isn't NaN.
- They take your `bin_of` as it is, even if it uses `Bands`. They're run for this package's own record
  types, so put a claim on your call of `draw` to have one proved for yours.

## What's only tested
| What | How |
|-|-|
| Merging only for sparse cells, the minimums and the target size | Random studies, against plain searches of their records |
| Which bins a sparse one joins, and that earlier traits are kept finer | Examples, and a lone bin's run against a search of every run |
| That rounding and ties between merges don't lean one way across the table | Repeating and symmetric patterns in hundreds of towns |
| That the cells don't depend on the order of the records | Random studies, shuffled |
| Equal chances, and rounding that's right on average | How often `draw` gives each possible sample over thousands of seeds, and how evenly it draws from a million records |
| That a seed repeats its sample, and that all of its bits count | Examples, and four recorded samples |
| The balance, and that the report prints every cell, bin and unmatched record | Random studies, row by row, and a list of thousands |
| That the report spells each name exactly, and that a long one doesn't pad other rows | Generated names, read back, and each thing that can be long |
| `Bands` | Examples, and generated edges against a plain count |
