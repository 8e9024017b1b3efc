// How much a search tries. A larger table gets less, since each trial takes longer. The budget is
// counted in tallies and bins, and not in time, so that every machine gives the same sample.
//
// The numbers here were tuned by timing large tables. Changing any of them changes some samples.

part of search

// A trial goes through every tally and bin, and a sweep can afford to go through about this many.
const work_budget = 2_000_000

// However large the table, a sweep tries this many sizes. It gives up rounds to afford them.
const fewest_swept_sizes = 10

data Effort {
  // How many sizes to sweep, and how many more to try between the nearest misses.
  swept_sizes: Int,
  near_sizes: Int,
  // For each size, how many more groupings of the tightest trait to try, and how many sets of fine
  // cells.
  groupings: Int,
  rounds: Int,
  // Fine cells are tried for a size only if wide ones miss by no more records than this. All that
  // they can do better is to round, by less than a record in each.
  rounding: Int,
  // How many finer sets of cells to try at the size that's drawn.
  refinements: Size,
}

fn Effort.new(crosstab: Crosstab) -> Effort {
  trials = work_budget / (crosstab.tallies.size + crosstab.axes.sum(axis => axis.bins.size))
  rounds = (trials / fewest_swept_sizes).clamp(1, 4)

  // The sweep gets all of the trials. Each of the other phases is an extra, sized by a share.
  (fifth, tenth, twentieth) = (trials / 5, trials / 10, trials / 20)
  Effort {
    swept_sizes: (trials / rounds).clamp(fewest_swept_sizes, 100),
    near_sizes: min(tenth, 100),
    // These are paid for at every size, so they grow slowly. Past 100,000 tallies and bins, there
    // are fewer than 20 trials, which leaves none of these and no rounding.
    groupings: min(twentieth.isqrt(), 16),
    rounds,
    // The larger the table, the nearer a miss has to be for fine cells to be worth their time.
    rounding: min(twentieth, crosstab.tallies.size),
    // These are paid for only once, so they get the largest share.
    refinements: min(fifth, 400),
  }
}
