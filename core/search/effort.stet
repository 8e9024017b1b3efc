// How much a search tries. A larger table gets less, since each trial takes longer. The budget is
// counted in tallies and bins, and not in time, so that every machine gives the same sample.

part of search

const work_budget = 2_000_000

data Effort {
  // How many sizes to sweep, and how many more to try between the nearest misses.
  swept_sizes: Int,
  near_sizes: Int,
  // For each size, how many more groupings of the tightest trait to try, and how many sets of fine
  // cells.
  groupings: Int,
  rounds: Int,
  // Fine cells are tried for a size only if wide ones miss by no more records than this. All that
  // they can do better is to round, by less than a record in each.
  rounding: Int,
  // How many finer sets of cells to try at the size that's drawn.
  refinements: Size,
}

fn Effort.new(crosstab: Crosstab) -> Effort {
  trials = work_budget / (crosstab.tallies.size + crosstab.axes.sum(axis => axis.bins.size))
  rounds = (trials / 10).clamp(1, 4)
  Effort {
    swept_sizes: (trials / rounds).clamp(10, 100),
    near_sizes: min(trials / 10, 100),
    groupings: min((trials / 20).isqrt(), 16),
    rounds,
    rounding: min(trials / 20, crosstab.tallies.size),
    refinements: min(trials / 5, 400),
  }
}
