// Draws the largest random subset of a pool that has a reference group's mix of traits.

pub module

import ./core/axis
import ./core/balance
import ./core/bands
import ./core/cells
import ./core/crosstab
import ./core/quota { Counts }
import ./core/rules {
  are_placed, bins_of, gives_share, has_counterpart, has_limits, has_valid_limit, is_permitted,
  lists_unmatched, times_listed,
}
import ./core/sample as samples { draw_within_limits, draw_without_limits, matched_in }
import ./core/spelling { spell }

pub type Trait<Record> = crosstab.Trait<Record>
pub type Merge = axis.Merge
pub type Bands = bands.Bands
pub type Sample = samples.Sample
pub type Cell = samples.Cell
pub type Balance = balance.Balance
pub type BinCounts = balance.BinCounts
pub type OverLimit = balance.OverLimit
pub type TightCap = quota.TightCap
pub type Shortage = samples.Shortage
pub type Unmatched = samples.Unmatched

pub type Minimum = Size where it >= 1

pub data Options {
  // A cell is sparse, and is merged if that's permitted, when it has fewer records than either.
  min_pool: Minimum = 5,
  min_reference: Minimum = 1,
  // A cell is also sparse when it can't supply its share of a sample of this size. The sample may
  // come out larger. If the permitted merges can't reach this, it's as large as they can make it.
  // It's ignored once any trait has a limit.
  target_size: Size = 0,
  // Whether to draw even if some reference records have no counterpart in the pool. The sample then
  // has the mix of the others, and lists those that it left out.
  leave_out_unmatched: Bool = false,
  // The most records to draw, which must be at least 1. A target size above it counts as the cap.
  // It changes nothing unless the study would have drawn more.
  cap: Int? = none,
}

pub type Problem =
  | empty_reference
  // A trait's merges list a bin twice. This has the trait's name, and then the bin's.
  | repeated_bin(Text, Text)
  // No reference record has a counterpart in the pool, so there's nothing to draw.
  | nothing_matches(List<Unmatched>)
  // These reference records have no counterpart, and the options don't say to leave them out.
  | unmatched(List<Unmatched>)
  // A trait's limit isn't a number from 0 to 1. This has the trait's name, and then the limit.
  | invalid_limit(Text, F64)
  // No sample was found within the limits. These traits were over in the closest one that was.
  // If the study has a sample with no cap, then the cap was the cause, and this has it too.
  | over_limits(List<OverLimit>, TightCap?)
  // The cap is less than 1.
  | invalid_cap(Int)

Problem is Shown {
  fn text(self) -> Text {
    match self {
      :empty_reference => "the reference group is empty"
      :repeated_bin(name, bin) => "the merges for {spell(name)} list the bin {spell(bin)} twice"
      :nothing_matches(_) => "no reference record has a counterpart in the pool"
      :unmatched(records) => {
        counted = records.size.with_noun("reference record", "reference records")
        "the pool has no counterpart for {counted}: permit more merges, or set leave_out_unmatched"
      }
      :invalid_limit(name, limit) =>
        "the limit for {spell(name)} is {limit}, and must be from 0 to 1"
      :over_limits(traits, tight_cap) => {
        gaps = traits.map(over => {
          "{spell(over.trait_name)} has a gap of {over.gap}, over its limit of {over.limit}"
        })

        cause = tight_cap.map(tight => {
          " because of the cap of {tight.cap} (the study draws {tight.uncapped_size} without it)"
        }) else ""

        "no sample was found within the limits{cause}: "
          + "in the closest one found, {gaps.join(", and ")}"
      }
      :invalid_cap(cap) => "the cap is {cap}, and must be at least 1"
    }
  }
}

// Draws the largest sample of the pool that has the reference group's mix of these traits, or, if
// any has a limit, the largest that it finds within the limits. It's never larger than the cap.
// The same arguments always give the same sample.
pub fn draw<Record>(
  reference: [Record],
  pool: [Record],
  traits: [Trait<Record>],
  seed: Int,
  options: Options = Options {},
) -> Sample fails Problem {
  // Bins merge only in the ways that the caller permitted.
  claim if succeeds {
    every cell in result.cells {
      cell.bins.size == traits.size
        and every at, trait in traits { is_permitted(cell.bins[at], trait.merges) }
    }
  }

  // A record is in a cell exactly if that cell covers the record's bins.
  claim if succeeds {
    are_placed(reference, result.reference_cells, result.cells, traits)
  }

  claim if succeeds { are_placed(pool, result.pool_cells, result.cells, traits) }

  // A reference record is listed exactly if it has no counterpart, wherever the list appears.
  claim if succeeds { lists_unmatched(result.unmatched, reference, pool, traits) }
  claim if fails :unmatched(listed) { lists_unmatched(listed, reference, pool, traits) }
  claim if fails :nothing_matches(listed) { lists_unmatched(listed, reference, pool, traits) }
  claim if succeeds and not options.leave_out_unmatched {
    every cell in result.reference_cells { cell is not none }
  }

  // Every cell has pool records to stand for its reference records, so no sample is empty.
  claim if succeeds {
    not result.drawn.is_empty()
      and every cell in result.cells { cell.reference > 0 and cell.pool > 0 }
  }

  // No sample has a gap above a limit.
  claim if succeeds {
    result.balance.size == traits.size and every at, trait in traits {
      if trait.gap_limit is some(limit) { result.balance[at].gap_after <= limit }
    }
  }

  // With limits, each combination in a cell gives its own share, rounded down, or all that it has.
  claim if succeeds and has_limits(traits) {
    every position, record in reference {
      if result.reference_cells[position] is not none {
        gives_share(
          bins_of(record, traits),
          result.drawn,
          matched_in(result.cells),
          reference,
          pool,
          traits,
        )
      }
    }
  }

  // With none, the sample is as large as its cells can supply, or as the cap.
  claim if succeeds and not has_limits(traits) {
    result.capped_at == result.drawn.size
      or any cell in result.cells { result.drawn.size == cell.capacity }
  }

  // No sample has more records than the cap, and it's only the caller's cap that holds one back.
  claim if succeeds and options.cap is some(cap) { result.drawn.size <= cap }
  claim if succeeds { result.capped_at is none or result.capped_at == options.cap }

  // A cap holds a sample back exactly if the study would have drawn more without it. Otherwise the
  // sample is the same in every way.
  spec no_cap = Options { ..options, cap: none }
  claim if not reference.is_empty()
      and options.cap is some(cap)
      and cap >= 1
      and draw(reference, pool, traits, seed, no_cap) succeeds {
    if draw(reference, pool, traits, seed, no_cap).drawn.size <= cap {
      succeeds and identical(result, draw(reference, pool, traits, seed, no_cap))
    } else if succeeds {
      result.capped_at == cap
    }
  }

  // It fails only for the reason that it gives, so any other study gets its sample.
  claim (fails :empty_reference) == reference.is_empty()
  claim if fails :repeated_bin(name, bin) {
    any trait in traits { trait.name == name and times_listed(bin, trait.merges) > 1 }
  }

  claim if succeeds {
    every trait in traits {
      every bin: Text { times_listed(bin, trait.merges) <= 1 }
    }
  }

  claim if fails :nothing_matches(_) {
    every record in reference { not has_counterpart(record, pool, traits) }
  }

  claim if fails :unmatched(listed) {
    not options.leave_out_unmatched
      and not listed.is_empty()
      and any record in reference { has_counterpart(record, pool, traits) }
  }

  claim if succeeds {
    every trait in traits { has_valid_limit(trait) }
  }

  claim if fails :invalid_limit(name, _) {
    any trait in traits { trait.name == name and not has_valid_limit(trait) }
  }

  claim (fails :invalid_cap(_))
    == (not reference.is_empty() and options.cap is some(cap) and cap < 1)

  claim if fails :over_limits(listed, _) {
    not listed.is_empty() and every over in listed {
      not (over.gap <= over.limit) and any trait in traits {
        trait.name == over.trait_name and identical(trait.gap_limit, some(over.limit))
      }
    }
  }

  // It blames the cap exactly if the study has a sample without it.
  claim if fails :over_limits(_, blamed) {
    if options.cap is some(cap) and draw(reference, pool, traits, seed, no_cap) succeeds {
      blamed
        == TightCap { cap, uncapped_size: draw(reference, pool, traits, seed, no_cap).drawn.size }
    } else {
      blamed is none
    }
  }

  // A missed limit never hides a record that has no counterpart.
  claim if fails :over_limits(_, _) {
    options.leave_out_unmatched
      or every record in reference { has_counterpart(record, pool, traits) }
  }

  // It calls itself only to draw with no cap.
  decreases Int(options.cap is not none)

  if reference.is_empty() { fail :empty_reference }

  var tight_cap: TightCap? = none
  if options.cap is some(cap) {
    if cap < 1 { fail :invalid_cap(cap) }

    // A cap can change the merges and the search, so only a draw with none says if it's needed.
    uncapped = draw(reference, pool, traits, seed, Options { ..options, cap: none })
    if uncapped.drawn.size <= cap { return uncapped }
    tight_cap = TightCap { cap, uncapped_size: uncapped.drawn.size }
  }

  // From here on, the only cap is `tight_cap`, which holds the sample back.
  counted = crosstab.tabulate(reference, pool, traits) catch repeated {
    fail :repeated_bin(repeated.trait_name, repeated.bin)
  }

  proof crosstab.reaching_is_having_counterpart(counted, reference, pool, traits)
  prove every at in counted.reference_tallies { counted.tallies[at].counts.reference > 0 }

  for trait in traits {
    if trait.gap_limit is some(limit) and not (0.0 <= limit <= 1.0) {
      fail :invalid_limit(trait.name, limit)
    }
  }

  minimum = Counts { reference: options.min_reference, pool: options.min_pool }
  widest = cells.Widest.of(counted, minimum)
    else fail :nothing_matches(samples.list_unmatched(counted, List.filled(reference.size, none)))

  gap_limits = traits.map(trait => trait.gap_limit)
  sample = if gap_limits.any(limit => limit is not none) {
    draw_within_limits(counted, widest, gap_limits, tight_cap, seed)
  } else {
    draw_without_limits(counted, widest, options.target_size, tight_cap, seed)
  }

  // The draw spoke of tallies. These two steps say the same of the caller's records.
  prove every position, record in reference {
    (sample.reference_cells[position] is not none) == has_counterpart(record, pool, traits)
  }

  prove every position, record in reference {
    if has_limits(traits) and sample.reference_cells[position] is not none {
      gives_share(
        bins_of(record, traits),
        sample.drawn,
        matched_in(sample.cells),
        reference,
        pool,
        traits,
      )
    }
  } by {
    tally = counted.reference_tallies[position]
    crosstab.tally_counts_its_names(counted, tally, sample.drawn, reference, pool, traits)
  }

  if not sample.unmatched.is_empty() and not options.leave_out_unmatched {
    fail :unmatched(sample.unmatched)
  }

  // The search only proposes. It's the gaps of the records that were drawn that decide.
  over = balance.over_limits(sample.balance)
  if not over.is_empty() { fail :over_limits(over, tight_cap) }
  sample
}
