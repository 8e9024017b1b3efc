// Compares the pool and the sample with the reference group, one trait at a time.
//
// It uses the bins as they were before merging, and the whole reference group. So what was lost by
// merging, or by leaving out unmatched records, shows as a gap.

import ./crosstab { Crosstab }

pub data BinCounts { bin: Text, reference: Size = 0, pool: Size = 0, drawn: Size = 0 }

pub data Balance {
  name: Text,
  // Every bin that has a record.
  bins: List<BinCounts>,
  // The share of the pool, and then of the sample, that would have to change bins to have the
  // reference group's mix. This is the total variation distance, which runs from 0 to 1.
  gap_before: F64,
  gap_after: F64,
  // The trait's limit, and whether that kept the sample from being larger.
  gap_limit: F64? = none,
  stopped_sample: Bool = false,
}

// A trait whose gap is above its limit.
pub data OverLimit { trait_name: Text, limit: F64, gap: F64 }

pub fn over_limits(balances: [Balance]) -> List<OverLimit> {
  claim result.is_empty() == every balance in balances {
    if balance.gap_limit is some(limit) { balance.gap_after <= limit }
  }

  claim every over in result {
    not (over.gap <= over.limit) and any balance in balances {
      balance.name == over.trait_name and identical(balance.gap_limit, some(over.limit))
    }
  }

  var over = List<OverLimit>()
  for balance in balances {
    if balance.gap_limit is some(limit) and not (balance.gap_after <= limit) {
      over.push(OverLimit { trait_name: balance.name, limit, gap: balance.gap_after })
    }
  }

  over
}

// Measures one trait. `drawn` has positions in the pool.
pub fn measure(
  crosstab: Crosstab,
  axis: Size,
  drawn: [Size],
  gap_limit: F64?,
  stopped_sample: Bool,
) -> Balance {
  claim identical(result.gap_limit, gap_limit) and result.stopped_sample == stopped_sample
  claim axis < crosstab.axes.size and result.name == crosstab.axes[axis].name

  var bins = crosstab.axes[axis].bins.map(bin => BinCounts { bin: bin.label })
  for tally in crosstab.tallies {
    edit counts = bins[tally.bins[axis]]
    counts.reference += tally.counts.reference
    counts.pool += tally.counts.pool
  }

  for position in drawn {
    bins[crosstab.bin(crosstab.pool_tallies[position], axis)].drawn += 1
  }

  bins.retain(counts => counts.reference > 0 or counts.pool > 0)

  reference = bins.map(counts => counts.reference)
  Balance {
    name: crosstab.axes[axis].name,
    gap_before: gap(reference, bins.map(counts => counts.pool)),
    gap_after: gap(reference, bins.map(counts => counts.drawn)),
    gap_limit,
    stopped_sample,
    bins,
  }
}

fn gap(first: [Size], second: [Size]) -> F64 {
  (first_total, second_total) = (first.sum(), second.sum())
  var difference = 0
  for at, count in first {
    difference += (count * second_total - second[at] * first_total).abs()
  }

  gap_of(difference, first_total, second_total)
}

// It divides just once, at the end, so that equal mixes give exactly 0.
pub fn gap_of(difference: Int, first_total: Int, second_total: Int) -> F64 {
  F64(difference) / F64(2 * first_total * second_total)
}
