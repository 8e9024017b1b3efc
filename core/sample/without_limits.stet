// A draw with no limits. The cells are as fine as they can be, and the seed rounds their shares.

part of sample

// Draws as many records as the cells can supply, or as the cap.
pub fn draw_without_limits(
  crosstab: Crosstab,
  widest: Widest,
  target_size: Size,
  tight_cap: TightCap?,
  seed: Int,
) -> Sample {
  proved require are_widest(crosstab, widest.cells)
  proved require if tight_cap is some(tight) { tight.cap > 0 }
  claim is_sample_of(crosstab, result)
  claim result.capped_at == tight_cap?.cap
  claim if tight_cap is some(tight) { result.drawn.size <= tight.cap }
  claim result.capped_at == result.drawn.size
    or any cell in result.cells { result.drawn.size == cell.capacity }
  claim result.balance.size == crosstab.axes.size
    and every balance in result.balance { balance.gap_limit is none }

  // Earlier traits are kept finer.
  preferences = Preferences(crosstab, List<Size>.filled_by(crosstab.axes.size, axis => axis))
  final =
    FinalCells(crosstab, widest, :finest(quota.up_to_cap(target_size, tight_cap), preferences))

  size = quota.up_to_cap(quota.largest_size(final.counts, final.matched), tight_cap)
  var rng = random.new(seed)
  quotas = quota.apportion(final.counts, size, final.matched, count => rng.below(count))
  drawn = lottery.pick(final.pool_cells, quotas, edit rng)

  balance =
    List.filled_by(crosstab.axes.size, axis => balances.measure(crosstab, axis, drawn, none, false))
  assemble(crosstab, final, drawn, quotas, balance, [], tight_cap?.cap)
}
