// Lemmas that lead from tallies and families back to the caller's records and lists.

part of crosstab

// A reference record's tally reaches the pool exactly if the record has a counterpart.
pub proof fn reaching_is_having_counterpart<Record>(
  crosstab: Crosstab,
  reference: [Record],
  pool: [Record],
  traits: [Trait<Record>],
) {
  require crosstab.has_traits(traits)
  require crosstab.has_records(crosstab.reference_tallies, reference, traits)
  require crosstab.has_records(crosstab.pool_tallies, pool, traits)
  claim every position, record in reference {
    crosstab.reaches_pool(crosstab.reference_tallies[position])
      == has_counterpart(record, pool, traits)
  } by {
    one_record_reaches(crosstab, crosstab.reference_tallies[position], record, pool, traits)
  }
}

proof fn one_record_reaches<Record>(
  crosstab: Crosstab,
  tally: Size,
  record: Record,
  pool: [Record],
  traits: [Trait<Record>],
) {
  require crosstab.has_traits(traits), crosstab.has_records(crosstab.pool_tallies, pool, traits)
  require tally < crosstab.tallies.size, crosstab.names(tally) == bins_of(record, traits)
  claim crosstab.reaches_pool(tally) == has_counterpart(record, pool, traits)

  prove every position, other in pool {
    crosstab.are_related(tally, crosstab.pool_tallies[position])
      == may_pair(bins_of(record, traits), bins_of(other, traits), traits)
  } by {
    relatives_may_pair(crosstab, tally, crosstab.pool_tallies[position], traits)
  }
}

proof fn relatives_may_pair<Record>(crosstab: Crosstab, a: Size, b: Size, traits: [Trait<Record>]) {
  require crosstab.has_traits(traits), a < crosstab.tallies.size, b < crosstab.tallies.size
  claim crosstab.are_related(a, b) == may_pair(crosstab.names(a), crosstab.names(b), traits)

  // On each axis, the families are the caller's lists.
  prove every at, axis in crosstab.axes {
    (axis.bins[crosstab.number(a, at)].family == axis.bins[crosstab.number(b, at)].family)
      == rules.may_merge(crosstab.names(a)[at], crosstab.names(b)[at], traits[at].merges)
  } by {
    // Two bins share a family just if they're the same bin, or in one of the caller's lists.
    families_are_lists(axis, crosstab.number(a, at), crosstab.number(b, at))
  }
}

// A tally's counts are those of the records that have its names.
pub proof fn tally_counts_its_names<Record>(
  crosstab: Crosstab,
  tally: Size,
  drawn: [Size],
  reference: [Record],
  pool: [Record],
  traits: [Trait<Record>],
) {
  require crosstab.has_distinct_names(), tally < crosstab.tallies.size
  require crosstab.has_records(crosstab.reference_tallies, reference, traits)
  require crosstab.has_records(crosstab.pool_tallies, pool, traits)

  spec names = crosstab.names(tally)
  claim crosstab.tallies[tally].counts.reference == rules.count_named(names, reference, traits)
  claim crosstab.tallies[tally].counts.pool == rules.count_named(names, pool, traits)
  claim crosstab.drawn_from(tally, drawn) == rules.count_drawn(names, drawn, pool, traits)

  // In each group, a record has the tally exactly if it has the names.
  counts_agree(crosstab.reference_tallies, tally, reference, names, traits)
  counts_agree(crosstab.pool_tallies, tally, pool, names, traits)
}

proof fn counts_agree<Record>(
  tallies: [Size],
  tally: Size,
  records: [Record],
  names: [Text],
  traits: [Trait<Record>],
) {
  require tallies.size == records.size
  require every at, record in records {
    (tallies[at] == tally) == (bins_of(record, traits) == names)
  }

  claim tallies.count_of(tally) == rules.count_named(names, records, traits)

  if records.size > 0 {
    counts_agree(tallies[..records.size - 1], tally, records[..records.size - 1], names, traits)
  }
}
