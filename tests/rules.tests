// Draws from random studies, and checks each against the rules.

import ./checks { check_capped, check_limited, check_unlimited }
import ./studies { Shape, limited_study, random_study }

test "any study keeps the rules" (seed: Int, shape: Shape) {
  _ = check_unlimited(random_study(seed, shape))
}

test "studies with many traits or many bins keep the rules" {
  shape = each(Shape.many_traits, Shape.many_bins)
  samples = List
    .filled_by(150, seed => random_study(seed, shape))
    .filter_map(study => check_unlimited(study))
  expect samples.count(sample => sample.cells.size > 3) > 30
}

test "studies with every kind of outcome keep the rules" {
  samples =
    List.filled_by(300, seed => random_study(seed)).filter_map(study => check_unlimited(study))
  expect 200 < samples.size < 300
  expect samples.count(sample => not sample.unmatched.is_empty()) > 30
  expect samples.count(sample => {
    sample.cells.any(cell => cell.bins.count(bins => bins.size > 1) > 1)
  }) > 30
}

test "any study with limits keeps the rules" (seed: Int, shape: Shape) {
  _ = check_limited(limited_study(seed, shape))
}

test "studies with limits and every kind of outcome keep the rules" {
  samples =
    List.filled_by(300, seed => limited_study(seed)).filter_map(study => check_limited(study))
  expect 100 < samples.size < 270
  expect samples.count(sample => sample.stopped_by().is_empty()) > 30
  expect samples.count(sample => sample.bottlenecks().is_empty()) > 30
  expect samples.count(sample => sample.shortages.size > 1) > 30
  expect samples.count(sample => not sample.unmatched.is_empty()) > 10
}

test "any study with a cap keeps the rules" (seed: Int, shape: Shape, has_limits: Bool) {
  study = if has_limits { limited_study(seed, shape) } else { random_study(seed, shape) }
  _ = check_capped(study, seed)
}

test "studies with a cap and every kind of outcome keep the rules" {
  plain = List.filled_by(200, seed => check_capped(random_study(seed), seed)).filter_map(it => it)
  expect plain.count(sample => sample.capped_at is none) > 20
  expect plain.count(sample => sample.capped_at is not none and sample.bottlenecks().is_empty())
    > 20
  expect plain.any(sample => sample.capped_at is not none and not sample.bottlenecks().is_empty())

  limited =
    List.filled_by(300, seed => check_capped(limited_study(seed), seed)).filter_map(it => it)
  expect limited.count(sample => sample.capped_at is none) > 20
  expect limited.count(sample => sample.capped_at == sample.drawn.size) > 20
  expect limited.any(sample => sample.capped_at is some(cap) and sample.drawn.size < cap)
}
