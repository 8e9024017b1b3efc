// Draws one table in two ways, where the first sample is an answer to the second study as well. So
// the second has to come close to it. The first trait is the tightest in both.

import ./studies { patchy_study }

fn is_close(size: Size, known: Size) -> Bool { size * 100 >= known * 97 }

test "a looser limit keeps the sample" {
  var study = patchy_study(each(100..160))
  known = study.size()
  study.limits[1] = study.limits[1].map(limit => limit + 0.005)
  expect is_close(study.size(), known)
}

test "a tighter limit keeps a sample that's within it" {
  var study = patchy_study(each(240..300))
  sample = study.run() catch _ { return }
  gaps = sample.balance.map(balance => balance.gap_after)
  study.limits = [gaps[0], max(gaps[0], gaps[1])]
  expect is_close(study.size(), sample.drawn.size)
}

test "permitting more merges of the looser trait keeps the sample" {
  var study = patchy_study(each(0..60))
  bins = match study.merges[1][0] {
    :neighbors(listed) | :any_of(listed) => listed
  }

  study.merges[1] = [:neighbors(bins)]
  known = study.size()
  study.merges[1] = [:any_of(bins)]
  expect is_close(study.size(), known)
}

test "a sample that's under a cap is still found when the cap is a little higher" {
  study = patchy_study(each(160..220))
  cap = max(study.size() * 3 / 4, 1)
  expect is_close(study.with_cap(cap + cap / 10).size(), study.with_cap(cap).size())
}
