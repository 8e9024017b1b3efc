test "an urn can give all of its records or none, and a record in no urn is never picked" {
  var rng = random.new(each(0..20))
  expect pick([0, 1, none, 0, 1, 0], [3, 0], edit rng) == [0, 3, 5]
}

test "every way to fill the quotas is about equally likely" {
  var rng = random.new(1), seen = Map<List<Size>, Int>()
  for _ in 0..18_000 {
    seen.increment(pick([0, 1, 0, 0, none, 1, 0, 1], [2, 1], edit rng))
  }

  // There are 6 * 3 ways. Each is expected 1000 times, with a standard deviation of 31.
  expect seen.size == 18
  expect seen.all((_, times) => 880 <= times <= 1120)
}
