import ../test/support/numbered { numbered_trait }
import ../tests/helpers { group, letter_trait }
import ./crosstab { Tallies }

// One cell has everything. There's no "ax" in the pool, and the others each owe 10 of a sample
// of 40.
fn lacking_a_corner() -> (Crosstab, Allotment) {
  traits = [letter_trait(0), letter_trait(1)]
  counted = crosstab.tabulate(group("ax ay bx by"), group("ay*50 bx*50 by*50"), traits)
  var lot = random.new(0)
  (counted, Allotment.new(counted, [[0, 1, 2, 3]], 40, edit lot))
}

fn Candidate.counts(self) -> List<Int> { @allotment.portions.map(portion => portion.gives.count) }

test "the remainder goes where the limits need it" {
  (counted, start) = lacking_a_corner()

  // A record in the wrong bin adds 8 to a distance.
  expect repair(counted, start, [0, 80]).counts() == [0, 20, 10, 10]
  expect repair(counted, start, [80, 0]).counts() == [0, 10, 20, 10]
  expect repair(counted, start, [24, 56]).counts() == [0, 17, 13, 10]
}

test "limits that can't be met give the closest counts" {
  (counted, start) = lacking_a_corner()
  expect repair(counted, start, [0, 0]).distances.sum() == 80
}

test "polishing evens out the traits, as far as their limits allow" {
  (counted, start) = lacking_a_corner()
  expect polish(counted, start, [320, 320]).counts() == [0, 15, 15, 10]

  repaired = repair(counted, start, [8, 320]).allotment
  expect polish(counted, repaired, [8, 320]).counts() == [0, 19, 11, 10]
}

test "half shares in hundreds of towns are rounded so that every bin comes out exact" {
  couples = List<[Int; 2]>.filled_by(800, at => [at / 2, at % 2])
  traits = [numbered_trait<2>(0), numbered_trait<2>(1)]
  counted = crosstab.tabulate(couples, couples, traits)
  var lot = random.new(each(0..10))
  start = Allotment.new(counted, List<Tallies>.filled_by(800, at => [at]), 400, edit lot)
  expect repair(counted, start, [0, 0]).distances == [0, 0]
}
