import ../tests/helpers { group, letter_trait }

// Each cell is a word of the bins that it has.
fn allot(reference: Str, pool: Str, cells: Str, size: Size, earlier: [Int] = []) -> Allotment {
  counted = crosstab.tabulate(group(reference), group(pool), [letter_trait(0)])
  tallies = List<Size>.filled_by(counted.tallies.size, at => at)
  var lot = random.new(each(0..5))
  blocks = cells.words().map(bins => tallies.filter(at => bins.contains(counted.labels(at)[0])))
  Allotment.new(counted, blocks, size, edit lot, earlier)
}

fn Allotment.counts(self) -> List<Int> { @portions.map(portion => portion.gives.count) }

test "a short combination gives all that it has, and its own cell makes up the rest" {
  expect allot("a*50 b*30 c*20", "a*20 b*200 c*200", "ab c", 50).counts() == [20, 20, 10]
}

test "the largest fractions are rounded up" {
  expect allot("a*3 b c*3", "a*7 b*5 c*9", each("a b c", "abc"), 16).counts() == [7, 2, 7]
}

test "a cell isn't rounded up twice" {
  expect allot("a*7 b*6 c*4 d*3", "a b c d", "ab cd", 3).counts() == [1, 1, 1, 0]
  expect allot("a*5 b*5 c*4 d*3 e*3", "a b c d e", "ab c d e", 2).counts()[2..] == [1, 0, 0]
}

test "the remainder is spread by what each combination has to spare" {
  expect allot("a*10", "a*2 b*30 c*10", "abc", 10).counts() == [2, 6, 2]
}

test "the remainder follows earlier counts, as far as the shares allow" {
  expect allot("a*10", "a*2 b*30 c*10", "abc", 10, [2, 1, 7]).counts() == [2, 1, 7]
  expect allot("a*5 b*3 c*2", "a*2 b*20 c*20", "ab c", 10, [0, 1, 20]).counts() == [2, 6, 2]
}

test "records can be handed over only as far as the shares allow" {
  var allotment = allot("a*5 b*3 c*2", "a*2 b*20 c*20", "ab c", 11)
  expect allotment.counts() == [2, 6, 3]
  expect allotment.room(0, 1) == 0 and allotment.room(1, 0) == 0 and allotment.room(1, 2) == 0
  expect allotment.room(2, 1) == 1
  allotment.hand_over(2, 1, 1)
  expect allotment.counts() == [2, 7, 2]
  expect allotment.room(2, 1) == 0 and allotment.room(1, 2) == 1
}
