// Checks the size that's drawn within limits, against a search of every size and every way to fill
// its cells.

import random
import subsample { Cell, Merge, Options, draw }
import ./helpers { any_of, letter_trait, letters, neighbors }

// The limits are in rising order, so a draw with none has the same cells at each size.
data Study {
  reference: List<Text>,
  pool: List<Text>,
  merges: List<List<Merge>>,
  limits: List<F64>,
  min_pool: Int,
}

fn random_study(seed: Int) -> Study {
  var rng = random.new(seed)
  bins = [["abcde"], ["abc", "abc"], ["ab", "abcd"], ["ab", "ab", "ab"]][rng.below(4)]
  choices = [0.0, 0.02, 0.05, 0.1, 0.15, 0.2, 0.3, 1.0]
  Study {
    reference: random_group(edit rng, bins, rng.between(2, 20)),
    pool: random_group(edit rng, bins, rng.between(10, 36)),
    merges: bins.map(word => match rng.below(5) {
      0 => []
      1 | 2 => [any_of(word)]
      else => [neighbors(word)]
    }),
    limits: bins.map(_ => choices[rng.below(choices.size)]).sorted_by(limit => limit),
    min_pool: rng.between(1, 5),
  }
}

fn random_group(edit rng: random.Rng, bins: [Str], size: Int) -> List<Text> {
  List.filled_by(size, _ => bins.map(word => letters(word)[rng.below(word.size)]).join(""))
}

// A combination that's in a cell, and the counts that the rules allow it.
data Choice { record: Text, cell: Size, least: Int, most: Int }

// Whether some sample of this size keeps every rule.
fn Study.has_sample(self, size: Size) -> Bool {
  traits = List.filled_by(@merges.size, at => letter_trait(at, @merges[at]))
  options = Options { min_pool: @min_pool, target_size: size, leave_out_unmatched: true }
  plain = draw(@reference, @pool, traits, 1, options) catch _ { return false }
  if plain.drawn.size < size { return false }

  matched = plain.cells.sum(cell => cell.reference)
  var choices = List<Choice>()
  for at, record in @pool {
    cell = plain.pool_cells[at] else continue
    most = @pool.count(other => other == record)
    least = min(size * @reference.count(other => other == record) / matched, most)
    choices.push_unique(Choice { record, cell, least, most })
  }

  var counts = List<Int>()
  @can_finish(plain.cells, choices, size, edit counts)
}

fn Study.can_finish(
  self,
  cells: [Cell],
  choices: [Choice],
  size: Size,
  edit counts: List<Int>,
) -> Bool {
  left = choices[counts.size..]
  owed = size - counts.sum()
  if not (left.sum(choice => choice.least) <= owed <= left.sum(choice => choice.most)) {
    return false
  }

  if left.is_empty() { return @keeps_rules(cells, choices, size, counts) }

  for count in left[0].least..=left[0].most {
    counts.push(count)
    if @can_finish(cells, choices, size, edit counts) { return true }
    _ = counts.pop()
  }

  false
}

fn given(choices: [Choice], counts: [Int], is_wanted: fn(Choice) -> Bool) -> Int {
  var total = 0
  for at, choice in choices {
    if is_wanted(choice) { total += counts[at] }
  }

  total
}

fn Study.keeps_rules(self, cells: [Cell], choices: [Choice], size: Size, counts: [Int]) -> Bool {
  matched = cells.sum(cell => cell.reference)
  for at, cell in cells {
    drawn = given(choices, counts, choice => choice.cell == at)
    if (drawn * matched - size * cell.reference).abs() >= matched { return false }
  }

  for at, limit in @limits {
    surplus = "abcde".bytes.sum(bin => {
      drawn = given(choices, counts, choice => choice.record[at] == bin)
      max(drawn * @reference.size - size * @reference.count(record => record[at] == bin), 0)
    })

    if F64(surplus) / F64(size * @reference.size) > limit { return false }
  }

  true
}

fn Study.largest(self, most: Size) -> Int {
  for size in reverse 1..=most {
    if @has_sample(size) { return size }
  }

  0
}

fn Study.drawn(self, cap: Int? = none) -> Int {
  traits = List.filled_by(@merges.size, at => letter_trait(at, @merges[at], @limits[at]))
  options = Options { min_pool: @min_pool, leave_out_unmatched: true, cap }
  draw(@reference, @pool, traits, 1, options).drawn.size catch _ { 0 }
}

// A draw can do better, with other merges than a target size makes. rules.tests checks those.
test "small studies get at least the largest sample that a target size's cells allow" {
  study = random_study(each(0..400))
  expect study.drawn() >= study.largest(study.pool.size)
}

test "under any cap, small studies get at least the largest such sample that's within it" {
  study = random_study(each(0..150))
  for cap in 1..study.drawn() { expect study.largest(cap) <= study.drawn(cap) <= cap }
}
