// Checks the size that's drawn within limits, against a search of every size, every way to merge
// the tightest trait, and every way to fill the cells.

import subsample { Options, Sample }
import ./studies { Study, small_study }

// A combination that's in a cell, and the counts that the rules allow it.
data Choice { record: Text, cell: Size, least: Int, most: Int }

// Here a cell is just the combinations in it, and a layout is all of a sample's cells.
type Combinations = List<Text>
type Layout = List<Combinations>

fn Study.combinations(self) -> List<Text> { Set.of(@reference + @pool).keys() }

fn count_in(cell: Combinations, records: [Text]) -> Int {
  records.count(record => cell.has(record))
}

// The cells that a target size gives, if they can supply it.
fn Study.target_layout(self, size: Size) -> Layout? {
  unlimited = Study { ..self, limits: [], options: Options { ..@options, target_size: size } }
  plain = unlimited.run() catch _ { return none }
  if plain.drawn.size < size { return none }

  @layout(plain)
}

fn Study.layout(self, sample: Sample) -> Layout {
  sample.cells.map(cell => @combinations().filter(record => {
    every at, bins in cell.bins { bins.has(record[at..at + 1]) }
  }))
}

// What a cell must have. The first trait is divided wherever both parts could supply `merge_size`,
// and may be wherever they can supply `size`.
data Needs { pool: Int, matched: Int, size: Int, merge_size: Int }

// Every layout in which the first trait merges only as it must, and the others merge all they can.
fn Study.wide_layouts(self, size: Size, merge_size: Size) -> List<Layout> {
  widest = @combinations()
    .group_by(record => List.filled_by(@merges.size, at => {
      if @merges[at].is_empty() { record[at] } else { 0 }
    }))
    .values()
    .filter(cell => count_in(cell, @reference) > 0 and count_in(cell, @pool) > 0)
  matched = widest.sum(cell => count_in(cell, @reference))
  if matched == 0 { return [] }

  var layouts: List<Layout> = [[]]
  for cell in widest {
    needs = Needs { pool: min(@options.min_pool, count_in(cell, @pool)), matched, size, merge_size }
    layouts = pairs(layouts, @divisions(cell, needs))
  }

  layouts
}

fn pairs(firsts: [Layout], seconds: [Layout]) -> List<Layout> {
  firsts.flat_map(first => seconds.map(second => (first + second).sorted()))
}

fn Study.stands(self, cell: Combinations, needs: Needs, size: Int) -> Bool {
  (reference, pool) = (count_in(cell, @reference), count_in(cell, @pool))
  reference == 0 or (pool >= needs.pool and pool * needs.matched >= size * reference)
}

fn Study.divisions(self, cell: Combinations, needs: Needs) -> List<Layout> {
  if count_in(cell, @reference) == 0 { return [[]] }
  if not @stands(cell, needs, needs.size) { return [] }

  bins = Set.of(cell.map(record => record[0])).keys().sorted()
  var layouts = Set<Layout>(), may_stay = true
  for chosen in 1..1 << (bins.size - 1) {
    // A run of neighbors has only the lowest bits.
    if @merges[0][0] is :neighbors(_) and (chosen & (chosen + 1)) != 0 { continue }

    taken = bins.filter(bin => ((chosen >> bins.count(other => other < bin)) & 1) == 1)
    part = cell.filter(record => taken.has(record[0]))
    rest = cell.filter(record => not part.has(record))
    if [part, rest].all(half => @stands(half, needs, needs.merge_size)) { may_stay = false }
    layouts.extend(pairs(@divisions(part, needs), @divisions(rest, needs)))
  }

  if may_stay { layouts.add([cell]) }
  layouts.keys()
}

// Whether some sample of this size keeps every rule.
fn Study.has_sample(self, size: Size, merge_size: Size) -> Bool {
  var layouts = @wide_layouts(size, merge_size)
  if @target_layout(size) is some(layout) { layouts.push(layout) }
  layouts.any(cells => @can_fill(cells, size))
}

fn Study.can_fill(self, cells: Layout, size: Size) -> Bool {
  references = cells.map(cell => count_in(cell, @reference))
  var choices = List<Choice>()
  for record in @pool {
    cell = cells.find_where(members => members.has(record)) else continue
    most = @pool.count(other => other == record)
    least = min(size * @reference.count(other => other == record) / references.sum(), most)
    choices.push_unique(Choice { record, cell, least, most })
  }

  var counts = List<Int>()
  @can_finish(references, choices, size, edit counts)
}

// `references` has each cell's number of reference records.
fn Study.can_finish(
  self,
  references: [Int],
  choices: [Choice],
  size: Size,
  edit counts: List<Int>,
) -> Bool {
  left = choices[counts.size..]
  owed = size - counts.sum()
  if not (left.sum(choice => choice.least) <= owed <= left.sum(choice => choice.most)) {
    return false
  }

  if left.is_empty() { return @keeps_rules(references, choices, size, counts) }

  for count in left[0].least..=left[0].most {
    counts.push(count)
    if @can_finish(references, choices, size, edit counts) { return true }
    _ = counts.pop()
  }

  false
}

fn given(choices: [Choice], counts: [Int], is_wanted: fn(Choice) -> Bool) -> Int {
  var total = 0
  for at, choice in choices {
    if is_wanted(choice) { total += counts[at] }
  }

  total
}

fn Study.keeps_rules(
  self,
  references: [Int],
  choices: [Choice],
  size: Size,
  counts: [Int],
) -> Bool {
  matched = references.sum()
  for at, reference in references {
    drawn = given(choices, counts, choice => choice.cell == at)
    if (drawn * matched - size * reference).abs() >= matched { return false }
  }

  for at, limit in @limits {
    surplus = "abcde".bytes.sum(bin => {
      drawn = given(choices, counts, choice => choice.record[at] == bin)
      max(drawn * @reference.size - size * @reference.count(record => record[at] == bin), 0)
    })

    if F64(surplus) / F64(size * @reference.size) > (limit else 1.0) { return false }
  }

  true
}

fn Study.largest(self, most: Size, uncapped_size: Size = 0) -> Int {
  for size in reverse 1..=most {
    if @has_sample(size, max(size, uncapped_size)) { return size }
  }

  0
}

// A draw can do better, with cells that are between the two kinds. rules.tests checks those.
test "small studies get at least the largest sample that wide cells or a target size's allow" {
  study = small_study(each(0..400))
  expect study.size() >= study.largest(study.pool.size)
}

test "under any cap, small studies get at least the largest such sample that's within it" {
  study = small_study(each(0..150))
  uncapped_size = study.size()
  for cap in 1..uncapped_size {
    expect study.largest(cap, uncapped_size) <= study.with_cap(cap).size() <= cap
  }
}

test "a looser trait stays merged only if no counts would meet the limits with it divided" {
  study = small_study(each(0..400))
  sample = study.run() catch _ { return }
  (cells, size) = (study.layout(sample), sample.drawn.size)
  matched = sample.cells.sum(cell => cell.reference)
  needs = Needs { pool: study.options.min_pool, matched, size, merge_size: size }
  for at, cell in cells {
    for axis in 1..study.merges.size {
      for last in sample.cells[at].bins[axis] {
        part = cell.filter(record => record[axis] <= last[0])
        rest = cell.filter(record => not part.has(record))
        if rest.is_empty() { continue }

        for finer in pairs(study.divisions(part, needs), study.divisions(rest, needs)) {
          expect not study.can_fill(cells[..at] + cells[at + 1..] + finer, size)
        }
      }
    }
  }
}
