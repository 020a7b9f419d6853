// Threshold matrices. In an n×n matrix, the entry m stands for a threshold of (m + ½) / n² steps.

// `entries` is the matrix row by row.
pub type Matrix { pub readonly side: Size, pub readonly entries: List<Int> }
  claim @side >= 1 and @entries.size == @side * @side
  claim has_each_rank_once(@entries)

// True if each number from 0 to one less than the list's size is in it exactly once.
pub spec fn has_each_rank_once(entries: [Int]) -> Bool {
  is_permutation(entries, range_list(0, entries.size))
}

pub type InvalidMatrix =
  | not_a_number(Text)
  | uneven_rows
  | not_square(Size)
  | out_of_range(entry: Int, highest: Int)
  | repeated(Int)

pub InvalidMatrix is Shown {
  fn text(self) -> Text {
    match self {
      :not_a_number(word) => "\"{word}\" isn't a whole number from 0 to n²−1"
      :uneven_rows => "a matrix needs as many entries in each row as it has rows"
      :not_square(count) => "a matrix has 1, 4, 9, 16, … entries, but this one has {count}"
      :out_of_range(entry, highest) => "{entry} is outside this matrix's range of 0 to {highest}"
      :repeated(entry) => "{entry} is there twice, but each entry has to be there exactly once"
    }
  }
}

pub fn Matrix.new(entries: [Int]) -> Matrix {
  claim succeeds == (is_square(entries.size) and has_each_rank_once(entries))
  claim if succeeds { result.entries == entries }

  side = entries.size.isqrt()
  if side == 0 or side * side != entries.size { fail InvalidMatrix.not_square(entries.size) }

  prove is_square(entries.size)
  var is_seen = List.filled(entries.size, false)
  for at, entry in entries {
    invariant entries[..at].all_distinct(earlier => earlier)
    invariant every earlier in entries[..at] { 0 <= earlier < entries.size }
    invariant every rank in 0..entries.size { entries[..at].count_of(rank) == Int(is_seen[rank]) }

    if not (0 <= entry < entries.size) { fail InvalidMatrix.out_of_range(entry, entries.size - 1) }
    if is_seen[entry] { fail InvalidMatrix.repeated(entry) }
    is_seen[entry] = true
  }

  proof pigeonhole_in_range(entries, entry => entry, 0, entries.size)
  proof counts_make_a_permutation(entries)
  Matrix { side, entries }
}

spec fn is_square(count: Int) -> Bool {
  any side in 1..=count { side * side == count }
}

// Reads entries such as "0 2 / 3 1". Spaces or commas separate them, and the slashes between rows
// may be left out.
pub fn parse(text: Str) -> Matrix {
  rows = text.split('/').map(row => parse_row(row))
  if rows.size > 1 and rows.any(row => row.size != rows.size) { fail InvalidMatrix.uneven_rows }
  Matrix(rows.flat_map(row => row))
}

fn parse_row(text: Str) -> List<Int> {
  spaced = text.replace(",", " ")
  spaced.words().map(word => word.to_int() else fail InvalidMatrix.not_a_number(word))
}

// Returns the entry for a pixel, with the matrix tiled from the frame's top left corner.
pub fn Matrix.entry_at(self, x: Size, y: Size) -> Int {
  claim 0 <= result < @entries.size

  @entries[y % @side * @side + x % @side]
}

// The thresholds average to half a step. Each is (2m + 1) / 2n², so that's when the numerators add
// up to n² × n².
pub proof fn thresholds_are_unbiased(matrix: Matrix) {
  claim matrix.entries.sum(entry => 2 * entry + 1) == matrix.entries.size * matrix.entries.size

  permutation_sum(matrix.entries, range_list(0, matrix.entries.size), entry => 2 * entry + 1)
  odd_numbers_add_up_to_a_square(matrix.entries.size)
}

proof fn odd_numbers_add_up_to_a_square(count: Int) {
  require count >= 0
  claim range_list(0, count).sum(entry => 2 * entry + 1) == count * count
}

proof fn counts_make_a_permutation(entries: [Int]) {
  require every entry in entries { 0 <= entry < entries.size }
  require every rank in 0..entries.size { entries.count_of(rank) == 1 }
  claim has_each_rank_once(entries)

  prove every rank in 0..entries.size { range_list(0, entries.size).count_of(rank) == 1 }
}
