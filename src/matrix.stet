// Threshold matrices. In an n×n matrix, the entry m stands for a threshold of (m + ½) / n² steps.

// `entries` is the matrix row by row.
pub type Matrix { pub readonly side: Size, pub readonly entries: List<Int> }
  claim @side >= 1 and @entries.size == @side * @side
  claim has_each_rank_once(@entries)

// True if each number from 0 to one less than the list's size is in it exactly once.
pub spec fn has_each_rank_once(entries: [Int]) -> Bool {
  is_permutation(entries, range_list(0, entries.size))
}

pub type InvalidMatrix =
  | not_a_number(Text)
  | uneven_rows
  | not_square(Size)
  | out_of_range(entry: Int, highest: Int)
  | repeated(Int)

pub InvalidMatrix is Shown {
  fn text(self) -> Text {
    match self {
      :not_a_number(word) => "\"{word}\" isn't a whole number from 0 to n²−1"
      :uneven_rows => "a matrix needs as many entries in each row as it has rows"
      :not_square(count) => "a matrix has 1, 4, 9, 16, … entries, but this one has {count}"
      :out_of_range(entry, highest) => "{entry} is outside this matrix's range of 0 to {highest}"
      :repeated(entry) => "{entry} is there twice, but each entry has to be there exactly once"
    }
  }
}

pub fn Matrix.new(entries: [Int]) -> Matrix {
  claim succeeds == (is_square(entries.size) and has_each_rank_once(entries))
  claim if succeeds { result.entries == entries }

  side = entries.size.isqrt()
  if side == 0 or side * side != entries.size { fail InvalidMatrix.not_square(entries.size) }

  prove is_square(entries.size)
  var is_seen = List.filled(entries.size, false)
  for at, entry in entries {
    invariant entries[..at].all_distinct(earlier => earlier)
    invariant every rank in 0..entries.size { entries[..at].count_of(rank) == Int(is_seen[rank]) }

    if not (0 <= entry < entries.size) { fail InvalidMatrix.out_of_range(entry, entries.size - 1) }
    if is_seen[entry] { fail InvalidMatrix.repeated(entry) }
    is_seen[entry] = true
  }

  proof pigeonhole_in_range(entries, entry => entry, 0, entries.size)
  proof counts_make_a_permutation(entries)
  Matrix { side, entries }
}

spec fn is_square(count: Int) -> Bool {
  any side in 1..=count { side * side == count }
}

// Reads entries such as "0 2 / 3 1". Spaces or commas separate them, and the slashes between rows
// may be left out.
pub fn parse(text: Str) -> Matrix {
  claim succeeds == spells_a_matrix(text)
  claim if succeeds { result.entries == typed_entries(text) }

  proof matrix_rows_are_in_range(text)
  rows = parse_rows(text)
  if rows.size > 1 and rows.any(row => row.size != rows.size) { fail InvalidMatrix.uneven_rows }
  Matrix(rows.flat_map(row => row))
}

fn parse_rows(text: Str) -> List<List<Int>> {
  claim if succeeds { result == typed_rows(text) }
  claim if fails {
    any row in typed_rows(text) {
      any entry in row { entry < 0 }
    }
  }

  text.split('/').list().map(row => parse_row(row))
}

fn parse_row(text: Str) -> List<Int> {
  claim if succeeds { result == typed_row(text) }
  claim if fails {
    any entry in typed_row(text) { entry < 0 }
  }

  spaced = text.replace(",", " ")
  spaced.words().map(word => word.to_int() else fail InvalidMatrix.not_a_number(word))
}

// True if the text has each of 0 to n²−1 once, and nothing else, in one row or in n rows of n.
pub spec fn spells_a_matrix(text: [u8]) -> Bool {
  rows = typed_rows(text)
  (rows.size == 1 or every row in rows { row.size == rows.size })
    and is_square(typed_entries(text).size)
    and has_each_rank_once(typed_entries(text))
}

pub spec fn typed_entries(text: [u8]) -> [Int] { typed_rows(text).flat_map(row => row) }

spec fn typed_rows(text: [u8]) -> [List<Int>] { text.parts('/').map(row => typed_row(row)) }

spec fn typed_row(text: [u8]) -> List<Int> {
  text.replace(",", " ").word_list().map(word => typed_entry(word))
}

// A word that isn't a number, or is too large to be stored, counts as -1, which no matrix has.
spec fn typed_entry(word: [u8]) -> Int {
  if parsed_int(word) is some(entry) and entry <= Int.max_value() { entry } else { -1 }
}

// Returns the entry for a pixel, with the matrix tiled from the frame's top left corner.
pub fn Matrix.entry_at(self, x: Size, y: Size) -> Int {
  claim 0 <= result < @entries.size

  @entries[y % @side * @side + x % @side]
}

// The thresholds average to half a step. Each is (2m + 1) / 2n², so that's when the numerators add
// up to n² × n².
pub proof fn thresholds_are_unbiased(matrix: Matrix) {
  claim matrix.entries.sum(entry => 2 * entry + 1) == matrix.entries.size * matrix.entries.size

  permutation_sum(matrix.entries, range_list(0, matrix.entries.size), entry => 2 * entry + 1)
  odd_numbers_add_up_to_a_square(matrix.entries.size)
}

proof fn odd_numbers_add_up_to_a_square(count: Int) {
  require count >= 0
  claim range_list(0, count).sum(entry => 2 * entry + 1) == count * count
}

proof fn counts_make_a_permutation(entries: [Int]) {
  require every entry in entries { 0 <= entry < entries.size }
  require every rank in 0..entries.size { entries.count_of(rank) == 1 }
  claim has_each_rank_once(entries)

  prove every rank in 0..entries.size { range_list(0, entries.size).count_of(rank) == 1 }
}

proof fn matrix_rows_are_in_range(text: Str) {
  claim if spells_a_matrix(text) {
    every row in typed_rows(text) {
      every entry in row { entry >= 0 }
    }
  }

  spec entries = typed_entries(text)
  if spells_a_matrix(text) {
    prove every row in typed_rows(text) {
      every entry in row { entries.has(entry) }
    }
  }
}

// So a command can tell a preset's name from a custom matrix by its first character.
pub proof fn a_name_is_no_matrix(text: Str) {
  claim if text.size > 0 and text[0].is_letter() { not spells_a_matrix(text) }

  if text.size > 0 and text[0].is_letter() {
    spec row = text.bytes.parts('/')[0]
    spec spaced = row.replace(",", " ")
    spec words = spaced.word_list()

    // The letter is still at the front of the first word, so that word isn't a number.
    prove words.size > 0 and words[0].size > 0 and words[0][0] == text[0]
    prove typed_entry(words[0]) == -1
    matrix_rows_are_in_range(text)
  }
}
