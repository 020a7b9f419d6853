test "rows may be marked or not, and entries separated by spaces or commas" {
  matrix = parse(each("0 2 3 1", "0 2 / 3 1", "0,2/3,1", " 0, 2,\n3, 1 "))
  expect matrix.side == 2
  expect matrix.entries == [0, 2, 3, 1]
}

test "a refusal says what's wrong" {
  expect parse("") fails :not_square(0)
  expect parse("0 1 2") fails :not_square(3)
  expect parse("1 2 3 4") fails :out_of_range(4, 3)
  expect parse("0 1 2 -1") fails :out_of_range(-1, 3)
  expect parse("0 1 2 / 3") fails :uneven_rows
  expect parse("0 / 1 / 2 / 3") fails :uneven_rows
  expect parse("0 1 2 2.5") fails :not_a_number("2.5")
  expect parse("99999999999999999999") fails :not_a_number("99999999999999999999")
}

test "the right total isn't enough" { expect parse("0 0 3 3") fails :repeated(0) }

test "a 2×2 matrix is accepted only if it sorts to 0 1 2 3" {
  entries = [each(-1..5), each(-1..5), each(-1..5), each(-1..5)]
  is_accepted = (Matrix(entries).entries == entries) catch _ { false }
  expect is_accepted == (entries.sorted() == [0, 1, 2, 3])
}

test "a matrix repeats across and down" {
  matrix = parse("0 1 2 / 3 4 5 / 6 7 8")
  expect matrix.entry_at(1, 0) == 1
  expect matrix.entry_at(0, 1) == 3
  expect matrix.entry_at(5, 7) == 5
}
