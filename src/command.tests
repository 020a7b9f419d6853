test "spaces around the words don't matter, but those in a file's name are kept" {
  expect parse(" \tload  my art.hex ") == :load("my art.hex")
  expect parse(each("", " \t")) is none
}

test "a matrix is a name or its entries" {
  expect parse("matrix dots") == :matrix(:preset(:dots))
  expect parse("matrix 3 1 / 0 2") is some(:matrix(:custom(matrix)))
    and matrix.entries == [3, 1, 0, 2]
  expect parse("matrix bayer3") fails InvalidCommand.unknown_matrix("bayer3")
  expect parse("matrix 0 1 1 2") fails matrices.InvalidMatrix.repeated(1)
}

test "a missing or extra operand is refused" {
  expect parse("load") fails InvalidCommand.bad_operands(:load)
  expect parse("show me") fails InvalidCommand.bad_operands(:show)
  expect parse("paint") fails InvalidCommand.unknown_verb("paint")
}

test "any operands are read or refused" (verb: Verb, operands: Text) {
  _ = parse("{verb.name} {operands}") catch _ {}
}

test "a crop is a corner and a size of at least one pixel" {
  expect parse("crop 0 2 3 4") == :crop(Area { x: 0, y: 2, width: 3, height: 4 })
  expect parse("crop off") == :crop(none)
  operands = each("", "1 2 3", "1 2 3 4 5", "-1 0 1 1", "0 -1 1 1", "0 0 0 1", "0 0 1 0", "0 0 1 x")
  expect parse("crop {operands}") fails InvalidCommand.bad_operands(:crop)
}

test "a gamma is a number above 0" {
  expect parse("gamma 2.2") == :gamma(2.2)
  operands = each("", "0", "-0", "-1", "1e-999", "1e999", "nan", "inf", "2 2", "2,2")
  expect parse("gamma {operands}") fails InvalidCommand.bad_operands(:gamma)
}

test "a comparison has one matrix or two" {
  custom: MatrixChoice = :custom(matrices.parse("0 2 3 1"))
  expect parse("compare dots") == :compare(none, :preset(:dots))
  expect parse("compare 0 2 3 1") == :compare(none, custom)
  expect parse(each("compare dots  vs  0 2 3 1", "compare dots 0 2 3 1"))
    == :compare(some(:preset(:dots)), custom)
  expect parse("compare 0 2 / 3 1 vs dots") == :compare(custom, :preset(:dots))
  expect parse("compare dots lines bayer2") fails InvalidCommand.unknown_matrix("lines bayer2")
}

test "error maps one channel or all three" {
  expect parse("error") == :error([:red, :green, :blue])
  expect parse("error green") == :error([:green])
  expect parse("error alpha") fails InvalidCommand.bad_operands(:error)
}

expect help().lines().all(line => line.char_count() <= 80)
