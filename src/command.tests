import random

test "spaces around the words don't matter, but those in a file's name are kept" {
  expect parse(" \tload  my art.hex ") == :load(FileName.typed("my art.hex"))
  expect parse(each("", " \t")) is none
}

test "a matrix is a name or its entries" {
  expect parse("matrix dots") == :matrix(:preset(:dots))
  expect parse("matrix 3 1 / 0 2") is some(:matrix(:custom(matrix)))
    and matrix.entries == [3, 1, 0, 2]
  expect parse("matrix bayer3") fails InvalidCommand.unknown_matrix("bayer3")
  expect parse("matrix 0 1 1 2") fails matrices.InvalidMatrix.repeated(1)
}

test "a missing or extra operand is refused" {
  expect parse("load") fails InvalidCommand.bad_operands(:load)
  expect parse("show me") fails InvalidCommand.bad_operands(:show)
  expect parse("paint") fails InvalidCommand.unknown_verb("paint")
}

test "any operands are read or refused" (verb: Verb, operands: Text) {
  _ = parse("{verb.name} {operands}") catch _ {}
}

test "a crop is a corner and a size of at least one pixel" {
  expect parse("crop 0 2 3 4") == :crop(Area { x: 0, y: 2, width: 3, height: 4 })
  expect parse("crop off") == :crop(none)
  operands = each("", "1 2 3", "1 2 3 4 5", "-1 0 1 1", "0 -1 1 1", "0 0 0 1", "0 0 1 0", "0 0 1 x")
  expect parse("crop {operands}") fails InvalidCommand.bad_operands(:crop)
}

test "a gamma is a number above 0" {
  expect parse("gamma 2.2") == :gamma(2.2)
  operands = each("", "0", "-0", "-1", "1e-999", "1e999", "nan", "inf", "2 2", "2,2")
  expect parse("gamma {operands}") fails InvalidCommand.bad_operands(:gamma)
}

test "a comparison has one matrix or two" {
  custom: MatrixChoice = :custom(matrices.parse("0 2 3 1"))
  expect parse("compare dots") == :compare(none, :preset(:dots))
  expect parse("compare 0 2 3 1") == :compare(none, custom)
  expect parse(each("compare dots  vs  0 2 3 1", "compare dots 0 2 3 1"))
    == :compare(some(:preset(:dots)), custom)
  expect parse("compare 0 2 / 3 1 vs dots") == :compare(custom, :preset(:dots))
  expect parse("compare dots lines bayer2") fails InvalidCommand.unknown_matrix("lines bayer2")
}

test "vs may follow a tab, or stand on its own line between pasted matrices" {
  expect parse("compare dots\tvs\tlines") == :compare(some(:preset(:dots)), :preset(:lines))
  expect parse("compare 0 2\n3 1\nvs\n3 1\n0 2") == parse("compare 0 2 3 1 vs 3 1 0 2")
}

test "a command means the same whatever white space is between its words" (seed: u64) {
  var rng = random.new(seed)
  for line in [
    "load art.hex",
    "matrix dots",
    "matrix 0 2 / 3 1",
    "crop 1 2 3 4",
    "crop off",
    "gamma 2.2",
    "compare 0 2 3 1",
    "compare dots 0 2 3 1",
    "compare dots vs lines",
    "compare 0 2 / 3 1 vs 3 1 0 2",
    "error red",
  ] {
    spaced = line.words().map(word => word + [" ", "  ", "\t", "\n", " \r\n"][rng.below(5)])
    expect parse(spaced.join("")) == parse(line)
  }
}

test "error maps one channel or all three" {
  expect parse("error") == :error([:red, :green, :blue])
  expect parse("error green") == :error([:green])
  expect parse("error alpha") fails InvalidCommand.bad_operands(:error)
}

expect help().lines().all(line => line.char_count() <= 80)

type Side = Int where 1 <= it <= 6
type Slip = nothing | swap_for(Int) | junk | drop | add(Int) | move_slash

// Returns a shuffled matrix as rows of words, with one slip made in it.
fn typed_rows(side: Side, slip: Slip, edit rng: random.Rng) -> List<List<Text>> {
  var words = List.filled_by(side * side, entry => "{entry}")
  rng.shuffle(edit words)
  var rows = List.filled_by(side, y => copy words[y * side..(y + 1) * side])
  (x, y) = (rng.below(side), rng.below(side))
  match slip {
    :nothing => {}
    :swap_for(entry) => rows[y][x] = "{entry}"
    :junk => rows[y][x] += [".0", "x", "e0", "-", ";", "²", "99999999999999999999"][rng.below(7)]
    :drop => _ = rows[y].remove(x)
    :add(entry) => rows[y].insert(x, "{entry}")
    :move_slash => {
      word = rows[y].remove(x)
      rows[(y + 1) % side].push(word)
    }
  }

  rows
}

// Returns the entries of the custom matrix in a command, or none if it has none or is refused.
fn custom_entries(line: Str) -> List<Int>? {
  command = parse(line) catch _ { none }
  match try command {
    :matrix(:custom(matrix)) | :compare(_, :custom(matrix)) => matrix.entries
    :compare(some(:custom(matrix)), _) => matrix.entries
    else => none
  }
}

test "wherever a matrix is typed, it's accepted only with each entry once, and read in order" (
  side: Side,
  slip: Slip,
  has_slashes: Bool,
  seed: u64,
) {
  var rng = random.new(seed)
  rows = typed_rows(side, slip, edit rng)
  comma = [" ", ",", ", ", "\t", "  "][rng.below(5)]
  slash = if has_slashes { ["/", " / ", ",/ "][rng.below(3)] } else { comma }
  text = rows.map(row => row.join(comma)).join(slash)

  words = rows.flat_map(row => row)
  is_valid = (not has_slashes or rows.all(row => row.size == side))
    and words.size > 0
    and words.size.isqrt().pow(2) == words.size
    and words.sorted() == List.filled_by(words.size, entry => "{entry}").sorted()
  for line in [
    "matrix {text}",
    "compare {text}",
    "compare {text} vs dots",
    "compare dots vs {text}",
    "compare dots {text}",
  ] {
    read_back = custom_entries(line).map(entries => entries.map(entry => "{entry}"))
    expect read_back == if is_valid { some(words) } else { none }
  }
}
