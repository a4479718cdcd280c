import ./samples { Small, at, points, tagged }

expect parse_positions("") == []
expect parse_positions("1 2\n-3\t+4\n5 , -6") == [at(1, 2), at(-3, 4), at(5, -6)]
expect parse_positions("\u{feff}# pears\r\n\r\n 7,8 # by the gate, leaning\r\n") == [at(7, 8)]

expect parse_positions("0 0\n1 0 # by the gate\r1 1\r2 1\r")
  == [at(0, 0), at(1, 0), at(1, 1), at(2, 1)]

expect parse_positions("999999999999999 -999999999999999") == [at(max_coordinate, -max_coordinate)]

test "a line that isn't a position is refused by its number" {
  line = each("1", "1 2 3", "1.5 2", "x,y", "1,", "1,,2", "1,000 2,000", "- 1", "+-1 2", "1e3 2")
  expect parse_positions("0 0\n\n{line}\n") fails BadLine { number: 3, problem: :not_a_position }
}

test "a coordinate that's too large is refused" {
  value = each("1000000000000000", "-1000000000000000", "-9223372036854775808", "9".repeat(40))
  expect parse_positions("0 {value}") fails BadLine { number: 1, problem: :too_large }
}

test "any bytes are read or refused" (input: List<u8>) {
  positions = parse_positions(input) catch bad {
    expect 1
      <= bad.number
      <= input.count(byte => byte is '\n' | '\r') - input.utf8_lossy().count("\r\n") + 1
    return
  }

  expect positions.size <= input.size
}

test "written positions are read back" (pairs: List<(Small, Small)>, separator: Bool) {
  lines = pairs.map(((x, y)) => if separator { "{x},{y}" } else { "{x} {y}" })
  expect parse_positions(lines.join("\n")) == points(pairs)
}

table Ending | text: Str {
  unix       | "\n"
  windows    | "\r\n"
  old_mac    | "\r"
}

test "every line is read and counted, however it ends" (lines: List<(Small, Small, Bool, Ending)>) {
  var input = ""
  for (x, y, has_comment, ending) in lines {
    input += "{x} {y}{if has_comment { " # 1 2" } else { "" }}{ending.text}"
  }

  expect parse_positions(input) == lines.map(line => at(line.0, line.1))
  expect parse_positions("{input}pear") fails BadLine { number, .. } and number == lines.size + 1
}

expect parse_rings("\n# nothing yet\n\n") == []
expect parse_rings("0 0\n# the gate\n1 0 # a post\n\n2 2") == [[at(0, 0), at(1, 0)], [at(2, 2)]]
expect parse_rings("0 0\n\n# the pond\n1 o") fails BadLine { number: 4, problem: :not_a_position }

table Filler | text: Str | is_blank: Bool {
  empty      | ""        | true
  spaces     | " \t"     | true
  comment    | "# 1 2"   | false
  indented   | "  #"     | false
}

test "only blank lines part rings, however lines end" (
  lines: List<(Small, Small, List<Filler>)>,
  ending: Ending,
) {
  var input = "", expected = List<List<Vector>>()
  for (x, y, fillers) in lines {
    for filler in fillers { input += "{filler.text}{ending.text}" }
    input += "{x} {y}{ending.text}"
    if expected.is_empty() or fillers.any(filler => filler.is_blank) { expected.push([]) }
    expected[expected.size - 1].push(at(x, y))
  }

  expect parse_rings(input) == expected
  expect parse_positions(input) == lines.map(line => at(line.0, line.1))
}

expect parse_tagged_trees("") == []

expect parse_tagged_trees("\u{feff}007 1 2\r\n\r\n# 8 1 2\r Cox , -3,\t+4 # leaning, old\n-\t5  6#")
  == [tagged("007", 1, 2), tagged("Cox", -3, 4), tagged("-", 5, 6)]

test "a tagged line without three parts is refused by its number" {
  line = each("A1", "0 6", "0,6", "A1 0 6 7", "old pear 0 6", "A1 0,6", "A1,0,6,", "A#1 0 6")
  expect parse_tagged_trees("A0 0 0\n\n{line}\n") fails BadLine {
    number: 3,
    problem: :not_three_parts,
  }
}

test "a bad tag is refused, even before a bad coordinate" {
  tag = each("", "old pear", "a\tb", "a".repeat(33), "é", "\"A1\"")
  expect parse_tagged_trees("A0,0,0\n{tag},{each("1", "x")},2") fails BadLine {
    number: 2,
    problem: :bad_tag,
  }
}

test "a tag of up to 32 characters is read as written" {
  tag = "0".repeat(each(1, 32))
  expect parse_tagged_trees("{tag} 1 2") == [tagged(tag, 1, 2)]
}

test "a tag has only letters, digits and four marks" {
  allowed = "ABCDEFGHIJKLMNOPQRSTUVWXYZabcdefghijklmnopqrstuvwxyz0123456789-_./"
  byte = u8(each(0..256))
  trees = parse_tagged_trees(concat(["a", [byte], "z,1,2"])) catch bad {
    expect not allowed.bytes.has(byte) and bad.problem.message.contains("tag")
    return
  }

  expect allowed.bytes.has(byte) and trees == [tagged("a{Char(byte)}z", 1, 2)]
}

test "a tagged tree's bad coordinate is refused as an untagged one's is" {
  expect parse_tagged_trees(
    each("A1 1.5 2", "A1 1 y", "A1,,2", "A1,1,2 3", "1 2 A1")
  ) fails BadLine { number: 1, problem: :not_a_position }
  expect parse_tagged_trees("A1 0 1000000000000000") fails BadLine {
    number: 1,
    problem: :too_large,
  }
}

test "each tag is read with its own position, however lines are written" (
  lines: List<(Small, Small, Bool, List<Filler>)>,
  ending: Ending,
) {
  var input = "", expected = List<TaggedTree>(), count = 0
  for n, (x, y, has_commas, fillers) in lines {
    for filler in fillers { input += "{filler.text}{ending.text}" }
    input += if has_commas { "0{n} ,{x}, {y}{ending.text}" } else { "0{n} {x} {y}{ending.text}" }
    expected.push(tagged("0{n}", x, y))
    count += fillers.size + 1
  }

  expect parse_tagged_trees(input) == expected
  expect parse_tagged_trees("{input}0 0") fails BadLine { number, .. } and number == count + 1
}

expect Plan.of([at(2, 0), at(1, 5), at(2, 0), at(1, -5)]).trees == [at(1, -5), at(1, 5), at(2, 0)]
