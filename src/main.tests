// Runs the command on its input and options. Its other tests are in command/, by topic.
import server/scenarios { CommandResult, run_command, write_file }
import ./command/expected { expect_model_output, refusal }
import ./command/harness { pears, with_tool, written }
import ./samples { Orchard, Small, at, block, box, farthest, points }

const pears_report = """
  origin:        (10, 20)
  position step: (5, 1)
  row step:      (-1, 6)
  boundary:      (8, 32) (10, 20) (25, 23) (23, 35)
  totals:        10 planted, 2 vacant, 1 stray, 0 outside

  status   row  position   x   y
  planted    1         1  10  20
  planted    1         2  15  21
  planted    1         3  20  22
  planted    1         4  25  23
  planted    2         1   9  26
  planted    2         3  19  28
  planted    2         4  24  29
  planted    3         1   8  32
  planted    3         2  13  33
  planted    3         4  23  35
  vacant     2         2  14  27
  vacant     3         3  18  34
  stray      -         -  17  33

  """

test "a plan is read from a file or from standard input, in any order" with scenarios {
  with_tool(() => {
    expected = CommandResult { stdout: pears_report }
    expect run_command("pears.txt") == expected
    expect run_command("-", input: pears.utf8_lossy()) == expected
    expect run_command("", input: pears.utf8_lossy().lines().reversed().join("\n")) == expected
  })
}

test "the first plan in README.md gets the report that's shown there" with scenarios {
  with_tool(() => {
    trees = """
      # Three rows of three. One tree is gone, and another was planted by eye.
      13 33
      10 20
      17 30
      19 28
      20 22
      8 32
      15 21
      9 26
      18 34

      """
    stdout = """
      origin:        (10, 20)
      position step: (5, 1)
      row step:      (-1, 6)
      boundary:      (8, 32) (10, 20) (20, 22) (18, 34)
      totals:        8 planted, 1 vacant, 1 stray, 0 outside

      status   row  position   x   y
      planted    1         1  10  20
      planted    1         2  15  21
      planted    1         3  20  22
      planted    2         1   9  26
      planted    2         3  19  28
      planted    3         1   8  32
      planted    3         2  13  33
      planted    3         3  18  34
      vacant     2         2  14  27
      stray      -         -  17  30

      """
    expect run_command("", input: trees) == CommandResult { stdout }
  })
}

test "a plan may span the whole range, with commas and lines that end in CR" with scenarios {
  with_tool(() => {
    spots = block(at(-farthest, -farthest), at(farthest, 0), at(0, farthest), 3, 3)
    trees = spots.filter(spot => spot != at(0, 0)).map(tree => "{tree.x},{tree.y}\r").join("")
    stdout = """
      origin:        (-999999999999999, -999999999999999)
      position step: (999999999999999, 0)
      row step:      (0, 999999999999999)
      boundary:      (-999999999999999, -999999999999999) (999999999999999, -999999999999999) (999999999999999, 999999999999999) (-999999999999999, 999999999999999)
      totals:        8 planted, 1 vacant, 0 stray, 0 outside

      status   row  position                 x                 y
      planted    1         1  -999999999999999  -999999999999999
      planted    1         2                 0  -999999999999999
      planted    1         3   999999999999999  -999999999999999
      planted    2         1  -999999999999999                 0
      planted    2         3   999999999999999                 0
      planted    3         1  -999999999999999   999999999999999
      planted    3         2                 0   999999999999999
      planted    3         3   999999999999999   999999999999999
      vacant     2         2                 0                 0

      """
    expect run_command("-", input: trees) == CommandResult { stdout }
  })
}

test "a position that's listed again is one tree" with scenarios {
  with_tool(() => {
    stderr = "orchard: warning: ignored 2 repeated positions\n"
    expect run_command("", input: "{pears.utf8_lossy()}17 33\n10,20\n")
      == CommandResult { stdout: pears_report, stderr }
  })
}

test "what's printed is the model's survey" (orchard: Orchard, corners: [(Small, Small); 6])
    with scenarios {
  with_tool(() => {
    expect_model_output(orchard.trees(), [])
    expect_model_output(orchard.trees(), points(corners))
  })
}

test "a plan with no grid exits with 1" with scenarios {
  with_tool(() => {
    expect run_command("", input: "")
      == refusal(1, "a grid needs at least three trees within the boundary")
    expect run_command("", input: "0 0\n1 1\n2 2")
      == refusal(1, "the trees are all in one line, so there's no step from row to row")
    expect run_command("", input: "0 0\n10 0\n1000 1") == refusal(1, "no grid explains these trees")
  })
}

test "input that can't be read exits with 2" with scenarios {
  with_tool(() => {
    expect run_command("plums.txt") == refusal(2, "\"plums.txt\": no such file or folder")
    expect run_command("", input: "0 0\n1.5 2")
      == refusal(2, "line 2 of the plan: expected two whole numbers, as in \"12 -5\"")
    expect run_command("", input: "0 0\n5 0\n0 1000000000000000\n")
      == refusal(2, "line 3 of the plan: a coordinate can have at most 15 digits")
    expect run_command("--rows 3").exit_code == 2
  })
}

test "a field and a boundary can't both be given" with scenarios {
  with_tool(() => {
    write_file("field.txt", written(box(0, 0, 20, 20)))
    result = run_command("pears.txt --field field.txt --boundary field.txt")
    expect result.exit_code == 2 and result.stdout == "" and result.stderr.contains("not both")
  })
}

fn run_with_parcels(options: Str) -> CommandResult {
  write_file("west.txt", written(box(-2, -2, 7, 14)))
  write_file("east.txt", written(box(8, -2, 22, 14)))
  run_command(options, input: written(block(at(0, 0), at(5, 0), at(0, 6), 3, 5)))
}

test "a second field or boundary is refused, in either spelling, even if it's the same"
    with scenarios {
  with_tool(() => {
    (short, long) = each(("-f", "--field"), ("-b", "--boundary"))
    first = "{each(short, long)} {each("west.txt", "east.txt")}"
    expect run_with_parcels("{first} {each(short, long)} east.txt")
      == refusal(2, "{long} was given twice (see --help)")
  })
}

test "a repeated --tags is accepted" with scenarios {
  with_tool(() => {
    trees = "A1 0 0\nA2 5 0\nB1 0 6\nB2 5 6\n"
    stdout = """
      origin:        (0, 0)
      position step: (5, 0)
      row step:      (0, 6)
      boundary:      (0, 0) (5, 0) (5, 6) (0, 6)
      totals:        4 planted, 0 vacant, 0 stray, 0 outside

      status   row  position  x  y  tag
      planted    1         1  0  0  A1
      planted    1         2  5  0  A2
      planted    2         1  0  6  B1
      planted    2         2  5  6  B2

      """
    expect run_command("-t --tags", input: trees) == CommandResult { stdout }
  })
}
