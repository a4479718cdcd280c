// Runs the command on plans whose grid comes with a warning.
import random
import server/scenarios { CommandResult, run_command }
import /src/samples { Small, Tiny, at, block, points }
import /src/vector { Vector }
import ./expected { expect_model_output, one_tree_warning, unexplained_warning }
import ./harness { with_tool, written }

test "a grid that leaves over a third of the trees unexplained comes with a warning"
    with scenarios {
  with_tool(() => {
    two_strays = "0 0\n100 0\n0 100\n100 100\n13 41\n71 29\n"
    expect run_command("", input: two_strays).stderr == ""

    result = run_command("", input: "{two_strays}37 83\n")
    expect result.exit_code == 0 and result.stdout.contains("4 planted, 0 vacant, 3 stray")
    expect result.stderr == unexplained_warning
  })
}

test "a grid that rests on one tree beside a row comes with a warning" with scenarios {
  with_tool(() => {
    trees = block(at(0, 0), at(400, 0), at(0, 0), 1, 30)
      .map(tree => if tree.x == 4400 { at(4400, 3) } else { tree })
    result = run_command("", input: written(trees))
    expect result.exit_code == 0 and result.stdout.contains("30 planted, 1 vacant, 0 stray")
    expect result.stderr == one_tree_warning("(4400, 3)")
  })
}

test "the tree that a grid rests on is still reported as planted" with scenarios {
  with_tool(() => {
    stdout = """
      origin:        (0, 0)
      position step: (0, 3)
      row step:      (10, 0)
      boundary:      (0, 0) (50, 0) (20, 3)
      totals:        6 planted, 1 vacant, 0 stray, 0 outside

      status   row  position   x  y
      planted    1         1   0  0
      planted    2         1  10  0
      planted    3         2  20  3
      planted    4         1  30  0
      planted    5         1  40  0
      planted    6         1  50  0
      vacant     3         1  20  0

      """
    expect run_command("", input: "0 0\n10 0\n20 3\n30 0\n40 0\n50 0\n")
      == CommandResult { stdout, stderr: one_tree_warning("(20, 3)") }
  })
}

test "a stray is no second tree for a grid to rest on" with scenarios {
  with_tool(() => {
    stdout = """
      origin:        (0, 0)
      position step: (3, 4)
      row step:      (7, -4)
      boundary:      (0, 0) (37, -4) (50, 0)
      totals:        7 planted, 0 vacant, 1 stray, 0 outside

      status   row  position   x   y
      planted    1         1   0   0
      planted    2         2  10   0
      planted    3         3  20   0
      planted    4         4  30   0
      planted    5         4  37  -4
      planted    5         5  40   0
      planted    6         6  50   0
      stray      -         -  20  15

      """
    expect run_command("", input: "0 0\n10 0\n20 0\n30 0\n40 0\n50 0\n20 15\n37 -4\n")
      == CommandResult { stdout, stderr: one_tree_warning("(37, -4)") }
  })
}

test "a grid of three trees rests on the first by x and then y" with scenarios {
  with_tool(() => {
    stdout = """
      origin:        (0, 0)
      position step: (10, 0)
      row step:      (0, 15)
      boundary:      (0, 0) (10, 0) (0, 15)
      totals:        3 planted, 0 vacant, 0 stray, 0 outside

      status   row  position   x   y
      planted    1         1   0   0
      planted    1         2  10   0
      planted    2         1   0  15

      """
    expect run_command("", input: "10 0\n0 15\n0 0\n")
      == CommandResult { stdout, stderr: one_tree_warning("(0, 0)") }
  })
}

test "a grid may both rest on one tree and leave over a third unexplained" with scenarios {
  with_tool(() => {
    result = run_command(
      "",
      input: "0 0\n100 0\n200 0\n300 0\n100 100\n1013 4100\n-7100 2903\n3707 -8309\n",
    )
    expect result.exit_code == 0 and result.stdout.contains("5 planted, 0 vacant, 3 stray")
    expect result.stderr == unexplained_warning + one_tree_warning("(100, 100)")
  })
}

test "a row with a few trees beside it gets the model's warnings, in any order" (
  step: (Tiny, Tiny),
  places: List<Tiny>,
  beside: List<(Small, Small)>,
  drawn: [(Small, Small); 6]?,
  seed: u32,
) with scenarios {
  with_tool(() => {
    row = places.map(place => at(place * step.0, place * step.1))
    var trees = row + points(beside.first_items(3)), rng = random.new(seed)
    corners = if drawn is some(pairs) { points(pairs) } else { List<Vector>() }
    expect_model_output(trees, corners)
    rng.shuffle(edit trees)
    expect_model_output(trees, corners)
  })
}
