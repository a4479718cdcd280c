// Runs the command with --boundary.
import random
import server/scenarios { CommandResult, run_command, write_file }
import /src/samples { Small, Tiny, at, block, points }
import ./expected { boundary_refusal, expect_model_output, inner_corner_warning, refusal }
import ./harness { with_tool, written }

test "a given boundary shows vacancies at the edge, and shuts other trees out" with scenarios {
  with_tool(() => {
    write_file("boundary.txt", "-1 -1\n9 6\n9 -1\n-1 6\n")
    expected = """
      origin:        (0, 0)
      position step: (4, 0)
      row step:      (0, 5)
      boundary:      (-1, -1) (9, -1) (9, 6) (-1, 6)
      totals:        4 planted, 2 vacant, 0 stray, 2 outside

      status   row  position   x  y
      planted    1         2   4  0
      planted    1         3   8  0
      planted    2         2   4  5
      planted    2         3   8  5
      vacant     1         1   0  0
      vacant     2         1   0  5
      outside    -         -  12  0
      outside    -         -  13  3

      """
    expect run_command("--boundary boundary.txt", input: "4 0\n8 0\n4 5\n8 5\n12 0\n13 3")
      == CommandResult { stdout: expected }
  })
}

test "an L-shaped boundary's inner corner is ignored with a warning" with scenarios {
  with_tool(() => {
    write_file("boundary.txt", "0 0\n30 0\n30 10\n10 10\n10 30\n0 30\n")
    trees = "0 0\n10 0\n20 0\n30 0\n0 10\n10 10\n20 10\n30 10\n0 20\n10 20\n0 30\n10 30\n"
    stdout = """
      origin:        (0, 0)
      position step: (10, 0)
      row step:      (0, 10)
      boundary:      (0, 0) (30, 0) (30, 10) (10, 30) (0, 30)
      totals:        12 planted, 1 vacant, 0 stray, 0 outside

      status   row  position   x   y
      planted    1         1   0   0
      planted    1         2  10   0
      planted    1         3  20   0
      planted    1         4  30   0
      planted    2         1   0  10
      planted    2         2  10  10
      planted    2         3  20  10
      planted    2         4  30  10
      planted    3         1   0  20
      planted    3         2  10  20
      planted    4         1   0  30
      planted    4         2  10  30
      vacant     3         3  20  20

      """
    stderr = inner_corner_warning("1 inner corner; the first is (10, 10)")
    expect run_command("--boundary boundary.txt", input: trees) == CommandResult { stdout, stderr }
  })
}

test "each inner corner counts once, those on an edge don't, and no grid is needed" with scenarios {
  with_tool(() => {
    write_file("boundary.txt", "0 0\n15 0\n30 0\n30 30\n20 30\n20 10\n10 10\n10 30\n0 30\n20 10\n")
    stderr = inner_corner_warning("2 inner corners; the first is (10, 10)")
      + "orchard: the trees are all in one line, so there's no step from row to row\n"
    expect run_command("--boundary boundary.txt", input: "0 0\n10 0\n20 0\n")
      == CommandResult { exit_code: 1, stderr }
  })
}

test "the corners that are ignored are the model's, in any order" (
  pairs: List<(Tiny, Tiny)>,
  seed: u32,
) with scenarios {
  with_tool(() => {
    trees = [at(0, 0), at(1, 0), at(0, 1), at(1, 1)]
    var corners = pairs.map(((x, y)) => at(x, y)), rng = random.new(seed)
    expect_model_output(trees, corners)
    rng.shuffle(edit corners)
    expect_model_output(trees, corners)
  })
}

test "a bad boundary exits with 2" with scenarios {
  with_tool(() => {
    write_file("line.txt", "0 0\n5 5\n9 9\n")
    expect run_command("pears.txt -b line.txt")
      == refusal(2, "the boundary needs three corners that aren't in one line")
    write_file("typo.txt", "0 0\n5 o\n")
    expect run_command("pears.txt -b typo.txt")
      == refusal(2, "line 2 of the boundary: expected two whole numbers, as in \"12 -5\"")
  })
}

test "a perfect block in too large a boundary is refused for that" with scenarios {
  with_tool(() => {
    trees = written(block(at(0, 0), at(10, 0), at(0, 10), 3, 3))
    write_file("boundary.txt", "-100 -100\n100 -100\n100 100\n-100 100\n")
    expect run_command("--boundary boundary.txt", input: trees) == refusal(1, boundary_refusal)
    expect run_command("", input: trees).exit_code == 0
  })
}

test "a few trees in a wide boundary get the model's survey, or the right words of refusal" (
  pairs: List<(Small, Small)>,
) with scenarios {
  with_tool(() => {
    trees = points(pairs.first_items(6))
    expect_model_output(trees, [])
    expect_model_output(trees, [at(-9, -9), at(9, -9), at(9, 9), at(-9, 9)])
  })
}
