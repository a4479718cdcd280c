// Runs the command on its input and options. Its other tests are in command/, by topic.
import server/scenarios { CommandResult, run_command, write_file }
import ./command/expected { expect_model_output, expect_outcome, refusal }
import ./command/harness { pears, with_tool, written }
import ./grid { Grid, Steps }
import ./model { Findings }
import ./samples { Orchard, Small, at, block, box, points }
import ./survey { Spot }
import ./vector { Vector }

const pears_report = """
  origin:        (10, 20)
  position step: (5, 1)
  row step:      (-1, 6)
  boundary:      (8, 32) (10, 20) (25, 23) (23, 35)
  totals:        10 planted, 2 vacant, 1 stray, 0 outside

  status   row  position   x   y
  planted    1         1  10  20
  planted    1         2  15  21
  planted    1         3  20  22
  planted    1         4  25  23
  planted    2         1   9  26
  planted    2         3  19  28
  planted    2         4  24  29
  planted    3         1   8  32
  planted    3         2  13  33
  planted    3         4  23  35
  vacant     2         2  14  27
  vacant     3         3  18  34
  stray      -         -  17  33

  """

test "a plan is read from a file or from standard input, in any order" with scenarios {
  with_tool(() => {
    expected = CommandResult { stdout: pears_report }
    expect run_command("pears.txt") == expected
    expect run_command("-", input: pears.utf8_lossy()) == expected
    expect run_command("", input: pears.utf8_lossy().lines().reversed().join("\n")) == expected
  })
}

test "a plan with no grid exits with 1" with scenarios {
  with_tool(() => {
    expect run_command("", input: "")
      == refusal(1, "a grid needs at least three trees within the boundary")
    expect run_command("", input: "0 0\n1 1\n2 2")
      == refusal(1, "the trees are all in one line, so there's no step from row to row")
    expect run_command("", input: "0 0\n10 0\n1000 1") == refusal(1, "no grid explains these trees")
  })
}

test "input that can't be read exits with 2" with scenarios {
  with_tool(() => {
    expect run_command("plums.txt") == refusal(2, "\"plums.txt\": no such file or folder")
    expect run_command("", input: "0 0\n1.5 2")
      == refusal(2, "line 2 of the plan: expected two whole numbers, as in \"12 -5\"")
    expect run_command("--rows 3").exit_code == 2
  })
}

test "a position that's listed again is one tree" with scenarios {
  with_tool(() => {
    stderr = "orchard: warning: ignored 2 repeated positions\n"
    expect run_command("", input: "{pears.utf8_lossy()}17 33\n10,20\n")
      == CommandResult { stdout: pears_report, stderr }
  })
}

test "what's printed is the model's survey" (orchard: Orchard, corners: [(Small, Small); 6])
    with scenarios {
  with_tool(() => {
    expect_model_output(orchard.trees(), [])
    expect_model_output(orchard.trees(), points(corners))
  })
}

test "a far block is outside an orchard of three smaller pieces" with scenarios {
  with_tool(() => {
    orchard = block(at(0, 0), at(10, 0), at(0, 10), 13, 3).filter(tree => tree.y / 10 % 5 < 3)
    far = block(at(1000, 0), at(10, 0), at(0, 10), 2, 5)
    stdout = """
      origin:        (0, 0)
      position step: (10, 0)
      row step:      (0, 10)
      boundary:      (0, 0) (20, 0) (20, 120) (0, 120)
      totals:        27 planted, 12 vacant, 0 stray, 10 outside

      status   row  position     x    y
      planted    1         1     0    0
      planted    1         2    10    0
      planted    1         3    20    0
      planted    2         1     0   10
      planted    2         2    10   10
      planted    2         3    20   10
      planted    3         1     0   20
      planted    3         2    10   20
      planted    3         3    20   20
      planted    6         1     0   50
      planted    6         2    10   50
      planted    6         3    20   50
      planted    7         1     0   60
      planted    7         2    10   60
      planted    7         3    20   60
      planted    8         1     0   70
      planted    8         2    10   70
      planted    8         3    20   70
      planted   11         1     0  100
      planted   11         2    10  100
      planted   11         3    20  100
      planted   12         1     0  110
      planted   12         2    10  110
      planted   12         3    20  110
      planted   13         1     0  120
      planted   13         2    10  120
      planted   13         3    20  120
      vacant     4         1     0   30
      vacant     4         2    10   30
      vacant     4         3    20   30
      vacant     5         1     0   40
      vacant     5         2    10   40
      vacant     5         3    20   40
      vacant     9         1     0   80
      vacant     9         2    10   80
      vacant     9         3    20   80
      vacant    10         1     0   90
      vacant    10         2    10   90
      vacant    10         3    20   90
      outside    -         -  1000    0
      outside    -         -  1000   10
      outside    -         -  1010    0
      outside    -         -  1010   10
      outside    -         -  1020    0
      outside    -         -  1020   10
      outside    -         -  1030    0
      outside    -         -  1030   10
      outside    -         -  1040    0
      outside    -         -  1040   10

      """
    expect run_command("", input: written(orchard + far)) == CommandResult { stdout }
  })
}

test "a field and a boundary can't both be given" with scenarios {
  with_tool(() => {
    write_file("field.txt", written(box(0, 0, 20, 20)))
    result = run_command("pears.txt --field field.txt --boundary field.txt")
    expect result.exit_code == 2 and result.stdout == "" and result.stderr.contains("not both")
  })
}

// Checks all that a run prints, where the orchard should be this full block of the trees.
fn expect_block(
  result: CommandResult,
  trees: [Vector],
  grid: Grid,
  rows: Int,
  positions: Int,
  boundary: List<Vector>? = none,
) {
  Steps { along, across } = grid.steps
  orchard = block(grid.origin, along, across, rows, positions)
  corners = [0, positions - 1, orchard.size - positions, orchard.size - 1].map(n => orchard[n])
  var found = Findings {
    grid,
    parcels: [boundary else model.corners_of(model.fences(corners))],
    holes: [],
  }

  for n, point in orchard {
    found.planted.push(Spot { row: n / positions + 1, position: n % positions + 1, point })
  }

  for tree in trees.filter(tree => not orchard.has(tree)).sorted() {
    is_stray = model.count_steps(grid.origin, along, across, tree) is none
    if is_stray { found.strays.push(tree) } else { found.outside.push(tree) }
  }

  found.is_doubtful = 3 * (trees.size - orchard.size) > trees.size
  expect_outcome(result, "", :found(found))
}

fn grid_at(origin: Vector, along: Vector, across: Vector) -> Grid {
  Grid { origin, steps: Steps { along, across } }
}

test "one row of each twin-row bed is planted, with or without a boundary" with scenarios {
  with_tool(() => {
    (beds, positions, apart) = each((8, 30, 450), (8, 30, 500), (4, 6, 450), (8, 6, 450))
    trees =
      [at(0, 0), at(0, 100)].flat_map(row => block(row, at(100, 0), at(0, apart), beds, positions))
    grid = grid_at(at(0, 0), at(100, 0), at(0, apart))
    expect_block(run_command("", input: written(trees)), trees, grid, beds, positions)

    fence = box(0, 0, 100 * (positions - 1), apart * (beds - 1) + 100)
    write_file("fence.txt", written(fence))
    fenced = run_command("--boundary fence.txt", input: written(trees))
    expect_block(fenced, trees, grid, beds, positions, fence)
  })
}

test "the alleys between slanted twin rows aren't vacant" with scenarios {
  with_tool(() => {
    (along, across) = (at(80, 60), at(-300, 400))
    trees = [at(0, 0), at(-60, 80)].flat_map(row => block(row, along, across, 6, 6))
    result = run_command("", input: written(trees))
    expect_block(result, trees, grid_at(at(-60, 80), along, across), 6, 6)
  })
}

test "the largest of three blocks is the orchard, though the others share their steps"
    with scenarios {
  set_time_limit(120s)
  with_tool(() => {
    (rows, positions, other_rows, other_positions) = each((10, 50, 20, 15), (3, 16, 6, 6))
    (along, across) = (at(50, 0), at(0, 350))
    others = [at(100_001, 1), at(200_002, 2)].flat_map(
      origin => block(origin, at(600, 0), at(0, 400), other_rows, other_positions)
    )
    trees = block(at(0, 0), along, across, rows, positions) + others
    result = run_command("", input: written(trees))
    expect_block(result, trees, grid_at(at(0, 0), along, across), rows, positions)
  })
}

test "a hedge round an orchard is outside, though it has more trees" with scenarios {
  with_tool(() => {
    (along, across) = (at(400, 0), at(0, 600))
    hedge = block(at(-4000, -6000), along, across, 30, 30)
      .filter(tree => tree.x is -4000 | 7600 or tree.y is -6000 | 11_400)
    trees = block(at(0, 0), along, across, 10, 10) + hedge
    result = run_command("", input: written(trees))
    expect result.stdout.contains("100 planted, 0 vacant, 0 stray, 116 outside")
    expect_block(result, trees, grid_at(at(0, 0), along, across), 10, 10)
  })
}

fn run_with_parcels(options: Str) -> CommandResult {
  write_file("west.txt", written(box(-2, -2, 7, 14)))
  write_file("east.txt", written(box(8, -2, 22, 14)))
  run_command(options, input: written(block(at(0, 0), at(5, 0), at(0, 6), 3, 5)))
}

test "a second field or boundary is refused, in either spelling, even if it's the same"
    with scenarios {
  with_tool(() => {
    (short, long) = each(("-f", "--field"), ("-b", "--boundary"))
    first = "{each(short, long)} {each("west.txt", "east.txt")}"
    expect run_with_parcels("{first} {each(short, long)} east.txt")
      == refusal(2, "{long} was given twice (see --help)")
  })
}
