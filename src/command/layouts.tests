// Runs the command on layouts that could mislead the search, such as beds and hedges.
import server/scenarios { CommandResult, run_command, write_file }
import /src/grid { Grid, Steps }
import /src/model { Findings }
import /src/samples { at, block, box }
import /src/survey { Spot }
import /src/vector { Vector }
import ./expected { expect_outcome }
import ./harness { with_tool, written }

fn grid_at(origin: Vector, along: Vector, across: Vector) -> Grid {
  Grid { origin, steps: Steps { along, across } }
}

// Checks all that a run prints, where the orchard should be this full block of the trees.
fn expect_block(
  result: CommandResult,
  trees: [Vector],
  grid: Grid,
  rows: Int,
  positions: Int,
  boundary: List<Vector>? = none,
) {
  Steps { along, across } = grid.steps
  orchard = block(grid.origin, along, across, rows, positions)
  corners = [0, positions - 1, orchard.size - positions, orchard.size - 1].map(n => orchard[n])
  var found = Findings {
    grid,
    parcels: [boundary else model.corners_of(model.fences(corners))],
    holes: [],
  }

  for n, point in orchard {
    found.planted.push(Spot { row: n / positions + 1, position: n % positions + 1, point })
  }

  for tree in trees.filter(tree => not orchard.has(tree)).sorted() {
    is_stray = model.count_steps(grid.origin, along, across, tree) is none
    if is_stray { found.strays.push(tree) } else { found.outside.push(tree) }
  }

  found.is_doubtful = 3 * (trees.size - orchard.size) > trees.size
  expect_outcome(result, "", :found(found))
}

test "one row of each twin-row bed is planted, with or without a boundary" with scenarios {
  with_tool(() => {
    (beds, positions, apart) = each((8, 30, 450), (8, 30, 500), (4, 6, 450), (8, 6, 450))
    trees =
      [at(0, 0), at(0, 100)].flat_map(row => block(row, at(100, 0), at(0, apart), beds, positions))
    grid = grid_at(at(0, 0), at(100, 0), at(0, apart))
    expect_block(run_command("", input: written(trees)), trees, grid, beds, positions)

    fence = box(0, 0, 100 * (positions - 1), apart * (beds - 1) + 100)
    write_file("fence.txt", written(fence))
    fenced = run_command("--boundary fence.txt", input: written(trees))
    expect_block(fenced, trees, grid, beds, positions, fence)
  })
}

test "the alleys between slanted twin rows aren't vacant" with scenarios {
  with_tool(() => {
    (along, across) = (at(80, 60), at(-300, 400))
    trees = [at(0, 0), at(-60, 80)].flat_map(row => block(row, along, across, 6, 6))
    result = run_command("", input: written(trees))
    expect_block(result, trees, grid_at(at(-60, 80), along, across), 6, 6)
  })
}

test "one row of each bed of three uneven rows is planted" with scenarios {
  with_tool(() => {
    (along, across) = (at(100, 0), at(0, 730))
    trees = [0, 110, 230].flat_map(y => block(at(0, y), along, across, 4, 3))
    result = run_command("", input: written(trees))
    expect_block(result, trees, grid_at(at(0, 0), along, across), 4, 3)
  })
}

test "a row that has one tree left is still a row" with scenarios {
  with_tool(() => {
    trees = "0 0\n10 0\n20 0\n10 10\n0 20\n10 20\n20 20\n"
    stdout = """
      origin:        (0, 0)
      position step: (10, 0)
      row step:      (0, 10)
      boundary:      (0, 0) (20, 0) (20, 20) (0, 20)
      totals:        7 planted, 2 vacant, 0 stray, 0 outside

      status   row  position   x   y
      planted    1         1   0   0
      planted    1         2  10   0
      planted    1         3  20   0
      planted    2         2  10  10
      planted    3         1   0  20
      planted    3         2  10  20
      planted    3         3  20  20
      vacant     2         1   0  10
      vacant     2         3  20  10

      """
    expect run_command("", input: trees) == CommandResult { stdout }
  })
}

test "fillers in most of a block's cells make its diagonals the rows" with scenarios {
  with_tool(() => {
    trees = "0 0\n0 6\n0 12\n6 0\n6 6\n6 12\n12 0\n12 6\n12 12\n3 3\n9 3\n3 9\n"
    stdout = """
      origin:        (-6, 6)
      position step: (3, 3)
      row step:      (3, -3)
      boundary:      (0, 0) (12, 0) (12, 12) (0, 12)
      totals:        12 planted, 1 vacant, 0 stray, 0 outside

      status   row  position   x   y
      planted    1         3   0  12
      planted    2         2   0   6
      planted    2         3   3   9
      planted    2         4   6  12
      planted    3         1   0   0
      planted    3         2   3   3
      planted    3         3   6   6
      planted    3         5  12  12
      planted    4         2   6   0
      planted    4         3   9   3
      planted    4         4  12   6
      planted    5         3  12   0
      vacant     3         4   9   9

      """
    expect run_command("", input: trees) == CommandResult { stdout }
  })
}

test "a last row beyond three empty ones is outside" with scenarios {
  with_tool(() => {
    (along, across) = (at(4, 0), at(0, 6))
    trees = block(at(0, 0), along, across, 3, 4) + block(at(0, 36), along, across, 1, 4)
    result = run_command("", input: written(trees))
    expect_block(result, trees, grid_at(at(0, 0), along, across), 3, 4)
  })
}

test "the largest of three blocks is the orchard, though the others share their steps"
    with scenarios {
  set_time_limit(120s)
  with_tool(() => {
    (rows, positions, other_rows, other_positions) = each((10, 50, 20, 15), (3, 16, 6, 6))
    (along, across) = (at(50, 0), at(0, 350))
    others = [at(100_001, 1), at(200_002, 2)].flat_map(
      origin => block(origin, at(600, 0), at(0, 400), other_rows, other_positions)
    )
    trees = block(at(0, 0), along, across, rows, positions) + others
    result = run_command("", input: written(trees))
    expect_block(result, trees, grid_at(at(0, 0), along, across), rows, positions)
  })
}

test "a far block is outside an orchard of three smaller pieces" with scenarios {
  with_tool(() => {
    orchard = block(at(0, 0), at(10, 0), at(0, 10), 13, 3).filter(tree => tree.y / 10 % 5 < 3)
    far = block(at(1000, 0), at(10, 0), at(0, 10), 2, 5)
    stdout = """
      origin:        (0, 0)
      position step: (10, 0)
      row step:      (0, 10)
      boundary:      (0, 0) (20, 0) (20, 120) (0, 120)
      totals:        27 planted, 12 vacant, 0 stray, 10 outside

      status   row  position     x    y
      planted    1         1     0    0
      planted    1         2    10    0
      planted    1         3    20    0
      planted    2         1     0   10
      planted    2         2    10   10
      planted    2         3    20   10
      planted    3         1     0   20
      planted    3         2    10   20
      planted    3         3    20   20
      planted    6         1     0   50
      planted    6         2    10   50
      planted    6         3    20   50
      planted    7         1     0   60
      planted    7         2    10   60
      planted    7         3    20   60
      planted    8         1     0   70
      planted    8         2    10   70
      planted    8         3    20   70
      planted   11         1     0  100
      planted   11         2    10  100
      planted   11         3    20  100
      planted   12         1     0  110
      planted   12         2    10  110
      planted   12         3    20  110
      planted   13         1     0  120
      planted   13         2    10  120
      planted   13         3    20  120
      vacant     4         1     0   30
      vacant     4         2    10   30
      vacant     4         3    20   30
      vacant     5         1     0   40
      vacant     5         2    10   40
      vacant     5         3    20   40
      vacant     9         1     0   80
      vacant     9         2    10   80
      vacant     9         3    20   80
      vacant    10         1     0   90
      vacant    10         2    10   90
      vacant    10         3    20   90
      outside    -         -  1000    0
      outside    -         -  1000   10
      outside    -         -  1010    0
      outside    -         -  1010   10
      outside    -         -  1020    0
      outside    -         -  1020   10
      outside    -         -  1030    0
      outside    -         -  1030   10
      outside    -         -  1040    0
      outside    -         -  1040   10

      """
    expect run_command("", input: written(orchard + far)) == CommandResult { stdout }
  })
}

test "a hedge round an orchard is outside, though it has more trees" with scenarios {
  with_tool(() => {
    (along, across) = (at(400, 0), at(0, 600))
    hedge = block(at(-4000, -6000), along, across, 30, 30)
      .filter(tree => tree.x is -4000 | 7600 or tree.y is -6000 | 11_400)
    trees = block(at(0, 0), along, across, 10, 10) + hedge
    result = run_command("", input: written(trees))
    expect result.stdout.contains("100 planted, 0 vacant, 0 stray, 116 outside")
    expect_block(result, trees, grid_at(at(0, 0), along, across), 10, 10)
  })
}
