// Runs the command with --field.
import random
import server/scenarios { CommandResult, run_command, write_file }
import /src/model
import /src/samples { Orchard, at, block, farthest, relisted, rings_from }
import ./expected { boundary_refusal, expect_outcome, input_warnings, refusal }
import ./harness { with_tool, written, written_rings }

const square = "0 0\n20 0\n20 20\n0 20\n"

fn run_in_field(field: Str) -> CommandResult {
  write_file("field.txt", field)
  run_command("--field field.txt", input: written(block(at(0, 0), at(10, 0), at(0, 10), 3, 3)))
}

test "an L-shaped field has no vacancies in its notch, and no warning" with scenarios {
  with_tool(() => {
    field = "0 0\n30 0\n30 10\n10 10\n10 30\n0 30\n"
    trees = "0 0\n10 0\n20 0\n30 0\n0 10\n10 10\n20 10\n30 10\n0 20\n0 30\n10 30\n"
    stdout = """
      origin:        (0, 0)
      position step: (10, 0)
      row step:      (0, 10)
      boundary:      (0, 0) (30, 0) (30, 10) (10, 10) (10, 30) (0, 30)
      totals:        11 planted, 1 vacant, 0 stray, 0 outside

      status   row  position   x   y
      planted    1         1   0   0
      planted    1         2  10   0
      planted    1         3  20   0
      planted    1         4  30   0
      planted    2         1   0  10
      planted    2         2  10  10
      planted    2         3  20  10
      planted    2         4  30  10
      planted    3         1   0  20
      planted    4         1   0  30
      planted    4         2  10  30
      vacant     3         2  10  20

      """
    write_file("field.txt", field)
    expect run_command("--field field.txt", input: trees) == CommandResult { stdout }
  })
}

test "a tree in a pond is outside, even on the grid, and numbers run on across it" with scenarios {
  with_tool(() => {
    field = "# the pond\n108,214\n135,222\n# the reeds begin here\n128,236\n118,232\n108,234\n"
      + "108,214\n\n\n97 196\n86 252\n136 262\n146 205\n\n"
    trees = "110 202\n120 204\n130 206\n140 208\n98 212\n108 214\n118 216\n128 218\n138 220\n"
      + "96 224\n106 226\n136 232\n94 236\n104 238\n114 240\n124 242\n134 244\n92 248\n"
      + "102 250\n122 254\n132 256\n116 228\n103 240\n160 200\n"
    stdout = """
      origin:        (100, 200)
      position step: (10, 2)
      row step:      (-2, 12)
      boundary:      (86, 252) (97, 196) (146, 205) (136, 262)
      hole:          (108, 214) (135, 222) (128, 236) (118, 232) (108, 234)
      totals:        21 planted, 2 vacant, 1 stray, 2 outside

      status   row  position    x    y
      planted    1         2  110  202
      planted    1         3  120  204
      planted    1         4  130  206
      planted    1         5  140  208
      planted    2         1   98  212
      planted    2         2  108  214
      planted    2         3  118  216
      planted    2         4  128  218
      planted    2         5  138  220
      planted    3         1   96  224
      planted    3         2  106  226
      planted    3         5  136  232
      planted    4         1   94  236
      planted    4         2  104  238
      planted    4         3  114  240
      planted    4         4  124  242
      planted    4         5  134  244
      planted    5         1   92  248
      planted    5         2  102  250
      planted    5         4  122  254
      planted    5         5  132  256
      vacant     1         1  100  200
      vacant     5         3  112  252
      stray      -         -  103  240
      outside    -         -  116  228
      outside    -         -  160  200

      """
    write_file("field.txt", field)
    expect run_command("-f field.txt", input: trees) == CommandResult { stdout }
  })
}

const apples: [u8] = embed "../../examples/apples.txt"
const apples_field: [u8] = embed "../../examples/apples-field.txt"

test "the L with a pond in README.md has one vacancy, and one tree outside" with scenarios {
  with_tool(() => {
    write_file("field.txt", apples_field)
    lines = run_command("-f field.txt", input: apples.utf8_lossy()).stdout.lines()
    expect lines[4] == "hole:          (3, 4) (12, 4) (12, 8) (3, 8)"
    expect lines[5] == "totals:        21 planted, 1 vacant, 0 stray, 1 outside"
    expect lines.last_items(2)
      == ["vacant     2         5  20   6", "outside    -         -  10   6"]
  })
}

test "an L with thin arms gets its own grid" with scenarios {
  with_tool(() => {
    field = "-100 -100\n2000 -100\n5300 -100\n5300 100\n100 100\n100 7900\n-100 7900\n"
    trees = "0 0\n400 0\n800 0\n1200 0\n1600 0\n2400 0\n2800 0\n3200 0\n3600 0\n4000 0\n"
      + "4400 0\n4800 0\n5200 0\n0 600\n0 1200\n0 1800\n0 2400\n0 3000\n0 3600\n0 4200\n"
      + "0 4800\n0 5400\n0 6000\n0 6600\n0 7200\n0 7800\n"
    stdout = """
      origin:        (0, 0)
      position step: (400, 0)
      row step:      (0, 600)
      boundary:      (-100, -100) (5300, -100) (5300, 100) (100, 100) (100, 7900) (-100, 7900)
      totals:        26 planted, 1 vacant, 0 stray, 0 outside

      status   row  position     x     y
      planted    1         1     0     0
      planted    1         2   400     0
      planted    1         3   800     0
      planted    1         4  1200     0
      planted    1         5  1600     0
      planted    1         7  2400     0
      planted    1         8  2800     0
      planted    1         9  3200     0
      planted    1        10  3600     0
      planted    1        11  4000     0
      planted    1        12  4400     0
      planted    1        13  4800     0
      planted    1        14  5200     0
      planted    2         1     0   600
      planted    3         1     0  1200
      planted    4         1     0  1800
      planted    5         1     0  2400
      planted    6         1     0  3000
      planted    7         1     0  3600
      planted    8         1     0  4200
      planted    9         1     0  4800
      planted   10         1     0  5400
      planted   11         1     0  6000
      planted   12         1     0  6600
      planted   13         1     0  7200
      planted   14         1     0  7800
      vacant     1         6  2000     0

      """
    write_file("field.txt", field)
    expect run_command("--field field.txt", input: trees) == CommandResult { stdout }
  })
}

test "one grid covers an island and parcels far apart" with scenarios {
  with_tool(() => {
    field = "15 999999999995\n45 999999999995\n45 1000000000015\n15 1000000000015\n\n15 15\n"
      + "25 15\n20 25\n\n0 0\n40 0\n40 40\n0 40\n\n5 5\n35 5\n35 35\n5 35\n"
    trees = "0 0\n10 0\n20 0\n30 0\n40 0\n0 10\n40 10\n0 20\n40 20\n0 30\n40 30\n0 40\n10 40\n"
      + "20 40\n30 40\n40 40\n20 1000000000000\n30 1000000000000\n40 1000000000000\n"
      + "20 1000000000010\n40 1000000000010\n"
    stdout = """
      origin:        (0, 0)
      position step: (10, 0)
      row step:      (0, 10)
      boundary:      (0, 0) (40, 0) (40, 40) (0, 40)
      boundary:      (15, 15) (25, 15) (20, 25)
      boundary:      (15, 999999999995) (45, 999999999995) (45, 1000000000015) (15, 1000000000015)
      hole:          (5, 5) (35, 5) (35, 35) (5, 35)
      totals:        21 planted, 2 vacant, 0 stray, 0 outside

      status            row  position   x              y
      planted             1         1   0              0
      planted             1         2  10              0
      planted             1         3  20              0
      planted             1         4  30              0
      planted             1         5  40              0
      planted             2         1   0             10
      planted             2         5  40             10
      planted             3         1   0             20
      planted             3         5  40             20
      planted             4         1   0             30
      planted             4         5  40             30
      planted             5         1   0             40
      planted             5         2  10             40
      planted             5         3  20             40
      planted             5         4  30             40
      planted             5         5  40             40
      planted  100000000001         3  20  1000000000000
      planted  100000000001         4  30  1000000000000
      planted  100000000001         5  40  1000000000000
      planted  100000000002         3  20  1000000000010
      planted  100000000002         5  40  1000000000010
      vacant              3         3  20             20
      vacant   100000000002         4  30  1000000000010

      """
    write_file("field.txt", field)
    expect run_command("--field field.txt", input: trees) == CommandResult { stdout }
  })
}

test "a bad field exits with 2" with scenarios {
  with_tool(() => {
    expect run_in_field("0 0\n20 20\n20 0\n0 20\n") == refusal(
      2,
      "the field's edges from (0, 0) to (20, 20) and from (0, 20) to (20, 0) cross or touch",
    )
    expect run_in_field("{square}\n5 5\n20 8\n5 12\n") == refusal(
      2,
      "the field's edges from (5, 5) to (20, 8) and from (20, 0) to (20, 20) cross or touch",
    )
    expect run_in_field("{square}\n5 5\n7 7\n9 9\n")
      == refusal(2, "the field's ring at (5, 5) needs three corners that aren't in one line")
    expect run_in_field("# to do\n\n")
      == refusal(2, "the field needs a ring with three corners that aren't in one line")
    expect run_in_field("0 0\n\n# the pond\n5 o\n")
      == refusal(2, "line 4 of the field: expected two whole numbers, as in \"12 -5\"")
    expect run_in_field("{square}1000000000000000 0\n")
      == refusal(2, "line 5 of the field: a coordinate can have at most 15 digits")
    expect run_command("-f map.txt") == refusal(2, "\"map.txt\": no such file or folder")
  })
}

test "a vast field round a few trees is refused in a boundary's words" with scenarios {
  with_tool(() => {
    ring = [at(-farthest, -farthest), at(farthest, -farthest), at(99, 99), at(-farthest, farthest)]
    expect run_in_field(written(ring)) == refusal(1, boundary_refusal)
  })
}

test "what's printed for a field is the model's survey, however it's listed" (
  orchard: Orchard,
  seed: u32,
) with scenarios {
  with_tool(() => {
    var trees = orchard.trees_throughout(), rng = random.new(seed)
    rings = rings_from(seed)
    write_file("field.txt", written_rings(rings))
    result = run_command("-f field.txt", input: written(trees))
    expect_outcome(result, input_warnings(trees, []), model.field_outcome(trees, rings))

    rng.shuffle(edit trees)
    write_file("field.txt", written_rings(relisted(rings, seed)))
    expect run_command("-f field.txt", input: written(trees)) == result
  })
}
