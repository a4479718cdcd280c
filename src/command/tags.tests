// Runs the command with --tags.
import random
import server/scenarios { CommandResult, run_command, write_file }
import /src/samples { Orchard, Small, Tiny, at, box, points, rings_from }
import /src/vector { Vector }
import ./expected { refusal, several_tags_warning }
import ./harness { with_tool, written, written_rings }

// A plain model of --tags, which adds a cell to each line of an untagged report's table.
fn with_tag_column(untagged: Str, listed: [(Text, Vector)]) -> Text {
  (summary, some(listing)) = untagged.cut_text("\n\n") else return ""
  var expected = "{summary}\n\n"
  for line in listing.lines() {
    words = line.words().list()
    own = listed.filter(((_, point)) => "{point.x}" == words[3] and "{point.y}" == words[4])
    tag = match words[0] {
      "status" => "tag"
      "vacant" => "-"
      else => own.sorted()[0].0
    }

    expected += "{line}  {tag}\n"
  }

  expected
}

// Checks all that a run with --tags prints, against one without.
fn expect_tagged_output(options: Str, listed: [(Text, Vector)], untagged: CommandResult) {
  trees = listed.map(line => line.1)
  var clashes = ""
  for tree in Set.of(trees).keys().sorted() {
    own = Set.of(listed.filter(line => line.1 == tree).map(line => line.0)).keys().sorted()
    if own.size > 1 { clashes += several_tags_warning(tree, own.join(", ")) }
  }

  stderr = untagged.stderr.lines()
    .map(line => if line.contains("repeated position") { "{line}\n{clashes}" } else { "{line}\n" })
    .join("")
  input = listed.map(((tag, tree)) => "{tag} {tree.x} {tree.y}\n").join("")
  expect run_command("-t {options}", input)
    == CommandResult { ..untagged, stdout: with_tag_column(untagged.stdout, listed), stderr }
}

test "tags follow their trees into the table, and a vacant spot has none" with scenarios {
  with_tool(() => {
    trees = "C-02 13 33\nA-01 10 20\nseedling 17 30\nB-03 19 28\nA-03 20 22\nC-01 8 32\n"
      + "A-02 15 21\nB-01 9 26\nC-03 18 34\n"
    stdout = """
      origin:        (10, 20)
      position step: (5, 1)
      row step:      (-1, 6)
      boundary:      (8, 32) (10, 20) (20, 22) (18, 34)
      totals:        8 planted, 1 vacant, 1 stray, 0 outside

      status   row  position   x   y  tag
      planted    1         1  10  20  A-01
      planted    1         2  15  21  A-02
      planted    1         3  20  22  A-03
      planted    2         1   9  26  B-01
      planted    2         3  19  28  B-03
      planted    3         1   8  32  C-01
      planted    3         2  13  33  C-02
      planted    3         3  18  34  C-03
      vacant     2         2  14  27  -
      stray      -         -  17  30  seedling

      """
    expect run_command("--tags", input: trees) == CommandResult { stdout }
  })
}

const cherries: [u8] = embed "../../examples/cherries.txt"

test "the stray among the cherries in README.md has its tag" with scenarios {
  with_tool(() => {
    expect run_command("--tags", input: cherries.utf8_lossy()).stdout.lines().last_items(2)
      == ["vacant     2         2   5  6  -", "stray      -         -   4  7  seedling"]
  })
}

test "tags are printed as written, and may be shared" with scenarios {
  with_tool(() => {
    trees = "# tag, x, y\r\n007,0,0\r\n12, 400, 0\r\n\r\nCox , 800 , 0  # replanted\r\n"
      + "Cox,0,600\r\nnorth_block/row.2/Bramley-000032,400,600\r\n-5,800,600\r\n"
      + "cox,-40000,600\r\n"
    write_file("plan.csv", trees)
    stdout = """
      origin:        (0, 0)
      position step: (400, 0)
      row step:      (0, 600)
      boundary:      (0, 0) (800, 0) (800, 600) (0, 600)
      totals:        6 planted, 0 vacant, 0 stray, 1 outside

      status   row  position       x    y  tag
      planted    1         1       0    0  007
      planted    1         2     400    0  12
      planted    1         3     800    0  Cox
      planted    2         1       0  600  Cox
      planted    2         2     400  600  north_block/row.2/Bramley-000032
      planted    2         3     800  600  -5
      outside    -         -  -40000  600  cox

      """
    expect run_command("-t plan.csv") == CommandResult { stdout }
  })
}

test "trees beyond a boundary keep their tags" with scenarios {
  with_tool(() => {
    trees = "z1 0 0\ny2 5 0\nx3 10 0\nw4 0 6\nv5 5 6\nu6 10 6\nt7 0 12\ns8 5 12\noak 30 7\n"
      + "ash -5 0\n"
    write_file("fence.txt", "-1 -1\n11 -1\n11 13\n-1 13\n")
    stdout = """
      origin:        (0, 0)
      position step: (5, 0)
      row step:      (0, 6)
      boundary:      (-1, -1) (11, -1) (11, 13) (-1, 13)
      totals:        8 planted, 1 vacant, 0 stray, 2 outside

      status   row  position   x   y  tag
      planted    1         1   0   0  z1
      planted    1         2   5   0  y2
      planted    1         3  10   0  x3
      planted    2         1   0   6  w4
      planted    2         2   5   6  v5
      planted    2         3  10   6  u6
      planted    3         1   0  12  t7
      planted    3         2   5  12  s8
      vacant     3         3  10  12  -
      outside    -         -  -5   0  ash
      outside    -         -  30   7  oak

      """
    expect run_command("--boundary fence.txt --tags", input: trees) == CommandResult { stdout }
  })
}

test "trees in a field and in its pond keep their tags" with scenarios {
  with_tool(() => {
    trees = "1 0 0\n2 5 0\n3 10 0\n4 15 0\n5 0 6\nwillow 5 6\n7 10 6\n8 15 6\n9 0 12\n10 6 11\n"
      + "11 10 12\n12 15 12\n"
    write_file("field.txt", "-2 -2\n17 -2\n17 14\n-2 14\n\n3 4\n7 4\n7 8\n3 8\n")
    stdout = """
      origin:        (0, 0)
      position step: (5, 0)
      row step:      (0, 6)
      boundary:      (-2, -2) (17, -2) (17, 14) (-2, 14)
      hole:          (3, 4) (7, 4) (7, 8) (3, 8)
      totals:        10 planted, 1 vacant, 1 stray, 1 outside

      status   row  position   x   y  tag
      planted    1         1   0   0  1
      planted    1         2   5   0  2
      planted    1         3  10   0  3
      planted    1         4  15   0  4
      planted    2         1   0   6  5
      planted    2         3  10   6  7
      planted    2         4  15   6  8
      planted    3         1   0  12  9
      planted    3         3  10  12  11
      planted    3         4  15  12  12
      vacant     3         2   5  12  -
      stray      -         -   6  11  10
      outside    -         -   5   6  willow

      """
    expect run_command("--tags --field field.txt", input: trees) == CommandResult { stdout }
  })
}

test "a line with no tag, a bad tag or a bad coordinate exits with 2" with scenarios {
  with_tool(() => {
    bad_tag = `a tag is 1 to 32 characters from A-Z, a-z, 0-9, "-", "_", "." and "/"`
    too_long = "north_block/row.2/Bramley-0000033"
    expect run_command("--tags", input: "A1 0 0\nA2 5 0\n# The second row.\n0 6\nB2 5 6\n")
      == refusal(2, `line 4 of the plan: expected a tag and two whole numbers, as in "A-07 12 -5"`)
    expect run_command("--tags", input: "A1,0,0\nA2,5,0\nold pear,0,6\nB2,5,6\n")
      == refusal(2, "line 3 of the plan: {bad_tag}")
    expect run_command("--tags", input: "A1 0 0\n{too_long} 5 0\nB1 0 6\nB2 5 6\n")
      == refusal(2, "line 2 of the plan: {bad_tag}")
    expect run_command("--tags", input: "A1 0 0\nA2 1.5 2") == run_command("", input: "0 0\n1.5 2")
  })
}

test "a tag is refused without --tags, and in a boundary or a field" with scenarios {
  with_tool(() => {
    trees = "A1 0 0\nA2 5 0\nB1 0 6\nB2 5 6\n"
    write_file("corners.txt", trees)
    expected = `expected two whole numbers, as in "12 -5"`
    expect run_command("", input: trees) == refusal(2, "line 1 of the plan: {expected}")
    expect run_command("-t -b corners.txt", input: trees)
      == refusal(2, "line 1 of the boundary: {expected}")
    expect run_command("-t -f corners.txt", input: trees)
      == refusal(2, "line 1 of the field: {expected}")
  })
}

test "a position that's listed with two tags is one tree, in either order" with scenarios {
  with_tool(() => {
    (one, other) = each(("B2", "Cox"), ("Cox", "B2"))
    result = run_command("-t", input: "{one} 5 6\nA1 0 0\nA2 5 0\nB1 0 6\n{other} +5 06\n")
    expect result.exit_code == 0 and result.stdout.contains("4 planted, 0 vacant, 0 stray")
    expect result.stdout.ends_with("planted    2         2  5  6  B2\n")
    expect result.stderr
      == "orchard: warning: ignored 1 repeated position\n"
        + several_tags_warning(at(5, 6), "B2, Cox")
  })
}

test "a tag that was mistyped onto its neighbor is named in a warning" with scenarios {
  with_tool(() => {
    trees = "A-01 0 0\nA-02 5 0\nA-03 10 0\nB-02 0 6\nB-01 0 6\nB-03 10 6\nC-01 0 12\nC-02 5 12\n"
      + "C-03 10 12\nB-02 0 6\nA-01 0 0\n"
    stdout = """
      origin:        (0, 0)
      position step: (5, 0)
      row step:      (0, 6)
      boundary:      (0, 0) (10, 0) (10, 12) (0, 12)
      totals:        8 planted, 1 vacant, 0 stray, 0 outside

      status   row  position   x   y  tag
      planted    1         1   0   0  A-01
      planted    1         2   5   0  A-02
      planted    1         3  10   0  A-03
      planted    2         1   0   6  B-01
      planted    2         3  10   6  B-03
      planted    3         1   0  12  C-01
      planted    3         2   5  12  C-02
      planted    3         3  10  12  C-03
      vacant     2         2   5   6  -

      """
    stderr = "orchard: warning: ignored 3 repeated positions\n"
      + several_tags_warning(at(0, 6), "B-01, B-02")
    expect run_command("--tags", input: trees) == CommandResult { stdout, stderr }
  })
}

test "a position with several tags is named even if no grid is found" with scenarios {
  with_tool(() => {
    stderr = "orchard: warning: ignored 1 repeated position\n"
      + several_tags_warning(at(5, 0), "A-10, A-9")
      + "orchard: the trees are all in one line, so there's no step from row to row\n"
    expect run_command("-t", input: "c 10 0\nA-9 5 0\nb 0 0\nA-10 5 0\n")
      == CommandResult { exit_code: 1, stderr }
  })
}

test "tags add a column and their warnings, and change nothing else, in any order" (
  orchard: Orchard,
  corners: [(Small, Small); 6],
  seed: u32,
) with scenarios {
  with_tool(() => {
    write_file("boundary.txt", written(points(corners)))
    write_file("field.txt", written_rings(rings_from(seed)))
    trees = orchard.trees_throughout()
    var rng = random.new(seed)
    var listed = trees.map(tree => ("{rng.below(1000)}".repeat(1 + rng.below(10)), tree))
    for options in ["", "-b boundary.txt", "-f field.txt"] {
      untagged = run_command(options, input: written(trees))
      rng.shuffle(edit listed)
      expect_tagged_output(options, listed, untagged)
    }
  })
}

const odd_tags: List<Text> = ["A-9", "A-10", "a", "Z", "-", "A"]

test "each tag is in the table or in a warning, whatever the order and the outcome" (
  lines: List<(u8, Tiny, Tiny)>,
  seed: u32,
) with scenarios {
  with_tool(() => {
    var listed = lines.map(((n, x, y)) => (odd_tags[n % odd_tags.size], at(5 * x, 6 * y)))
    trees = listed.map(line => line.1)
    var rng = random.new(seed)
    write_file("fence.txt", written(box(0, 0, 10, 12)))
    for options in ["", "-b fence.txt"] {
      untagged = run_command(options, input: written(trees))
      rng.shuffle(edit listed)
      expect_tagged_output(options, listed, untagged)
    }
  })
}
