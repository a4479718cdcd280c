// orchard [PLAN] [--tags] [--boundary FILE | --field FILE]
//
// Reads the plan, has it surveyed and prints the report. Only this module does input and output.
import cli
import io
import system
import ./boundary { Boundary }
import ./field { Field }
import ./plan { BadLine, Plan, parse_positions, parse_rings, parse_tagged_trees }
import ./region { Region }
import ./report { pair, report }
import ./rings { Edge }
import ./survey { survey }
import ./tags { Tags }
import ./vector { Vector }

// Finds the grid behind an orchard's planting plan, and lists its planted spots, its vacant spots
// and the trees that it doesn't explain.
data Options {
  plan: cli.FileOrDash?,  // one tree on each line, as "X Y" or "X,Y" (default: standard input)
  boundary: cli.File?,    // the field's corners, in the same form (default: the planting's outline)
  field: cli.File?,       // the outlines of its parcels and holes, in order, parted by blank lines
  tags: Bool,             // read each tree as "TAG X Y" or "TAG,X,Y", and list it with its tag
} where boundary is none or field is none, "give --boundary or --field, not both"

Options is cli.Cli {
  plan as "PLAN", boundary as "-b --boundary FILE", field as "-f --field FILE", tags as "-t --tags"
}

data Failure { exit_code: u8, message: Text }

const no_grid = u8(1)
const bad_input = u8(2)
const lost_output = u8(3)

// Reads standard input if there's no path.
fn read_input<T: Owned>(path: Path?, what: Str, parse: fn([u8]) -> T fails BadLine) -> T {
  parse(io.reader_or_stdin(path).read_all()) catch e {
    message = match e {
      io.Error(error) => "{error}"
      BadLine(line) => "line {line.number} of the {what}: {line.problem.message}"
    }

    fail Failure { exit_code: bad_input, message }
  }
}

fn read_boundary(file: cli.File) -> Boundary {
  listed = read_input(file.path(), "boundary", parse_positions)
  boundary = Boundary.around(listed) else {
    message = "the boundary needs three corners that aren't in one line"
    fail Failure { exit_code: bad_input, message }
  }

  inner = boundary.inner_corners(listed)
  if inner.first() is some(first) {
    ignored = inner.size.with_noun("inner corner")
    warn("the boundary is made convex, which ignores {ignored}; the first is {pair(first)}")
  }

  boundary
}

fn read_field(file: cli.File) -> Field {
  rings = read_input(file.path(), "field", parse_rings)
  Field.of(rings) catch flaw {
    message = match flaw {
      :no_ring => "the field needs a ring with three corners that aren't in one line"
      :flat(corner) =>
        "the field's ring at {pair(corner)} needs three corners that aren't in one line"
      :edges_meet(a, b) => "the field's edges {ends(a)} and {ends(b)} cross or touch"
    }

    fail Failure { exit_code: bad_input, message }
  }
}

fn ends(edge: Edge) -> Text { "from {pair(edge.from)} to {pair(edge.to)}" }

fn read_region(options: Options) -> Region? {
  if options.boundary is some(file) { return :convex(read_boundary(file)) }
  :field(read_field(try options.field))
}

fn read_trees(options: Options) -> (List<Vector>, Tags?) {
  // Every tree has a tag to show, and no other spot has one.
  claim if succeeds and options.tags {
    result.1 is some(tags)
      and every point: Vector { (tags.at(point) is not none) == result.0.has(point) }
  }

  path = options.plan?.path()
  if not options.tags { return (read_input(path, "plan", parse_positions), none) }
  listed = read_input(path, "plan", parse_tagged_trees)
  (listed.map(tree => tree.point), Tags.of(listed))
}

fn warn(message: Str) { io.print_error("orchard: warning: {message}") }

fn warn_of_clashes(tags: Tags) {
  for clashes in tags.clashes.chunks_by(((point, _)) => point) {
    warn("{pair(clashes[0].0)} has several tags: {clashes.map(((_, tag)) => tag).join(", ")}")
  }
}

fn run(options: Options) {
  given = read_region(options)
  (positions, tags) = read_trees(options)
  plan = Plan.of(positions)
  repeats = positions.size - plan.trees.size
  if repeats > 0 {
    warn("ignored {repeats.with_noun("repeated position", "repeated positions")}")
  }

  if tags is some(known) { warn_of_clashes(known) }

  found = survey(plan, given) catch reason {
    fail Failure { exit_code: no_grid, message: reason.message }
  }

  if found.is_doubtful {
    warn("even the best grid leaves over a third of the trees unexplained")
  }

  if found.sole_support() is some(tree) {
    warn("the grid rests on one tree, {pair(tree)}, as the other planted trees are in one line")
  }

  io.with_stdout(add => add(report(found, tags))) catch e {
    fail Failure { exit_code: lost_output, message: "the report is incomplete: {e}" }
  }
}

fn main() -> u8 {
  options = cli.read<Options>("orchard", reject_repeats: true) catch e { return cli.report(e) }
  run(options) catch failure {
    return io.report(failure.exit_code, "orchard: {system.unquoted_line(failure.message)}")
  }

  0
}
