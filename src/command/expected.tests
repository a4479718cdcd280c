// What the command should print: first its messages, and then the whole output for a model's
// survey.
import server/scenarios { CommandResult, run_command, write_file }
import /src/model { Findings, Outcome }
import /src/survey { NoGrid }
import /src/vector { Vector }
import ./harness { written }

fn bracketed(points: [Vector]) -> Text { points.map(point => "({point.x}, {point.y})").join(" ") }

pub fn inner_corner_warning(ignored: Str) -> Text {
  "orchard: warning: the boundary is made convex, which ignores {ignored}\n"
}

pub fn several_tags_warning(point: Vector, tags: Str) -> Text {
  "orchard: warning: {bracketed([point])} has several tags: {tags}\n"
}

pub const unexplained_warning =
  "orchard: warning: even the best grid leaves over a third of the trees unexplained\n"

pub fn one_tree_warning(tree: Str) -> Text {
  "orchard: warning: the grid rests on one tree, {tree}, as the other planted trees are in one line\n"
}

pub const boundary_refusal =
  "no grid explains these trees and fills over a third of the boundary; try a closer one, or none"

fn refusal_words(reason: NoGrid) -> Str {
  match reason {
    :too_few_trees => "a grid needs at least three trees within the boundary"
    :one_line => "the trees are all in one line, so there's no step from row to row"
    :no_pattern => "no grid explains these trees"
    :sparse_region => boundary_refusal
  }
}

pub fn refusal(exit_code: u8, message: Str) -> CommandResult {
  CommandResult { exit_code, stderr: "orchard: {message}\n" }
}

// The report's lines, with one space between words.
fn lines_of(found: Findings) -> List<Text> {
  Findings { grid, parcels, holes, planted, vacant, strays, outside, .. } = found
  var lines: List<Text> = [
    "origin: {bracketed([grid.origin])}",
    "position step: {bracketed([grid.steps.along])}",
    "row step: {bracketed([grid.steps.across])}",
  ]

  for ring in parcels { lines.push("boundary: {bracketed(ring)}") }
  for ring in holes { lines.push("hole: {bracketed(ring)}") }
  lines += [
    "totals: {planted.size} planted, {vacant.size} vacant, {strays.size} stray, {outside.size} outside",
    "",
    "status row position x y",
  ]

  for it in planted {
    lines.push("planted {it.row} {it.position} {it.point.x} {it.point.y}")
  }

  for it in vacant {
    lines.push("vacant {it.row} {it.position} {it.point.x} {it.point.y}")
  }

  for it in strays { lines.push("stray - - {it.x} {it.y}") }
  for it in outside { lines.push("outside - - {it.x} {it.y}") }
  lines
}

// The warnings that come before any grid is sought.
pub fn input_warnings(trees: [Vector], corners: [Vector]) -> Text {
  var warnings = ""
  inner = model.inner_corners(corners)
  if inner.first() is some(first) {
    count = if inner.size == 1 { "1 inner corner" } else { "{inner.size} inner corners" }
    warnings += inner_corner_warning("{count}; the first is {bracketed([first])}")
  }

  repeats = trees.size - Set.of(trees).size
  if repeats > 0 {
    count = if repeats == 1 { "1 repeated position" } else { "{repeats} repeated positions" }
    warnings += "orchard: warning: ignored {count}\n"
  }

  warnings
}

fn grid_warnings(found: Findings) -> Text {
  var warnings = ""
  if found.is_doubtful { warnings += unexplained_warning }

  if model.sole_support(found) is some(tree) { warnings += one_tree_warning(bracketed([tree])) }
  warnings
}

pub fn expect_outcome(result: CommandResult, warnings: Str, outcome: Outcome) {
  match outcome {
    :found(found) => {
      expect result.exit_code == 0
      expect result.stdout.lines().map(line => line.words().list().join(" ")) == lines_of(found)
      expect result.stderr == "{warnings}{grid_warnings(found)}"
    }
    :refused(reason) => {
      expect result
        == CommandResult { exit_code: 1, stderr: "{warnings}orchard: {refusal_words(reason)}\n" }
    }
  }
}

// Checks all that a run prints. With no corners, there's no given boundary.
pub fn expect_model_output(trees: [Vector], corners: [Vector]) {
  write_file("boundary.txt", written(corners))
  result =
    run_command(if corners.is_empty() { "" } else { "-b boundary.txt" }, input: written(trees))
  if not corners.is_empty() and model.fences(corners).is_empty() {
    expect result == refusal(2, "the boundary needs three corners that aren't in one line")
    return
  }

  expect_outcome(result, input_warnings(trees, corners), model.outcome(trees, corners))
}
