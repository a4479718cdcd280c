// Writes a survey as a summary and a table.
import unicode
import ./region { Region }
import ./survey { Spot, Survey }
import ./vector { Vector }

pub fn report(survey: Survey) -> Text { "{summary(survey)}\n{listing(survey)}" }

fn summary(survey: Survey) -> Text {
  """
    origin:        {pair(survey.grid.origin)}
    position step: {pair(survey.grid.steps.along)}
    row step:      {pair(survey.grid.steps.across)}
    {ring_lines(survey.boundary).join("\n")}
    totals:        {totals(survey)}

    """
}

fn ring_lines(region: Region) -> List<Text> {
  match region {
    :convex(boundary) => [ring_line("boundary:", boundary.corners)]
    :field(field) => field.parcels.map(ring => ring_line("boundary:", ring))
      + field.holes.map(ring => ring_line("hole:", ring))
  }
}

fn ring_line(label: Str, corners: [Vector]) -> Text {
  "{label.pad_end(14)} {corners.map(corner => pair(corner)).join(" ")}"
}

pub fn pair(vector: Vector) -> Text { "({vector.x}, {vector.y})" }

fn totals(survey: Survey) -> Text {
  spots = "{survey.planted.size} planted, {survey.vacant.size} vacant"
  "{spots}, {survey.strays.size} stray, {survey.outside.size} outside"
}

// Each line begins with its status, so that one kind is easy to pick out.
fn listing(survey: Survey) -> Text {
  var lines: List<List<Text>> = [["status", "row", "position", "x", "y"]]
  for spot in survey.planted { lines.push(spot_line("planted", spot)) }
  for spot in survey.vacant { lines.push(spot_line("vacant", spot)) }
  for tree in survey.strays { lines.push(tree_line("stray", tree)) }
  for tree in survey.outside { lines.push(tree_line("outside", tree)) }
  unicode.format_table(lines, [:left, :right, :right, :right, :right])
}

fn spot_line(status: Str, spot: Spot) -> List<Text> {
  [status, "{spot.row}", "{spot.position}", "{spot.point.x}", "{spot.point.y}"]
}

fn tree_line(status: Str, tree: Vector) -> List<Text> { [status, "-", "-", "{tree.x}", "{tree.y}"] }
