// Writes a survey as a summary and a table.
import unicode
import ./region { Region }
import ./survey { Spot, Survey }
import ./tags { Tags }
import ./vector { Vector }

pub fn report(survey: Survey, tags: Tags?) -> Text { "{summary(survey)}\n{listing(survey, tags)}" }

fn summary(survey: Survey) -> Text {
  """
    origin:        {pair(survey.grid.origin)}
    position step: {pair(survey.grid.steps.along)}
    row step:      {pair(survey.grid.steps.across)}
    {ring_lines(survey.region).join("\n")}
    totals:        {totals(survey)}

    """
}

fn ring_lines(region: Region) -> List<Text> {
  match region {
    :convex(boundary) => [ring_line("boundary:", boundary.corners)]
    :field(field) => field.parcels.map(ring => ring_line("boundary:", ring))
      + field.holes.map(ring => ring_line("hole:", ring))
  }
}

fn ring_line(label: Str, corners: [Vector]) -> Text {
  "{label.pad_end(14)} {corners.map(corner => pair(corner)).join(" ")}"
}

pub fn pair(vector: Vector) -> Text { "({vector.x}, {vector.y})" }

fn totals(survey: Survey) -> Text {
  spots = "{survey.planted.size} planted, {survey.vacant.size} vacant"
  "{spots}, {survey.strays.size} stray, {survey.outside.size} outside"
}

fn listing(survey: Survey, tags: Tags?) -> Text {
  unicode.format_table(cells(survey, tags), [:left, :right, :right, :right, :right, :left])
}

// The line ends in this position and then its tag, or a dash if it has none.
spec fn ends_with_tag(shown: [Text], point: Vector, tags: Tags) -> Bool {
  opaque

  shown.size == 6
    and shown[3] == "{point.x}"
    and shown[4] == "{point.y}"
    and shown[5] == (tags.at(point) else "-")
}

// Each line begins with its status, so that one kind is easy to pick out.
fn cells(survey: Survey, tags: Tags?) -> List<List<Text>> {
  claim if tags is some(known) {
    every shown in result[1..] {
      any point: Vector { ends_with_tag(shown, point, known) }
    }
  }

  var heading: List<Text> = ["status", "row", "position", "x", "y"]
  if tags is not none { heading.push("tag") }

  var lines: List<List<Text>> = [heading]
  for spot in survey.planted { lines.push(spot_line("planted", spot, tags)) }
  for spot in survey.vacant { lines.push(spot_line("vacant", spot, tags)) }
  for tree in survey.strays { lines.push(line("stray", "-", "-", tree, tags)) }
  for tree in survey.outside { lines.push(line("outside", "-", "-", tree, tags)) }
  lines
}

fn spot_line(status: Str, spot: Spot, tags: Tags?) -> List<Text> {
  line(status, "{spot.row}", "{spot.position}", spot.point, tags)
}

// Only a vacant spot has no tag, since the survey makes up no trees.
fn line(
  status: Str,
  take row: Text,
  take position: Text,
  point: Vector,
  tags: Tags?,
) -> List<Text> {
  claim if tags is some(known) { ends_with_tag(result, point, known) }

  match tags {
    none => [status, row, position, "{point.x}", "{point.y}"]
    some(known) => [status, row, position, "{point.x}", "{point.y}", known.at(point) else "-"]
  }
}
