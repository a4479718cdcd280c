// Runs the real main on a simulated machine, for main.tests and the other files in this folder.
import server/scenarios
import /src/main
import /src/vector { Vector }

pub const pears: [u8] = embed "../../examples/pears.txt"

pub fn with_tool(scene: fn()) {
  scenarios.run(main.main, autostart: false, files: [("pears.txt", pears.utf8_lossy())], scene)
}

pub fn written(points: [Vector]) -> Text { points.map(point => "{point.x} {point.y}\n").join("") }

pub fn written_rings(rings: [List<Vector>]) -> Text { rings.map(ring => written(ring)).join("\n") }
