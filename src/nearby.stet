// Finds each tree's nearest neighbors, with a k-d tree.
import ./vector { Vector }

type Axis = x | y

fn Axis.of(self, point: Vector) -> Int {
  match self {
    :x => point.x
    :y => point.y
  }
}

data Node { point: Vector, axis: Axis }

// The middle node of a slice splits the rest of it along its axis, and so on within each half.
pub type Index { nodes: List<Node> }

spec fn has_point(nodes: [Node], point: Vector) -> Bool {
  nodes.count(node => node.point == point) > 0
}

pub spec fn Index.has(self, point: Vector) -> Bool { has_point(@nodes, point) }

// The step leads from `center` to another of the nodes.
spec fn is_step_to(nodes: [Node], center: Vector, step: Vector) -> Bool {
  any node in nodes {
    node.point != center and step.x == node.point.x - center.x and step.y == node.point.y - center.y
  }
}

pub fn Index.of(points: [Vector]) -> Index {
  claim every point: Vector { result.has(point) == points.has(point) }

  var nodes = points.map(point => Node { point, axis: :x })
  arrange(edit nodes)
  Index { nodes }
}

fn arrange(edit nodes: [Node]) {
  claim every point: Vector {
    nodes.count(node => node.point == point) == (old nodes).count(node => node.point == point)
  }

  if nodes.size < 2 { return }

  axis: Axis = if spread(nodes, :x) >= spread(nodes, :y) { :x } else { :y }
  nodes.sort_by_int(node => axis.of(node.point))
  middle = nodes.size / 2
  nodes[middle].axis = axis
  arrange(edit nodes[..middle])
  arrange(edit nodes[middle + 1..])
}

fn spread(nodes: [Node], axis: Axis) -> Int {
  var low = Int.max_value(), high = Int.min_value()
  for node in nodes {
    low = min(low, axis.of(node.point))
    high = max(high, axis.of(node.point))
  }

  high - low
}

// Returns the differences from `center` to the `count` nearest other points, in order of rank.
pub fn Index.nearest(self, center: Vector, count: Size) -> List<Vector> {
  require count > 0

  claim every step in result {
    any point: Vector {
      @has(point)
        and point != center
        and step.x == point.x - center.x
        and step.y == point.y - center.y
    }
  }

  claim if result.is_empty() {
    every point: Vector { point == center or not @has(point) }
  }

  var found = List<Vector>()
  found.reserve(count + 1)
  search(@nodes, center, count, edit found)
  found
}

fn search(nodes: [Node], center: Vector, count: Size, edit found: List<Vector>) {
  proved require count > 0
  claim every step in found { (old found).has(step) or is_step_to(nodes, center, step) }
  claim if found.is_empty() {
    (old found).is_empty() and every node in nodes { node.point == center }
  }

  if nodes.is_empty() { return }

  middle = nodes.size / 2
  difference = nodes[middle].point.minus(center)
  gap = nodes[middle].axis.of(difference)
  below = nodes[..middle]
  above = nodes[middle + 1..]
  search(if gap > 0 { below } else { above }, center, count, edit found)

  // This node, and all that's on its far side, is at least `gap` away.
  if found.size == count and i128(gap) * gap > found[count - 1].squared_length() { return }

  if nodes[middle].point != center {
    rank = difference.rank()
    found.insert(found.partition_point(nearer => nearer.rank() < rank), difference)
    found.truncate(count)
  }

  search(if gap > 0 { above } else { below }, center, count, edit found)
}
