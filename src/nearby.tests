import ./samples { Small, at, points }

type Count = Int where 1 <= it <= 8

test "the nearest points are those that a full sort puts first" (
  pairs: List<(Small, Small)>,
  count: Count,
) {
  // A block of a regular grid adds many ties.
  var trees = points(pairs)
  for x in 0..6 {
    for y in 0..6 { trees.push(at(3 * x, 3 * y)) }
  }

  trees = Set.of(trees).keys()

  index = Index.of(trees)
  for center in trees {
    all = trees.filter(tree => tree != center).map(tree => at(tree.x - center.x, tree.y - center.y))
    in_order = all.sorted_by(it => (it.x * it.x + it.y * it.y, -it.x, -it.y))
    expect index.nearest(center, count) == in_order[..count]
  }
}

expect Index.of([at(1, 1)]).nearest(at(1, 1), 3) == []
expect Index.of([at(1, 1), at(5, 0)]).nearest(at(1, 1), 3) == [at(4, -1)]
