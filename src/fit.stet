// Chooses the grid that best explains the trees.
import ./boundary { Boundary }
import ./grid { Grid, Offset, Steps, is_independent }
import ./vector { Vector }

const unexplained_cost = 2
const vacancy_cost = 1

// A tree with no other within this many of each step doesn't stretch the boundary out to itself.
const remote_beyond = 2

type Vacancies = i128 where it >= 0

// How well one grid explains the trees.
pub data Fit { grid: Grid, boundary: Boundary, planted: Size, vacant: Vacancies, unexplained: Size }

pub fn Fit.cost(self) -> i128 { unexplained_cost * @unexplained + vacancy_cost * @vacant }

// Even scattered trees have a best grid. This one leaves more than a third of them unexplained.
pub fn Fit.is_doubtful(self) -> Bool { 2 * @unexplained > @planted }

fn Fit.beats(self, other: Fit) -> Bool {
  (@cost(), @unexplained) < (other.cost(), other.unexplained)
}

// Tries each pair of steps from every origin, and returns the cheapest fit. A tie goes to the one
// that explains more trees, and then to the first. Returns none if every fit costs as much as
// explaining nothing. The trees have to be distinct, and within the `given` boundary if any.
pub fn best_fit(trees: [Vector], candidates: [Steps], given: Boundary? = none) -> Fit? {
  proved require every steps in candidates { is_independent(steps) }
  claim if result is some(fit) { candidates.has(fit.grid.steps) }
  claim if result is some(fit) and given is some(boundary) { fit.boundary == boundary }

  standing = Set.of(trees)
  var best: Fit? = none
  for steps in candidates {
    for _, members in trees.group_by(tree => steps.phase(tree)) {
      // The trees off this grid may already cost too much.
      if best is some(leader) and unexplained_cost * (trees.size - members.size) > leader.cost() {
        continue
      }

      fit = measure(Grid { origin: members[0], steps }, members, standing, given) else continue
      if fit.cost() >= unexplained_cost * trees.size { continue }
      if best is some(leader) and not fit.beats(leader) { continue }
      best = fit
    }
  }

  best
}

// `members` are the standing trees that are on the grid. Returns none if they outline no area,
// since one line of trees is no evidence for a second step.
fn measure(grid: Grid, members: [Vector], standing: Set<Vector>, given: Boundary?) -> Fit? {
  proved require is_independent(grid.steps)

  if members.size < 3 { return none }

  outline = try Boundary.around(
    members.filter(tree => given is not none or not is_remote(tree, grid.steps, standing))
  )
  boundary = given else outline
  planted = members.count(tree => boundary.contains(tree))
  vacant = boundary.count_spots(grid) - planted
  Fit { grid, boundary, planted, vacant, unexplained: standing.size - planted }
}

// A mistyped position may land on the grid by chance, far from the orchard. If the boundary took it
// in, the right grid would be charged for all of the ground in between.
fn is_remote(tree: Vector, steps: Steps, standing: Set<Vector>) -> Bool {
  for rows in -remote_beyond..=remote_beyond {
    for positions in -remote_beyond..=remote_beyond {
      other = tree.plus(steps.walk(Offset { rows, positions }))
      if other != tree and standing.has(other) { return false }
    }
  }

  true
}
