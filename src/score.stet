// What a grid is charged, and how grids are ranked by that.

const unexplained_cost = 2
const vacancy_cost = 1

pub data Score { cost: i128, unexplained: Size }

pub Score is Ordered  // The lower is better: it costs less, or as much and explains more trees.

pub fn Score.of(unexplained: Size, vacant: i128) -> Score {
  Score { cost: unexplained_cost * unexplained + vacancy_cost * vacant, unexplained }
}

// A grid is worth reporting only if it scores below this. It has to cost less than explaining none
// of the trees, so this wins every tie.
pub fn Score.to_qualify(trees: Size) -> Score {
  Score { cost: unexplained_cost * trees, unexplained: 0 }
}

// With this many vacancies or more, a grid that leaves `unexplained` trees scores no lower than
// this. The count is 0 or less if those trees alone are too many.
pub fn Score.losing_vacancies(self, unexplained: Size) -> i128 {
  claim (@cost, @unexplained) <= (2 * unexplained + result, unexplained)

  tying = (@cost - unexplained_cost * unexplained) / vacancy_cost
  if unexplained < @unexplained { tying + 1 } else { tying }
}

// How much less it costs to explain some trees, with these vacancies, than to leave them out.
pub fn saving(planted: Int, vacant: i128) -> i128 {
  unexplained_cost * planted - vacancy_cost * vacant
}
