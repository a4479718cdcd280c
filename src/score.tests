test "a tie in cost goes to the grid that explains more trees" {
  expect Score.of(unexplained: 0, vacant: 2) < Score.of(unexplained: 1, vacant: 0)
  expect Score.of(unexplained: 1, vacant: 0) < Score.of(unexplained: 0, vacant: 3)
}

test "a grid qualifies exactly if it has under two vacancies for each planted spot" {
  (planted, vacant, unexplained) = (each(0..4), each(0..8), each(0..3))
  qualifies = Score.of(unexplained, vacant) < Score.to_qualify(planted + unexplained)
  expect qualifies == (vacant < 2 * planted)
  expect qualifies == (saving(planted, vacant) > 0)
}

test "a grid loses exactly if it has the losing count of vacancies, or more" {
  to_beat = Score.of(each(0..3), each(0..3))
  (unexplained, vacant) = (each(0..5), each(0..8))
  expect (Score.of(unexplained, vacant) >= to_beat)
    == (vacant >= to_beat.losing_vacancies(unexplained))
}
