// The horse has a hard Monday and a light Thursday, which leaves 4 of its 8 points.
fn problems_with(wanted: [(Day, Effort)]) -> List<Text> {
  load = Workload { rides: Rides.of([(:monday, :hard), (:thursday, :light)]), limit: 8 }
  load.problems(Rides.of(wanted)).map(problem => problem.sentence())
}

test "a week may reach its limit, but not pass it" {
  expect problems_with([(:wednesday, :hard), (:friday, :light)]).is_empty()
  expect problems_with([(:wednesday, :hard), (:friday, :moderate)])
    == ["Too much work: 1 point over the limit."]
}

test "hard days can't be neighbors, even across the weekend" {
  expect problems_with([(:tuesday, :hard)]) == ["Monday and Tuesday are hard days in a row."]
  expect problems_with([(:sunday, :hard)]) == ["Sunday and Monday are hard days in a row."]
  expect problems_with([(:sunday, :moderate), (:tuesday, :moderate)]).is_empty()
}

test "every problem is reported, including those within the proposal" {
  expect problems_with([(:thursday, :light), (:friday, :hard), (:saturday, :hard)]) == [
    "Too much work: 3 points over the limit.",
    "Thursday already has a ride.",
    "Friday and Saturday are hard days in a row.",
  ]
}

test "no problem is reported twice" (load: Workload, wanted: Rides) {
  sentences = load.problems(wanted).map(problem => problem.sentence())
  expect Set.of(sentences).size == sentences.size
}

test "a limit is from 1 to 21 points" {
  expect [0, 1, 21, 22].filter(points => Limit.of(points) is not none) == [1, 21]
}
