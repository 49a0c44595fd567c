// The worst case for the bound: only state 0's loop is free, and every other branch costs the most.
test "scores stay at their bound while one path pulls away" {
  var branches: Branches = [[max_cost * cost_step; state_count]; input_count]
  branches[0][0] = 0
  var scores = Scores.new()
  for _ in 0..10_000 { _ = scores.advance(branches) }
  expect scores.behind.map(score => score / max_cost) == [0, 1, 1, 1, 2, 2, 2, 2]
}
