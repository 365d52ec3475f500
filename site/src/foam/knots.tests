// Two cells side by side, with wall 1 between them.
fn double_bubble() -> Knots {
  var knots = Knots()
  middle = knots.add_wall(:cell(1), :cell(2))
  round_first = knots.add_wall(:outside, :cell(1))
  round_second = knots.add_wall(:cell(2), :outside)
  knots.tie(middle, round_first, round_second)
  knots.tie(-middle, -round_second, -round_first)
  knots
}

test "untying a junction loosens its three ends and no others" {
  var knots = double_bubble()
  expect knots.untie(2) == (3, 1)
  expect [1, 2, 3].all(end => knots.is_loose(end) and knots.is_tied(-end))
}

test "a walk round one cell renames that cell alone" {
  var knots = double_bubble()
  knots.rename_round(1, :cell(7))
  expect [1, -2].all(end => knots.spaces[end] == :cell(7))
  expect [-1, 3].all(end => knots.spaces[end] == :cell(2))
  expect [2, -3].all(end => knots.spaces[end] == :outside)
}

test "a wall's number is never used again" {
  var knots = Knots()
  first = knots.add_wall(:outside, :outside)
  knots.remove_wall(first)
  expect knots.add_wall(:outside, :outside) == first + 1
}
