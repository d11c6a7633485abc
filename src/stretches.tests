fn pairs(set: Stretches) -> List<(Int, Int)> {
  set.runs.map(run => (Int(run.first), Int(run.last)))
}

expect pairs(between(10, 20).minus(of_numbers([15, 11, 15, 14, 30]))) == [(12, 13), (16, 20)]
expect between(10, 10).is_empty() and between(11, 10).is_empty()

test "the largest number can be taken out" {
  top = grants.max_number
  expect pairs(between(0, top).minus(of_numbers([top]))) == [(1, top - 1)]
}

type Small = Int where 0 <= it <= 12

test "what's left is in runs that are as long as they can be" (holes: List<Small>) {
  left = between(0, 12).minus(of_numbers(holes.map(hole => Position(hole)))).runs
  for i in 1..left.size { expect left[i - 1].last + 1 < left[i].first }
}
