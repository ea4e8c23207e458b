test "twins form a group, and split its entry by their qualities" {
  rows = [[0.0, 1.0, 7.0], [0.0, 1.0, -7.0], [0.0, -3.0, -21.0]]
  groups = Groups.new(Twins.new(rows.map(row => row[..])), [0, 1, 2], [3.0, 7.0, 4.0])
  expect groups.leaders == [0, 1]
  expect groups.qualities.map(quality => quality.best * quality.boost) == [5.0, 7.0]
  expect groups.spread([10.0, 2.0]).map(entry => entry.round_to(9)) == [6.0, 2.0, 8.0]
}
