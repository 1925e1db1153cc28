import ./fixtures { staged, trio }

test "a list that only just fits in three rows stays in three" {
  roles = "Isaiah, Anna, Mary, Lamb, Donkey, Guard, Balthazar, Caspar, Elizabeth, Gabriel, Herod"
  grid = Grid.new(staged(trio), [roles])
  expect Style.faint.wrap(roles, grid.wrap_width).size == 4
  lane = Lane.new(grid, 0, roles)
  expect lane.caption.size == 3 and lane.caption.join(" ") == roles
  expect lane.height() == 84 and grid.time_left == 250
}
