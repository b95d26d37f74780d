test "a cloth of any size opens with one darn done" {
  world = World(Stage { width: each(40, 90, 160), height: each(40, 60, 160) }, 0, each(1, 2))
  expect world.patchwork.darn_count == 1
}

test "a cloth whose old wear cuts off a cell opens without it" {
  (width, height) = each((44, 92), (57, 90), (72, 45), (83, 152), (118, 99))
  new_world(width, height).expect_settled()
}
