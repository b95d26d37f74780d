test "one rub thins the cloth, and a few more make a hole" {
  var world = new_world()
  (left, right) = (clear - vec2(8, 0), clear + vec2(8, 0))
  world.stroke(:rub, [left, right])
  expect 0 < world.strength_at(clear) < 800
  world.stroke(:rub, [right, left, right, left])
  expect world.strength_at(clear) == 0
  expect world.strength_at(clear + vec2(0, 7)) == 1000
}

test "a hand that isn't pressed wears nothing" {
  var world = new_world()
  before = world.bench.cloth
  world.drag(clear)
  world.step(0.02)
  expect world.bench.cloth == before
}

test "a press counts as work anywhere on the cloth, even on its hem or in a hole" {
  var world = new_world()
  expect not world.is_worked_on
  world.stroke(each(Tool.rub, :tear), [each(vec2(0, 0), vec2(99, 69), vec2(0, 30), vec2(20, 53))])
  expect world.is_worked_on
  world.run(30)
  expect world.is_worked_on
}

test "a press on a ball picks its wool, and a ball shrinks with its scrap" {
  var world = new_world()
  before = world.balls[2].radius()
  world.press(world.stage.home_of(2), :rub)
  expect world.mender.picked == 2 and not world.hand.is_busy()
  world.run(4)
  expect world.balls[2].radius() < before
}

test "where two balls overlap, a press picks the one on top" {
  var world = new_world(100, 40, seed: 3)
  between = world.balls[0].at.mix(world.balls[1].at, 0.5)
  expect world.balls[..2].all(ball => (ball.at - between).length() < ball.radius())
  world.press(between, :rub)
  expect world.mender.picked == 1
}

test "a press picks whichever ball is drawn at that place" (width: u8, height: u8, seed: u8) {
  set_time_limit(120s)
  var world = World(Stage.for_window(vec2(F32(width), F32(height)) * 4 + 200), 0, seed)
  balls = world.balls
  for (right, down) in survey.disc(10) {
    for place in balls.map(ball => ball.at + vec2(F32(right), F32(down)) / 2) {
      // A ball's rim is bumpy with its turns of wool, and either answer would do there.
      if balls.any(ball => ((ball.at - place).length() - ball.radius()).abs() < 0.3) { continue }
      seen = balls.find_last_where(ball => ball.color_at(place, 0.01).a > 0.99) else continue
      world.press(place, :tear)
      expect world.mender.picked == seen and not world.hand.is_busy()
    }
  }
}
