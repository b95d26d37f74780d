fn thread(role: Role, line: Int, from: Int, to: Int) -> Thread {
  Thread { pass: Pass { role, line, from, to }, dye: :poppy }
}

// Warps 4, 5 and 6 reach weft 1, and warp 7 stops short of it.
const sampler = Darn {
  grain: :upright,
  weave: :twill,
  threads: [
    thread(:warp, 4, 0, 3),
    thread(:warp, 5, 3, 0),
    thread(:warp, 6, 1, 3),
    thread(:warp, 7, 3, 2),
    thread(:weft, 1, 8, 3),
  ],
}

test "a weft goes over and under only the warps that reach it" {
  expect sampler.lies(sampler.threads[4].pass) == [:free, :under, :over, :over, :free, :free]
}

test "a warp lies the opposite way to the weft that crosses it" {
  expect sampler.lies(sampler.threads[0].pass) == [:free, :over, :free, :free]
  expect sampler.lies(sampler.threads[1].pass) == [:free, :under, :free, :free]
}

test "it takes both a warp and a weft to cover a cell" {
  expect sampler.covers(Spot { x: 5, y: 1 })
  expect not sampler.covers(Spot { x: 5, y: 2 })
  expect not sampler.covers(Spot { x: 8, y: 1 })
}
