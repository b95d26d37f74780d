// Compares a weave with a chart of one repeat, in which # is a warp on top. The chart is tiled on
// both sides of the origin.
fn expect_chart(weave: Weave, rows: [Str]) {
  for weft in -24..24 {
    row = rows[weft.floor_mod(rows.size)]
    for warp in -24..24 {
      is_warp_on_top = row[warp.floor_mod(row.size)] == '#'
      expect (weave.top(Crossing { warp, weft }) == :warp) == is_warp_on_top
    }
  }
}

test "plain weave goes over one and under one" { expect_chart(:plain, ["#.", ".#"]) }

test "basket weave does the same in pairs" {
  expect_chart(:basket, ["##..", "##..", "..##", "..##"])
}

test "twill steps along by one in each row" {
  expect_chart(:twill, ["##..", "#..#", "..##", ".##."])
}

test "herringbone turns with a clean break" {
  expect_chart(:herringbone, ["##..##..", "#..#.##.", "..##..##", ".##.#..#"])
}

test "chevron turns on a point" {
  expect_chart(:chevron, [".##..###..##", "..##..#..##.", "#..##...##..", "##..##.##..#"])
}

test "bird's eye makes small diamonds" {
  expect_chart(:birds_eye, [".##.##", "##...#", "#..#..", "..###.", "#..#..", "##...#"])
}

test "goose eye makes one diamond inside another" {
  (a, b, c, d) = ("#..##...##..", "..##..#..##.", ".##..###..##", "##..##.##..#")
  expect_chart(:goose_eye, [a, b, c, d, a, b, c, b, a, d, c, b])
}
