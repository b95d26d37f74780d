import ../helpers { lies_over }
import ../rules/weave { Weave }

// Red warps and blue wefts, which cross from 0 to 11.
fn swatch(on: Grain, weave: Weave) -> Darn {
  warps = List.filled_by(12, line => Thread {
    pass: Pass { role: :warp, line, from: -1, to: 12 },
    dye: :poppy,
  })

  wefts = List.filled_by(12, line => Thread {
    pass: Pass { role: :weft, line, from: 12, to: -1 },
    dye: :cobalt,
  })

  Darn { grain: on, weave, threads: warps + wefts }
}

test "the one strand on top at each crossing is the one that the weave names" {
  (on, weave) = (each(Grain.all), each(Weave.all))
  above = Stitches.of(swatch(on, weave), Set()).above
  for k in 0..144 {
    crossing = Crossing { warp: k % 12, weft: k / 12 }
    (x, y) = on.place_of(crossing)
    place = vec2(F32(x), F32(y)) / 25
    tops = above.filter(piece => lies_over(piece, place + stage.sag(place)))
    expect tops.map(top => top.color.r > top.color.b) == [weave.top(crossing) == :warp]
  }
}

test "a thread shows only as far as the needle has taken it" {
  pass = Pass { role: :warp, line: 5, from: 30, to: 10 }
  single = Darn { grain: :upright, weave: :plain, threads: [Thread { pass, dye: :sky }] }
  above = Stitches.of(single, Set(), Unfinished { pass, step: 22 }).above
  expect 21 < above[0].from.y < 23 and 29 < above[above.size - 1].to.y < 31
}

test "a thread is drawn to within half a cell of each anchor" (on: Grain, pass: Pass) {
  single = Darn { grain: on, weave: :plain, threads: [Thread { pass, dye: :sky }] }
  above = Stitches.of(single, Set()).above
  for (end, step) in [(above[0].from, pass.low()), (above[above.size - 1].to, pass.high())] {
    (x, y) = on.place_of(pass.crossing(step))
    anchor = vec2(F32(x), F32(y)) / 25
    expect (end - anchor - stage.sag(anchor)).length() < 0.5
  }
}
