// What the page draws: the cloth, the darns, the needle, the wool, the moths and the lint.
import shading { vec2 }
import test_tabs { BrowserTab, wait }
import ../rules/darn { Darn }
import ../scene/chalk
import ../scene/stitches
import ../stage
import ../viewer {
  chroma, color_of, difference, draw_frame, is_linen, is_lint, is_wood, is_wool, look, old_hole,
  open_page, plain_linen, point_at_share, share_of_ball, shows, stage_of, tally_of, twin_of,
}
import ../world { World }

with test_tabs

// How many steps the world takes while the page is opened and looked at.
const frames_to_look = 2

// Runs the page and a world just like it until that one is as it's wanted, and looks at the page.
fn look_when(tab: BrowserTab, is_wanted: fn(World) -> Bool) -> World {
  var twin = twin_of(tab), frames = 0

  // A test's tab runs its first frames before any time has passed.
  twin.step(0)
  while frames < frames_to_look or not is_wanted(twin) {
    twin.step(0.1)
    frames += 1
  }

  wait(100ms * (frames - frames_to_look))
  look(tab)
  twin
}

// The first darn that the page will finish, from a world that's just like the page's.
fn next_darn(tab: BrowserTab) -> Darn {
  var twin = twin_of(tab), last = twin.bench.darn
  while twin.bench.darn.threads.size >= last.threads.size {
    last = twin.bench.darn
    twin.step(0.1)
  }

  last
}

test "a cloth lies on the table, which shows through its holes" {
  set_time_limit(480s)
  tab = open_page()
  look(tab)
  expect shows(tab, plain_linen, is_linen)
  expect shows(tab, old_hole, is_wood)
  expect shows(tab, vec2(-0.04, 0.5), is_wood)
}

test "in time, wool covers the hole" {
  set_time_limit(480s)
  tab = open_page()
  tab.click("Moths")
  tab.click("10×")
  wait(7s)
  look(tab)
  expect shows(tab, old_hole, is_wool)
}

test "each crossing of a finished darn has the color of the thread that its weave puts on top" {
  set_time_limit(480s)
  tab = open_page()
  woven = next_darn(tab)
  _ = look_when(tab, world => world.mender.job is none)
  var checked = 0
  for warp in woven.threads.filter(thread => thread.pass.role == :warp)[4..12] {
    for weft in woven.threads.filter(thread => thread.pass.role == :weft)[4..12] {
      place = stitches.place_along(woven.grain, warp.pass, F32(weft.pass.line))
      seen = color_of(tab, place)
      is_warp_on_top = woven.weave.top(warp.pass.crossing(weft.pass.line)) == :warp
      (top, bottom) = if is_warp_on_top { (warp.dye, weft.dye) } else { (weft.dye, warp.dye) }
      if top != bottom {
        expect difference(seen, top.color) < difference(seen, bottom.color)
        checked += 1
      }
    }
  }

  expect checked >= 32
}

test "the warps of the darn in hand show in their colors before they're woven" {
  set_time_limit(480s)
  tab = open_page()
  in_hand = look_when(tab, _ => true).bench.darn
  warps = in_hand.threads.filter(thread => thread.pass.role == :warp)
  shown = warps.count(warp => {
    place = stitches.place_along(in_hand.grain, warp.pass, F32(warp.pass.high() - 5))
    difference(color_of(tab, place), warp.dye.color) < 0.1
  })

  // The needle and its wool may lie over a few.
  expect shown > warps.size - 4 > 8
}

test "a repair is marked out in blue chalk, with the steel needle poised over it" {
  set_time_limit(480s)
  tab = open_page()
  twin = look_when(tab, world => world.mender.job is some(job) and 0.75 < job.age < 0.85)
  dashes = chalk.dashes(twin.mender.job else panic("it was waited for"))
  expect dashes.size > 20
  expect dashes.map(dash => color_of(tab, dash.at)).count(seen => seen.b > seen.r + 40)
    > dashes.size - 8

  pose = twin.needle.pose
  shaft =
    List.filled_by(6, k => color_of(tab, pose.eye + shading.direction(pose.angle) * F32(k + 3)))
  expect shaft.all(seen => seen.b > seen.r and chroma(seen) < 30)
}

test "the needle is put down when there's nothing left to mend" {
  set_time_limit(480s)
  tab = open_page()
  tab.click("Moths")
  tab.click("10×")
  wait(6s)
  look(tab)
  expect tally_of(tab).starts_with("4 darns")
  eye = stage_of(tab).size() - vec2(5, 12)
  shaft = List.filled_by(6, k => color_of(tab, eye + vec2(-0.8, 0.6) * F32(k + 3)))
  expect shaft.all(seen => seen.b > seen.r and chroma(seen) < 30)
}

test "each scrap lies beside the cloth as a ball of its color" {
  set_time_limit(480s)
  tab = open_page()
  twin = twin_of(tab)
  look(tab)
  for slot, scrap in twin.bench.basket.scraps {
    home = share_of_ball(tab, slot)
    expect shows(tab, home, color => is_wool(color) and difference(color, scrap.dye.color) < 0.1)
  }
}

test "wool runs from the ball that's in use to the needle" {
  set_time_limit(480s)
  tab = open_page()
  twin = look_when(tab, world => world.mender.job?.stitching is not none)
  slot = twin.mender.job?.stitching?.slot else panic("it was waited for")
  wool = twin.needle.trailing_wool(twin.balls[slot])
  expect (wool[0].from - twin.balls[slot].at).length() < 0.1
  expect (wool[wool.size - 1].to - twin.needle.pose.eye).length() < 0.1
  for k in [20, 40, 60] {
    expect difference(color_of(tab, wool[k].from), twin.bench.basket.scraps[slot].dye.color) < 0.06
  }
}

test "a moth is drawn where it lands" {
  set_time_limit(480s)
  tab = open_page()
  twin = look_when(tab, world => world.moths.all.any(moth => moth.errand == :feeding))
  moth = twin.moths.all[0]
  expect twin.bench.cloth.at(stage.spot_at(moth.at)).original == 1000
  expect shows(tab, moth.at / twin.stage.size(), color => 200 > color.r > color.g > color.b + 10)
}

test "a piece that's torn out dissolves into lint, which blows away" {
  set_time_limit(480s)
  tab = open_page()
  tab.press("t")
  point_at_share(tab, vec2(0.7, 0.5))
  tab.pointer_down()
  for corner in [vec2(0.92, 0.5), vec2(0.92, 0.9), vec2(0.7, 0.9), vec2(0.7, 0.5)] {
    point_at_share(tab, corner)
  }

  // The hand stays down, so that the mender keeps away.
  inside = List.filled_by(30, k => vec2(0.75 + F32(k) * 0.004, 0.7) * stage_of(tab).size())
  look(tab)
  expect inside.any(place => is_lint(color_of(tab, place)))
  wait(3s)
  look(tab)
  expect not inside.any(place => is_lint(color_of(tab, place)))
  expect shows(tab, vec2(0.8, 0.6), is_wood)
}

test "a picture that's drawn again in part is the same as one that's drawn afresh" {
  set_time_limit(480s)
  tab = open_page()
  tab.click("Moths")
  tab.click("10×")
  wait(6s)
  look(tab)

  // Only the frame in which the tear is made gets drawn. The hand stays down, to keep the mender
  // off.
  tab.click("Tear")
  point_at_share(tab, vec2(0.2, 0.3))
  tab.set_gpu_drawing(true)
  tab.pointer_down()
  point_at_share(tab, vec2(0.38, 0.3))
  wait(100ms)
  tab.set_gpu_drawing(false)
  wait(3s)
  draw_frame(tab)

  line = List.filled_by(
    60,
    k => vec2(0.1 + F32(k) * 0.007, 0.2 + F32(k) * 0.0035) * stage_of(tab).size(),
  )
  in_part = line.map(place => color_of(tab, place))
  expect shows(tab, vec2(0.3, 0.3), is_wood)
  look(tab)
  expect line.map(place => color_of(tab, place)) == in_part
}
