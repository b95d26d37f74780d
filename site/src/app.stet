// The page: it runs the world and draws it on each frame.
import browser
import gpu
import graphics
import router
import shading { Vec2, vec2 }
import widgets/dialog { ConfirmDialog }
import widgets/tooltips { Tooltips }
import ./controls/actions
import ./controls/pointers
import ./controls/settings
import ./controls/lens
import ./report
import ./controls/ring { Ring }
import ./scene/scene { Scene }
import ./stage { Stage }
import ./toolbar { Toolbar }
import ./world { World }

// Every visit opens on the same wools.
pub const first_seed = 3

var screen: HTMLCanvasElement? = none
var has_gpu: Bool? = none
var is_scene_lost = false
var is_cloth_worked_on = false
var can_take_out = false
var activity = ""
var tally = ""

// A browser may take its GPU away, as after a long sleep, and then have none for a while.
task find_gpu {
  loop {
    @has_gpu = await gpu.start()
    if @has_gpu == true {
      await gpu.lost()
      @has_gpu = none
      @is_scene_lost = true
    }

    await sleep(2s)
  }
}

// Nothing is saved, so the browser asks before a cloth that the viewer has worked on is lost.
task guard_cloth {
  run while @is_cloth_worked_on and not actions.wants_new_cloth

  await router.ask_before_leaving("Leave this cloth? It won't be kept.")
}

fn size_of(canvas: HTMLCanvasElement) -> Vec2 {
  vec2(F32(max(canvas.client_width, 1)), F32(max(canvas.client_height, 1)))
}

fn lay_cloth(canvas: HTMLCanvasElement, number: Size, seed: Int) -> World {
  claim if settings.current.choices.weave is some(wanted) { result.bench.darn.weave == wanted }

  world =
    World(Stage.for_window(size_of(canvas)), number, seed, weave: settings.current.choices.weave)
  @tally = report.tally(world)
  world
}

// While the cloth can't be seen, nothing wears it, marks it or takes a darn out of it.
fn ignore_viewer(edit world: World, seconds: F32) {
  pointers.drop_touches(edit world, seconds)
  _ = actions.collect_take_out()
}

// The world keeps nothing on the GPU, so it's still there after that has been lost and found.
task play {
  run while @screen is some(canvas)

  var last_frame = await Window.next_frame()
  var world = lay_cloth(canvas, 0, first_seed)
  var scene = Scene()
  loop {
    // A hidden tab gets no frames, so the gap is limited.
    now = await Window.next_frame()
    seconds = F32(min(now - replace(edit last_frame, now), 100.0) / 1000.0)
    if @has_gpu != true {
      ignore_viewer(edit world, seconds)
      continue
    }

    if replace(edit @is_scene_lost, false) {
      // A hidden tab may have had no frame while the GPU was away.
      ignore_viewer(edit world, 0)
      scene = Scene()
    }

    if actions.collect_new_cloth() {
      world = lay_cloth(canvas, world.number + 1, Random.below(1_000_000))
      scene = Scene()
    }

    camera = lens.camera(world.stage.camera(size_of(canvas)))
    pointers.pass_touches(edit world, camera, seconds)
    world.step(seconds, settings.current, takes_out: actions.collect_take_out())
    graphics.resize_to_display(canvas)
    scene.draw(canvas, world, camera)

    @is_cloth_worked_on = world.is_worked_on
    @can_take_out = world.patchwork.can_take_out()
    @activity = report.activity(world, tool: settings.current.tool)
    if world.changed is not none { @tally = report.tally(world) }
  }
}

view Page() {
  <main class="dark" on.keydown={actions.press_key(event)}>
    <div class="worktable" class.bare={@has_gpu == false}>
      <canvas
        role="img"
        aria-label="An old cloth on a table. Drag across it to wear holes or to chalk shapes, which are darned in bright wool."
        on.mount={@screen = element}
        on.pointerdown={pointers.press(event)}
        on.pointermove={pointers.move(event)}
        on.pointerup={pointers.lift(event)}
        on.pointerleave={pointers.lift(event, is_cut_short: true)}
        on.pointercancel={pointers.lift(event, is_cut_short: true)}
        on.wheel={lens.turn_wheel(event)}
        tabindex="0"
        on.keydown={ring.press_key(event)}
        on.keyup={ring.lift_key(event)}
        on.blur={ring.put_away()}
      ></canvas>
      <Ring/>
      if @is_scene_lost {
        <p class="notice">"Waiting for the graphics to come back. Your cloth is still here."</p>
      } else if @has_gpu == false {
        <p class="notice">"This page needs WebGPU."</p>
      }
    </div>
    <Toolbar
      activity={@activity}
      tally={@tally}
      can_take_out={@can_take_out}
      has_picture={not @is_scene_lost and @has_gpu != false}
    />
    <Tooltips/>
    <ConfirmDialog/>
  </main>
}
