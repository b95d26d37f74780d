// The page: it runs the world and draws it on each frame.
import browser
import gpu
import graphics
import shading { Vec2, vec2 }
import ./controls
import ./scene/scene { Scene }
import ./stage { Stage }
import ./world { World }

// Every visit opens on the same wools.
const first_seed = 3

var screen: HTMLCanvasElement? = none
var has_gpu: Bool? = none

// A browser may take its GPU away, as after a long sleep, and then have none for a while.
task find_gpu {
  loop {
    @has_gpu = await gpu.start()
    if @has_gpu == true {
      await gpu.lost()
      @has_gpu = none
    }

    await sleep(2s)
  }
}

fn size_of(canvas: HTMLCanvasElement) -> Vec2 {
  vec2(F32(max(canvas.client_width, 1)), F32(max(canvas.client_height, 1)))
}

task play {
  run while @has_gpu == true and @screen is some(canvas)

  var world = World(Stage.for_window(size_of(canvas)), 0, first_seed)
  var scene = Scene(), last_frame = await Window.next_frame()
  loop {
    now = await Window.next_frame()
    camera = world.stage.camera(size_of(canvas))
    controls.pass_touches(edit world, camera)

    // A hidden tab gets no frames, so the gap is limited.
    world.step(F32(min(now - last_frame, 100.0) / 1000.0))
    last_frame = now
    graphics.resize_to_display(canvas)
    scene.draw(canvas, world, camera)
  }
}

view Page() {
  <main>
    <canvas
      role="img"
      aria-label="An old cloth on a table. Drag across it to wear holes, which are darned in bright wool."
      on.mount={@screen = element}
      on.pointerdown={controls.press(event)}
      on.pointermove={controls.move(event)}
      on.pointerup={controls.lift()}
      on.pointercancel={controls.lift()}
    ></canvas>
    if @has_gpu == false { <p>"This page needs WebGPU."</p> }
  </main>
}
