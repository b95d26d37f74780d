// Draws the world, from the table up.
import browser
import gpu
import graphics { Frame, RenderPass, Sampler, Texture }
import shading { Camera2d, black }
import ../world { World }
import ./balls { Ball }
import ./chalk { Dash }
import ./fabric { Fabric }
import ./needle { Pose }
import ./stitches { Stitches, Unfinished }
import ./strand { Strand }
import ./table
import ./wings { Wings }

// The cloth is costly to draw and seldom changes, so its picture is kept from frame to frame, along
// with the world's revision and the camera that it shows.
pub type Scene { backdrop: Texture? = none, shown: (Int, Camera2d)? = none }

pub fn Scene.new() -> Scene { Scene {} }

pub fn Scene.draw(edit self, canvas: HTMLCanvasElement, world: World, camera: Camera2d) {
  backdrop = @fresh_backdrop(canvas, world, camera)
  pixel_size = camera.size.y / F32(backdrop.height)
  Frame.new(canvas).render_to_screen(black, (edit pass) => {
    pass.camera = camera
    pass.fill(pixel => backdrop.load(pixel.column(), pixel.row()).rgb())
    draw_work(edit pass, world, pixel_size)
    draw_balls(edit pass, world.balls, pixel_size)
    draw_strands(edit pass, world.lint.strands(), pixel_size)
    draw_moths(edit pass, world.moths.all.map(Wings.of), pixel_size)
    pass.fill_with_alpha(:multiply, pixel => table.daylight(pixel.uv).opaque())
  })
}

fn Scene.fresh_backdrop(
  edit self,
  canvas: HTMLCanvasElement,
  world: World,
  camera: Camera2d,
) -> Texture {
  (width, height) = (Int(canvas.width), Int(canvas.height))
  if @backdrop?.width != width or @backdrop?.height != height {
    sampler = Sampler { repeats: false, mipmaps: false }
    @backdrop = graphics.create_texture_by_drawing(
      width,
      height,
      black.opaque(),
      (edit _) => {},
      :rgba8,
      sampler,
    )
    @shown = none
  }

  backdrop = @backdrop else panic("it was just made")
  if @shown != (world.revision, camera) {
    @shown = (world.revision, camera)
    wear = fabric.wear_map(world.bench.cloth)
    backdrop.redraw(none, (edit pass) => {
      pass.camera = camera
      draw_cloth(edit pass, world, wear, camera.size.y / F32(height))
    })
  }

  backdrop
}

fn draw_cloth(edit pass: RenderPass, world: World, wear: Texture, pixel_size: F32) {
  old_cloth = Fabric { pattern: world.pattern(), size: world.stage.size(), pixel: pixel_size }
  pass.fill(pixel => old_cloth.color_at(wear, pixel.position_2d()))
  draw_strands(edit pass, world.patchwork.strands(), pixel_size)
}

// While the needle is in the weave it's drawn between the darn's layers, and so it goes over and
// under the same warps as its thread will.
fn draw_work(edit pass: RenderPass, world: World, pixel_size: F32) {
  pose = world.needle.pose
  job = world.mender.job else return draw_needle(edit pass, pose, pixel_size)
  draw_chalk(edit pass, chalk.dashes(job))

  unfinished = job.stitching.map(now => Unfinished { pass: now.pass, step: now.step() })
  in_hand = Stitches.of(world.bench.darn, job.plan.patch, unfinished)
  draw_strands(edit pass, in_hand.below, pixel_size)
  if pose.lift == 0 { draw_needle(edit pass, pose, pixel_size) }
  draw_strands(edit pass, in_hand.above, pixel_size)
  if pose.lift > 0 { draw_needle(edit pass, pose, pixel_size) }
  if job.stitching is some(now) {
    draw_strands(edit pass, world.needle.trailing_wool(world.balls[now.slot]), pixel_size)
  }
}

fn draw_chalk(edit pass: RenderPass, dashes: [Dash]) {
  pass.draw_quads(
    gpu.Buffer.of(dashes),
    :alpha,
    dash => dash.quad(),
    (pixel, _) => chalk.color_at(pixel.position_2d(), pixel.uv),
  )
}

fn draw_needle(edit pass: RenderPass, pose: Pose, pixel_size: F32) {
  pass.draw_quads(
    gpu.Buffer.of([pose]),
    :premultiplied,
    held => held.quad(),
    (pixel, held) => held.color_at(pixel.position_2d(), pixel_size),
  )
}

fn draw_strands(edit pass: RenderPass, strands: [Strand], pixel_size: F32) {
  pass.draw_quads(
    gpu.Buffer.of(strands),
    :premultiplied,
    piece => piece.quad(),
    (pixel, piece) => piece.color_at(pixel.position_2d(), pixel_size),
  )
}

fn draw_balls(edit pass: RenderPass, all: [Ball], pixel_size: F32) {
  pass.draw_quads(
    gpu.Buffer.of(all),
    :premultiplied,
    ball => ball.quad(),
    (pixel, ball) => ball.color_at(pixel.position_2d(), pixel_size),
  )
}

fn draw_moths(edit pass: RenderPass, all: [Wings], pixel_size: F32) {
  pass.draw_quads(
    gpu.Buffer.of(all),
    :premultiplied,
    moth => moth.quad(),
    (pixel, moth) => moth.color_at(pixel.position_2d(), pixel_size),
  )
}
