// Draws the world, from the table up.
import browser
import graphics { Frame, RenderPass }
import shading { Camera2d, black }
import ../world { World }
import ./backdrop { Backdrop }
import ./balls
import ./chalk
import ./needle
import ./stitches { Stitches, Unfinished }
import ./strand
import ./table
import ./wings { Wings }

// What's kept on the GPU between the frames of one world.
pub type Scene { backdrop: Backdrop? = none }

pub fn Scene.new() -> Scene { Scene {} }

pub fn Scene.draw(edit self, canvas: HTMLCanvasElement, world: World, camera: Camera2d) {
  (width, height) = (Int(canvas.width), Int(canvas.height))
  if @backdrop?.picture.width != width or @backdrop?.picture.height != height { @backdrop = none }
  var kept = @backdrop.take() else Backdrop(width, height)
  kept.refresh(world, camera)
  @backdrop = kept

  (picture, pixel_size) = (kept.picture, camera.size.y / F32(height))
  Frame.new(canvas).render_to_screen(black, (edit pass) => {
    pass.camera = camera
    pass.fill(pixel => picture.load(pixel.column(), pixel.row()).rgb())

    // The mark in hand is covered as it's darned, but no wool hides one that's waiting.
    in_hand = if world.mender.has_mark_in_hand() { 1 } else { 0 }
    chalk.draw_marks(edit pass, world.mender.marks[..in_hand])
    draw_work(edit pass, world, pixel_size)
    chalk.draw_marks(edit pass, world.mender.marks[in_hand..])
    chalk.draw_line(edit pass, world.hand.line)
    balls.draw(edit pass, world.balls, pixel_size)
    strand.draw(edit pass, world.lint.strands(), pixel_size)
    wings.draw(edit pass, world.moths.all.map(Wings.of), pixel_size)
    pass.fill_with_alpha(:multiply, pixel => table.daylight(pixel.uv).opaque())
  })
}

// While the needle is in the weave it's drawn between the darn's layers, and so it goes over and
// under the same warps as its thread will.
fn draw_work(edit pass: RenderPass, world: World, pixel_size: F32) {
  pose = world.needle.pose
  job = world.mender.job else return needle.draw(edit pass, pose, pixel_size)
  chalk.draw(edit pass, chalk.dashes(job))

  unfinished = job.stitching.map(now => Unfinished { pass: now.pass, step: now.step() })
  in_hand = Stitches.of(world.bench.darn, job.plan.patch, unfinished)
  strand.draw(edit pass, in_hand.below, pixel_size)
  if pose.lift == 0 { needle.draw(edit pass, pose, pixel_size) }
  strand.draw(edit pass, in_hand.above, pixel_size)
  if pose.lift > 0 { needle.draw(edit pass, pose, pixel_size) }
  if job.stitching is some(now) {
    strand.draw(edit pass, world.needle.trailing_wool(world.balls[now.slot]), pixel_size)
  }
}
