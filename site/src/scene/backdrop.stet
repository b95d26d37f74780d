// The table, the cloth and the finished darns are costly to draw and seldom change. So their
// picture is kept from frame to frame, and only the part that has changed is drawn again.
import graphics { Extent, RenderPass, Sampler, Texture }
import shading { Camera2d, black, vec2 }
import ../stage { Region }
import ../world { World }
import ./fabric { Fabric }
import ./strand

// A change to a cell shows no farther away than this, by a strand, a shadow or a frayed end.
const reach: F32 = 6

// `camera` is the one that it was last drawn with.
pub type Backdrop { pub readonly picture: Texture, camera: Camera2d? = none }

pub fn Backdrop.new(width: Extent, height: Extent) -> Backdrop {
  sampler = Sampler { repeats: false, mipmaps: false }
  picture = graphics.create_texture_by_drawing(
    width,
    height,
    black.opaque(),
    (edit _) => {},
    :rgba8,
    sampler,
  )
  Backdrop { picture }
}

// Call this after each of the world's steps.
pub fn Backdrop.refresh(edit self, world: World, camera: Camera2d) {
  if @camera != camera {
    @camera = camera
    @redraw(world, camera, Region { low: camera.top_left, high: camera.top_left + camera.size })
  } else if world.changed is some(region) {
    @redraw(world, camera, region.grown(reach))
  }
}

fn Backdrop.redraw(self, world: World, camera: Camera2d, region: Region) {
  pixel_size = camera.size.y / F32(@picture.height)
  old_cloth = Fabric { pattern: world.pattern(), size: world.stage.size(), pixel: pixel_size }
  wear = fabric.wear_map(world.bench.cloth)
  @picture.redraw(none, (edit pass) => {
    pass.camera = camera
    @confine(edit pass, region)
    pass.fill(pixel => old_cloth.color_at(wear, pixel.position_2d()))
    strand.draw(edit pass, world.patchwork.strands(region.grown(reach)), pixel_size)
  })
}

fn Backdrop.confine(self, edit pass: RenderPass, region: Region) {
  (width, height) = (@picture.width, @picture.height)
  scale = vec2(F32(width), F32(height)) / pass.camera.size
  low = (region.low - pass.camera.top_left) * scale
  high = (region.high - pass.camera.top_left) * scale + 1
  (left, top) = (low.x.to_int_clamped(0, width), low.y.to_int_clamped(0, height))
  (right, bottom) = (high.x.to_int_clamped(left, width), high.y.to_int_clamped(top, height))
  pass.set_scissor(left, top, right - left, bottom - top)
}
