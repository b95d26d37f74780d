// What the viewer does with the page, kept until the next frame passes it to the world.
import shading { Camera2d, Vec2, vec2 }
import ./hand { Tool }
import ./world { World }

// Its places run from (0, 0) to (1, 1) across the canvas.
type Touch = press(Vec2) | drag(Vec2) | lift

var touches: List<Touch> = []
var tool = Tool.rub

fn place_of(event: PointerEvent) -> Vec2 {
  vec2(F32(event.x / max(event.width, 1.0)), F32(event.y / max(event.height, 1.0)))
}

pub fn press(event: PointerEvent) {
  if event.button == 0 { @touches.push(:press(place_of(event))) }
}

pub fn move(event: PointerEvent) { @touches.push(:drag(place_of(event))) }

pub fn lift() { @touches.push(:lift) }

pub fn pass_touches(edit world: World, camera: Camera2d) {
  for touch in replace(edit @touches, []) {
    match touch {
      :press(share) => world.press(camera.top_left + share * camera.size, @tool)
      :drag(share) => world.hand.drag(camera.top_left + share * camera.size)
      :lift => world.hand.lift()
    }
  }
}
