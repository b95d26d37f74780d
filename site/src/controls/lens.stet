// Looking closer, by the wheel, two fingers, the keys or the buttons.
import shading { Camera2d, vec2 }
import extra/gestures { Motion }
import extra/zoomable/buttons { Buttons }
import extra/zoomable/zoom { Extent, Zoom }

const closest = 6.0

// A key or a button has no place in the window, so it acts on a frame of any size.
const nominal_size = 1000.0

var part = Zoom.new()

pub fn follow(motion: Motion, width: F64 = nominal_size, height: F64 = nominal_size) {
  @part.follow(motion, Extent.new(width, width), Extent.new(height, height), closest)
}

pub fn turn_wheel(event: PointerEvent) {
  event.prevent_default()
  follow(gestures.wheel(event, always_zooms: true), event.width, event.height)
}

pub fn press_key(event: KeyEvent) {
  if gestures.key(event, nominal_size, nominal_size) is some(motion) { follow(motion) }
}

// The part of the whole view that's being looked at.
pub fn camera(whole: Camera2d) -> Camera2d {
  size = whole.size / F32(@part.scale)
  middle = whole.top_left + vec2(F32(@part.x), F32(@part.y)) * whole.size
  Camera2d { top_left: middle - size / 2, size }
}

pub view ZoomButtons() {
  <div class="zooming">
    <Buttons
      can_zoom_in={@part.scale < closest}
      can_zoom_out={@part.scale > 1.0}
      on.zoom={follow(Motion { x: nominal_size / 2.0, y: nominal_size / 2.0, scale: value })}
    />
  </div>
}
