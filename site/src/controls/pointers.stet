// What the mouse, the fingers and the ring do on the canvas, kept until the next frame passes it to
// the world.
import browser
import shading { Camera2d }
import ../world { Settings, World }
import ./hints
import ./lens
import ./ring
import ./settings
import ./stray { is_stray }
import ./touches { Touch, Touches }

var touching = Touches()
var touches_due: List<(Touch, Settings)> = []

// A button that's let go in another window, or behind the browser's menu or its question about
// leaving, is never reported. A tool that's held still would go on working.
task end_interrupted_strokes {
  loop {
    await Window.wait_for(["blur", "contextmenu", "beforeunload"])
    @touching.interrupt()
  }
}

pub fn press(event: PointerEvent) {
  if event.button != 0 { return }
  ring.put_away()
  @touching.press(event, is_stray: is_stray(event))
  hints.hide_welcome()
}

pub fn move(event: PointerEvent) {
  pinch = @touching.move(event, is_pressed(event)) else return
  lens.follow(pinch, event.width, event.height)
}

// Whether the main button is held. A pointer's `pressure` can be 0 even then.
fn is_pressed(event: PointerEvent) -> Bool {
  buttons = browser.event_of(event.handle)?.as<MouseEvent>()?.buttons else 0
  event.touch or buttons & 1 == 1
}

// A key is never stray.
pub fn press_ring(ring_at: PointerEvent) {
  @touching.press(ring_at)
  hints.hide_welcome()
}

// The ring has a stroke only while Space is held, so it can always count as pressed.
pub fn move_ring(ring_at: PointerEvent) { _ = @touching.move(ring_at, true) }

// A mark keeps the choices as they are now, even if one is changed before the next frame.
pub fn lift(event: PointerEvent, is_cut_short: Bool = false) {
  @touching.lift(event, is_cut_short: is_cut_short)
  gather_touches(0)
}

fn gather_touches(seconds: F32) {
  for touch in @touching.step(seconds) { @touches_due.push((touch, settings.current)) }
}

pub fn pass_touches(edit world: World, camera: Camera2d, seconds: F32) {
  gather_touches(seconds)
  for (touch, chosen) in replace(edit @touches_due, []) {
    match touch {
      :press(share) => {
        hints.hide_refusal()
        world.press(camera.top_left + share * camera.size, chosen.tool)
      }
      :drag(share) => world.drag(camera.top_left + share * camera.size)
      :lift => world.complete_stroke(chosen.choices) catch why { hints.show_refusal(why) }
      :cancel => world.cancel_stroke()
    }
  }
}

pub fn drop_touches(edit world: World, seconds: F32) {
  _ = @touching.step(seconds)
  @touches_due.clear()
  world.cancel_stroke()
}
