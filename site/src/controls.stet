// What the viewer does with the page, kept until the next frame passes it to the world.
import shading { Camera2d, Vec2, vec2 }
import extra/gestures { Pointers }
import widgets/dialog
import widgets/shortcuts { Command, Listener }
import ./hand { Tool }
import ./lens
import ./rules/weave { Weave }
import ./world { Settings, World }

// Its places run from (0, 0) to (1, 1) across the canvas.
type Touch = press(Vec2) | drag(Vec2) | lift

var touches: List<Touch> = []
var pointers = Pointers()
var listener = Listener()
var wants_new_cloth = false
pub var tool = Tool.rub
pub var settings = Settings {}
pub var shows_hint = true

// Someone who only watches needn't look at the hint for ever.
task put_hint_away {
  await sleep(25s)
  @shows_hint = false
}

pub type Action = rub | tear | moths | new_cloth

const commands: List<Command<Action>> = [
  Command { id: :rub, label: "Rub", keys: "r" },
  Command { id: :tear, label: "Tear", keys: "t" },
  Command { id: :moths, label: "Moths", keys: "m" },
  Command { id: :new_cloth, label: "New cloth", keys: "n" },
]

pub fn run(action: Action) {
  match action {
    :rub => @tool = :rub
    :tear => @tool = :tear
    :moths => @settings.has_moths = not @settings.has_moths
    :new_cloth => ask_for_new_cloth()
  }
}

pub fn press_key(event: KeyEvent) {
  if @listener.press(event, commands) is some(id) { run(id) }
}

pub fn set_weave(weave: Weave?) { @settings.weave = weave }

pub fn set_pace(pace: Int) { @settings.pace = pace }

action ask_for_new_cloth() {
  skip if running

  detail = "This one and its darns won't be kept."
  @wants_new_cloth = await dialog.confirm("Start on a new cloth?", detail, accept: "Start again")
}

// This is true once for each time that the viewer asks.
pub fn take_wish_for_new_cloth() -> Bool { replace(edit @wants_new_cloth, false) }

fn place_of(event: PointerEvent) -> Vec2 {
  vec2(F32(event.x / max(event.width, 1.0)), F32(event.y / max(event.height, 1.0)))
}

// One pointer works on the cloth, and two move the view.
pub fn press(event: PointerEvent) {
  if event.button != 0 { return }
  @pointers.press(event)
  @touches.push(if @pointers.count() == 1 { :press(place_of(event)) } else { :lift })
  @shows_hint = false
}

pub fn move(event: PointerEvent) {
  if @pointers.move(event) is some(motion) and motion.pointer_count > 1 {
    lens.follow(motion, event.width, event.height)
  } else {
    @touches.push(:drag(place_of(event)))
  }
}

pub fn lift(event: PointerEvent) {
  @pointers.lift(event)
  @touches.push(:lift)
}

pub fn pass_touches(edit world: World, camera: Camera2d) {
  for touch in replace(edit @touches, []) {
    match touch {
      :press(share) => world.press(camera.top_left + share * camera.size, @tool)
      :drag(share) => world.hand.drag(camera.top_left + share * camera.size)
      :lift => world.hand.lift()
    }
  }
}
