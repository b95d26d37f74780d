// The things that have both a button and a shortcut.
import widgets/dialog
import widgets/shortcuts { Command, Listener }
import ./settings

pub table Action | label: Str  | letter: Str | tip: Str {
  rub            | "Rub"       | "R"         | "Wear the cloth thin"
  tear           | "Tear"      | "T"         | "Rip a line through it"
  chalk          | "Chalk"     | "C"         | "Draw round a shape to darn"
  moths          | "Moths"     | "M"         | "Let moths eat the cloth"
  take_out       | "Take out"  | "U"         | "Take out the last darn"
  new_cloth      | "New cloth" | "N"         | "Start again on another fabric"
}

const commands: List<Command<Action>> =
  Action.all.map(id => Command { id, label: id.label, keys: id.letter.lower_ascii() })

var listener = Listener()

// These two change the world, so they wait for the next frame.
var wants_take_out = false
pub var wants_new_cloth = false

pub fn run(action: Action) {
  match action {
    :rub => settings.set_tool(:rub)
    :tear => settings.set_tool(:tear)
    :chalk => settings.set_tool(:chalk)
    :moths => settings.toggle_moths()
    :take_out => @wants_take_out = true
    :new_cloth => ask_for_new_cloth()
  }
}

// Returns whether the key is a shortcut.
pub fn press_key(event: KeyEvent) -> ignorable Bool {
  id = @listener.press(event, commands) else return false
  if not event.repeat { run(id) }
  true
}

action ask_for_new_cloth() {
  skip if running

  detail = "This one and its darns won't be kept."
  @wants_new_cloth = await dialog.confirm("Start on a new cloth?", detail, accept: "Start again")
}

// Each of these is true once for each time that the viewer asks.
pub fn collect_take_out() -> Bool { replace(edit @wants_take_out, false) }
pub fn collect_new_cloth() -> Bool { replace(edit @wants_new_cloth, false) }
