// What the viewer has chosen in the bar. It's kept from one cloth to the next.
import ../hand { Tool }
import ../rules/basket { Dye }
import ../rules/grain { Grain, Role }
import ../rules/weave { Weave }
import ../world { Settings }
import ./stray

pub var current = Settings {}

pub fn set_tool(tool: Tool) { @current.tool = tool }

pub fn set_pace(pace: Int) { @current.pace = pace }

pub fn toggle_moths() { @current.has_moths = not @current.has_moths }

pub fn choose_weave(weave: Weave?) {
  @current.choices.weave = weave
  stray.note_choice()
}

pub fn choose_grain(grain: Grain?) {
  @current.choices.grain = grain
  stray.note_choice()
}

pub fn choose_wool(role: Role, dye: Dye?) {
  if role == :warp { @current.choices.warp = dye } else { @current.choices.weft = dye }
  stray.note_choice()
}
