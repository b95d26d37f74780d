// The bar's choices for the next mark: which way its warp runs, and its two wools.
import widgets/menus
import ./controls/settings
import ./rules/basket { Dye }
import ./rules/grain { Grain, Role }

// They're there with any tool, so that choosing Chalk doesn't resize the bar.
pub view ChalkChoices() {
  is_off = settings.current.tool != :chalk

  <div class="choices" role="group" aria-label="Chalk's choices">
    <Direction chosen={settings.current.choices.grain} is_off={is_off}/>
    <Wool role={:warp} title="Warp" chosen={settings.current.choices.warp} is_off={is_off}/>
    <Wool role={:weft} title="Weft" chosen={settings.current.choices.weft} is_off={is_off}/>
  </div>
}

view Direction(chosen: Grain?, is_off: Bool) {
  <menus.Select class="direction" aria-label="Warp direction" disabled={is_off}>
    view label() { <Slant grain={chosen}/> }
    <menus.Option selected={chosen is none} on.click={settings.choose_grain(none)}>
      <Slant grain={none}/>
    </menus.Option>
    for choice in Grain.all {
      <menus.Option selected={chosen == choice} on.click={settings.choose_grain(choice)}>
        <Slant grain={choice}/>
      </menus.Option>
    }
  </menus.Select>
}

view Slant(grain: Grain?) {
  if grain is some(on) {
    <svg class="slant" viewBox="-30 -30 60 60" aria-hidden="true">
      <line x1={-on.right} y1={-on.down} x2={on.right} y2={on.down}/>
    </svg>
    if on.is_straight() { "{on.name}" } else { "{on.name.replace("_", " ")}°" }
  } else {
    "any direction"
  }
}

view Wool(role: Role, title: Str, chosen: Dye?, is_off: Bool) {
  <menus.Select class="wool" aria-label="{title} wool" disabled={is_off}>
    view label() {
      "{title} "
      if chosen is some(dye) {
        <Swatch dye={dye}/>
        <span class="sr-only">{dye.name}</span>
      } else {
        "any"
      }
    }
    <menus.Option selected={chosen is none} on.click={settings.choose_wool(role, none)}>
      "any"
    </menus.Option>
    for dye in Dye.all {
      <menus.Option selected={chosen == dye} on.click={settings.choose_wool(role, dye)}>
        <Swatch dye={dye}/>{dye.name}
      </menus.Option>
    }
  </menus.Select>
}

view Swatch(dye: Dye) {
  (red, green, blue) = (dye.color >> 16, (dye.color >> 8) & 255, dye.color & 255)

  <span class="swatch" style.background-color="rgb({red} {green} {blue})"></span>
}
