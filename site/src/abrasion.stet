// The scuffs that a rub, a tear, a bite or a falling piece gives the cloth.
import shading { Vec2, noise, smoothstep, vec2 }
import ./mending/survey
import ./rules/bench { Scuff }
import ./rules/cloth { Cloth, Spot, full_strength }
import ./stage

// Wears a round place, most at its middle. The cloth gives way unevenly, so holes come out ragged.
pub fn scuffs_around(center: Vec2, radius: F32, force: F32) -> List<Scuff> {
  middle = stage.spot_at(center)
  survey.disc(radius.to_int_clamped(0, 20) + 1).filter_map(((right, down)) => {
    spot = Spot { x: middle.x + right, y: middle.y + down }
    place = stage.place_of(spot)
    wear =
      force * smoothstep(radius, 0, (place - center).length()) * (0.55 + 0.9 * noise(place * 0.33))
    amount = wear.round().to_int_clamped(0, full_strength)
    if amount > 0 { Scuff { spot, amount } } else { none }
  })
}

// Wears away every island, which is a piece that's cut off from the rest of the cloth.
pub fn falling_out(cloth: Cloth) -> List<Scuff> {
  survey.find_islands(cloth).map(spot => Scuff { spot, amount: full_strength })
}
