// The walnut table that everything lies on, and the light from the window.
import shading { Rgb, Vec2, abs, floor, fract, noise, rgb, sin, smoothstep, vec2 }

// The light comes from the top left, so a shadow falls this way for each cell of height.
pub const shadow_fall = vec2(0.55, 0.8)

pub fn wood(at: Vec2) -> Rgb {
  planks = (at.y + 12) / 31
  along = vec2(at.x + floor(planks) * 57, at.y)
  rings = sin(at.y * 1.1 + noise(along * vec2(0.017, 0.09)) * 34)
  pores = noise(along * vec2(0.25, 5)) * 0.6 + noise(along * vec2(0.03, 1.2)) * 0.7
  joint = smoothstep(0.5, 0.492, abs(fract(planks) - 0.5))
  rgb(0.022, 0.011, 0.007).mix(rgb(0.062, 0.032, 0.017), pores * 0.8 + rings * 0.14)
    * (0.4 + 0.6 * joint)
}

// The light on a part of the picture, which is warmest and brightest toward the window.
pub fn daylight(uv: Vec2) -> Rgb {
  rgb(1, 1, 0.98).mix(rgb(0.7, 0.7, 0.76), smoothstep(0.25, 1.05, (uv - vec2(0.4, 0.3)).length()))
}
