// Where things lie on the table. Places are measured in cells, from the middle of the cloth's
// first.
import shading { Camera2d, Vec2, noise, vec2 }
import ./rules/basket { Slot, slot_count }
import ./rules/cloth { Side, Spot }

// The room that's left round the cloth, and along the side where the wool is.
const margin: F32 = 5
const shelf: F32 = 15

// The cloth's size. The wool lies to the right of it in a wide window, and otherwise below it.
pub data Stage { width: Side, height: Side, is_wide: Bool = true }

// Cuts a cloth to suit a window of this many pixels. A small window gets fewer threads.
pub fn Stage.for_window(window: Vec2) -> Stage {
  pixels_per_cell = max((window.x * window.y / 12500).sqrt(), 6)
  var room = window / pixels_per_cell - 2 * margin
  is_wide = room.x > room.y
  if is_wide { room.x -= shelf } else { room.y -= shelf }
  Stage {
    width: room.x.to_int_clamped(40, cloth.max_side),
    height: room.y.to_int_clamped(40, cloth.max_side),
    is_wide,
  }
}

pub fn Stage.size(self) -> Vec2 { vec2(F32(@width), F32(@height)) }

// The cloth and the wool, with their margin.
pub fn Stage.bounds(self) -> Camera2d {
  beside = if @is_wide { vec2(shelf, 0) } else { vec2(0, shelf) }
  Camera2d { top_left: vec2(-margin, -margin) - 0.5, size: @size() + beside + 2 * margin }
}

// The way from the cloth toward the wool.
pub fn Stage.outward(self) -> Vec2 {
  if @is_wide { vec2(1, 0) } else { vec2(0, 1) }
}

// The balls of wool lie in a staggered row.
pub fn Stage.home_of(self, slot: Slot) -> Vec2 {
  out = margin + shelf / 2 - 1.2 + (F32(slot % 2) - 0.5) * 4.6
  along = (F32(slot) + 0.5) / F32(slot_count)
  if @is_wide {
    vec2(@size().x + out, @size().y * along)
  } else {
    vec2(@size().x * along, @size().y + out)
  }
}

// Shows the whole stage in the middle of a window.
pub fn Stage.camera(self, window: Vec2) -> Camera2d {
  whole = @bounds()
  size = window * max(whole.size.x / window.x, whole.size.y / window.y)
  Camera2d { top_left: whole.top_left + (whole.size - size) / 2, size }
}

pub fn place_of(spot: Spot) -> Vec2 { vec2(F32(spot.x), F32(spot.y)) }

pub fn spot_at(place: Vec2) -> Spot {
  Spot { x: place.x.round().to_int_clamped(), y: place.y.round().to_int_clamped() }
}

// A rectangle of the table.
pub data Region { low: Vec2, high: Vec2 }

pub fn Region.has(self, place: Vec2) -> Bool {
  @low.x <= place.x <= @high.x and @low.y <= place.y <= @high.y
}

pub fn Region.grown(self, by: F32) -> Region { Region { low: @low - by, high: @high + by } }

// An old cloth doesn't lie square, so each place on it is drawn this far from where it belongs.
pub fn sag(place: Vec2) -> Vec2 {
  (vec2(noise(place * 0.06), noise(place * 0.06 + 31)) - 0.5) * 1.1
}
