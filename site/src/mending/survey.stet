// Looking the cloth over: which places need mending, and which have come loose.
import ../rules/cloth { Cloth, Spot }

// Weak cells that are no farther apart than this share a repair.
const grouping_reach = 6

// A hole's edge is ragged, so a gap of one cell doesn't make it two holes.
const ragged_reach = 2

// The holes and thin places that one darn should cover.
pub data Damage { spots: List<Spot>, hole_count: Int }

pub fn Damage.distance_squared(self, from: Spot) -> Int {
  @spots.map(spot => spot.distance_squared(from)).min() else panic("damage has a hole in it")
}

// Finds every hole, with the thin places and other holes that are close to it. A thin place with no
// hole nearby is left to wear a while longer.
pub fn find_damage(cloth: Cloth) -> List<Damage> {
  var found = List<Damage>(), weak = Search(cloth, grouping_reach)
  for spot in cloth.spots() {
    if cloth.is_hole(spot) and not weak.has_seen(spot) {
      spots = weak.spread(spot, near => not cloth.is_sound(near))
      found.push(Damage { spots, hole_count: count_holes(cloth, spots) })
    }
  }

  found
}

fn count_holes(cloth: Cloth, spots: [Spot]) -> Int {
  var count = 0, holes = Search(cloth, ragged_reach)
  for spot in spots {
    if cloth.is_hole(spot) and not holes.has_seen(spot) {
      _ = holes.spread(spot, near => cloth.is_hole(near))
      count += 1
    }
  }

  count
}

// The cells that no longer hang together with the hem, as inside a ring that's been torn.
pub fn find_islands(cloth: Cloth) -> List<Spot> {
  var attached = Search(cloth, 1)
  _ = attached.spread(Spot { x: 0, y: 0 }, near => not cloth.is_hole(near))
  cloth.spots().filter(spot => not cloth.is_hole(spot) and not attached.has_seen(spot))
}

// Hands out each of a cloth's holes and thin places once, whole.
pub type WeakPlaces { search: Search }

pub fn WeakPlaces.new(cloth: Cloth) -> WeakPlaces {
  WeakPlaces { search: Search(cloth, ragged_reach) }
}

// The cells of the one that this spot is in, unless the spot is sound or they've been handed out.
pub fn WeakPlaces.take_at(edit self, cloth: Cloth, spot: Spot) -> List<Spot> {
  if cloth.is_sound(spot) or @search.has_seen(spot) { return [] }
  @search.spread(spot, near => not cloth.is_sound(near))
}

// A flood fill that can jump as far as its `reach`, and never visits a cell twice.
type Search { width: Int, height: Int, jumps: List<(Int, Int)>, seen: List<Bool> }

fn Search.new(cloth: Cloth, reach: Int) -> Search {
  (width, height) = (cloth.width, cloth.height)
  Search { width, height, jumps: disc(reach), seen: List.filled(width * height, false) }
}

fn Search.has_seen(self, spot: Spot) -> Bool { @seen[spot.y * @width + spot.x] }

fn Search.spread(edit self, from: Spot, can_enter: fn(Spot) -> Bool) -> List<Spot> {
  var reached: List<Spot> = [from], next = 0
  @seen[from.y * @width + from.x] = true
  while next < reached.size {
    for (right, down) in @jumps {
      near = Spot { x: reached[next].x + right, y: reached[next].y + down }
      is_on_cloth = 0 <= near.x < @width and 0 <= near.y < @height
      if is_on_cloth and not @has_seen(near) and can_enter(near) {
        @seen[near.y * @width + near.x] = true
        reached.push(near)
      }
    }

    next += 1
  }

  reached
}

// The offsets on a grid that are no longer than `radius`.
pub fn disc(radius: Int) -> List<(Int, Int)> {
  var offsets = List<(Int, Int)>()
  for down in -radius..=radius {
    for right in -radius..=radius {
      if right * right + down * down <= radius * radius { offsets.push((right, down)) }
    }
  }

  offsets
}
