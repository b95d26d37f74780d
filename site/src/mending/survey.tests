import ../helpers { wear_block }

// Each repair's count of holes and of cells.
fn repairs(cloth: Cloth) -> List<(Int, Int)> {
  find_damage(cloth).map(damage => (damage.hole_count, damage.spots.size))
}

test "a thin place is left alone until there's a hole in it, and is then mended with it" {
  var cloth = Cloth(40, 30)
  wear_block(edit cloth, 10, 10, 6, 6, amount: 500)
  expect repairs(cloth) == []
  wear_block(edit cloth, 12, 12, 2, 2)
  expect repairs(cloth) == [(1, 36)]
}

test "holes six cells apart share a repair, and holes seven apart don't" {
  var close = Cloth(40, 30), far = Cloth(40, 30)
  wear_block(edit close, 10, 10, 2, 2)
  wear_block(edit close, 17, 10, 3, 2)
  wear_block(edit far, 10, 10, 2, 2)
  wear_block(edit far, 18, 10, 3, 2)
  expect repairs(close) == [(2, 10)]
  expect repairs(far) == [(1, 4), (1, 6)]
}

test "a flap becomes an island when its last side is torn" {
  var cloth = Cloth(40, 30)
  wear_block(edit cloth, 10, 10, 5, 1)
  wear_block(edit cloth, 10, 14, 5, 1)
  wear_block(edit cloth, 10, 10, 1, 5)
  expect find_islands(cloth) == []
  wear_block(edit cloth, 14, 10, 1, 5)
  expect find_islands(cloth).size == 9
}

// A slow model of a flood fill. It adds whichever of these spots is near the group, until none is.
fn grown(first: Spot, among: [Spot], reach: Int) -> Set<Spot> {
  var group = Set.of([first]), size = 0
  while size < group.size {
    size = group.size
    for spot in among {
      if not group.has(spot) and is_within(reach, spot, group) { group.add(spot) }
    }
  }

  group
}

fn is_within(reach: Int, spot: Spot, group: Set<Spot>) -> Bool {
  for right in -reach..=reach {
    for down in -reach..=reach {
      near = Spot { x: spot.x + right, y: spot.y + down }
      if right * right + down * down <= reach * reach and group.has(near) { return true }
    }
  }

  false
}

type Place = Int where 0 <= it < 24
type Radius = Int where 0 <= it < 5

// The outline of a square or a diamond. A diamond's inside touches the rest only by its corners.
data Ring { x: Place, y: Place, radius: Radius, is_diamond: Bool, is_torn: Bool }

fn ringed(rings: [Ring]) -> Cloth {
  var cloth = Cloth(30, 22)
  for ring in rings {
    for spot in cloth.spots() {
      (right, down) = ((spot.x - 3 - ring.x).abs(), (spot.y - 3 - ring.y * 2 / 3).abs())
      distance = if ring.is_diamond { right + down } else { max(right, down) }
      if distance == ring.radius {
        cloth.wear(spot, if ring.is_torn { 1000 } else { 400 })
      }
    }
  }

  cloth
}

test "the islands are what a slow search from the hem can't reach" (rings: [Ring; 4]) {
  cloth = ringed(rings)
  left = cloth.spots().filter(spot => cloth.at(spot).strength > 0)
  attached = grown(Spot { x: 0, y: 0 }, left, 1)
  expect find_islands(cloth) == left.filter(spot => not attached.has(spot))
}

test "each hole is in one repair, with all the weak cells that chain to it" (rings: [Ring; 4]) {
  cloth = ringed(rings)
  found = find_damage(cloth)
  weak = cloth.spots().filter(spot => cloth.at(spot).strength < 700)
  for hole in weak.filter(spot => cloth.at(spot).strength == 0) {
    expect found.count(damage => damage.spots.has(hole)) == 1
  }

  for damage in found {
    group = grown(damage.spots[0], weak, 6)
    expect damage.spots.sorted_by(spot => (spot.y, spot.x)) == weak.filter(spot => group.has(spot))
    expect damage.spots.any(spot => cloth.at(spot).strength == 0)
  }
}
