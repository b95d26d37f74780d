import ../helpers { block }

type Place = Int where 0 <= it < 5

test "a mark's outline is unbroken, and passes once between each of its cells and each outside" (
  places: List<(Place, Place)>,
) {
  spots = block(0, 0, 5, 5).filter(spot => places.has((spot.x, spot.y)))
  outline = Mark(spots, Choices {}).outline
  var sides = 0
  for inside in spots {
    for outside in block(-1, -1, 7, 7) {
      if spots.has(outside) or inside.distance_squared(outside) != 1 { continue }
      side = (stage.place_of(inside) + stage.place_of(outside)) / 2
      expect outline.count(stroke => stroke.0 == side) == 1
      expect outline.count(stroke => stroke.1 == side) == 1
      sides += 1
    }
  }

  expect outline.size == sides and outline.all(((from, to)) => (to - from).length() <= 1)
}
