import shading { vec2 }
import ../helpers { block, loop_round }
import ../stage

test "a loop encloses the same cells whichever way it goes round, and however often" {
  once = loop_round(10, 8, 5, 4)
  closed = once + [once[0]]
  line = each(once, once.reversed(), once + once, closed + closed.reversed())
  expect enclosed(Cloth(30, 24), line) == block(10, 8, 5, 4)
}

test "a cell is in or out by its middle" {
  corners = [vec2(4.99, 5.01), vec2(8.01, 5.01), vec2(8.01, 7.99), vec2(4.99, 7.99)]
  expect enclosed(Cloth(30, 24), corners) == block(5, 6, 4, 2)
}

test "a dot, a straight line and a loop on the bare table enclose nothing" {
  line: List<Vec2> = each(
    [vec2(9, 9)],
    [vec2(4, 9), vec2(20, 9)],
    [vec2(4, 4), vec2(20, 20)],
    loop_round(-20, -5, 18, 40),
  )

  expect enclosed(Cloth(30, 24), line) == []
}

test "a loop right round the cloth encloses all but the hem" {
  expect enclosed(Cloth(30, 24), loop_round(-4, -4, 38, 32)) == block(3, 3, 24, 18)
}

test "where two lobes that turn opposite ways overlap, the cells are enclosed" {
  (first, second) = (loop_round(5, 5, 10, 6), loop_round(5, 5, 6, 10))
  cells = enclosed(Cloth(30, 24), first + [first[0], first[0]] + second.reversed())
  expect cells == block(5, 5, 10, 6) + block(5, 11, 6, 4)
}

test "a bay is left out, even if its mouth lies between two cells' middles" {
  outer = loop_round(5, 5, 14, 14)
  inner = loop_round(9, 9, 6, 6).reversed()
  line = outer + [vec2(4.5, 11.7), vec2(8.5, 11.7)] + inner + [vec2(8.5, 11.3), vec2(4.5, 11.3)]
  bay = block(9, 9, 6, 6)
  expect enclosed(Cloth(30, 24), line) == block(5, 5, 14, 14).filter(spot => not bay.has(spot))
}

// How many times a loop goes round a place.
fn turns_round(line: [Vec2], place: Vec2) -> Int {
  var angle: F32 = 0
  for k, corner in line {
    (from, to) = (corner - place, line[(k + 1) % line.size] - place)
    angle += from.cross(to).atan2(from.dot(to))
  }

  (angle / 6.2832).round().to_int_clamped()
}

fn distance_from(line: [Vec2], place: Vec2) -> F32 {
  var least: F32 = 999
  for k, from in line {
    span = line[(k + 1) % line.size] - from
    along = shading.saturate((place - from).dot(span) / max(span.length_squared(), 0.0001))
    least = min(least, (from + span * along - place).length())
  }

  least
}

fn line_through(corners: [(u8, u8)]) -> List<Vec2> {
  corners.map(((x, y)) => vec2(F32(x), F32(y)) / 7 - 4)
}

test "any scribble encloses every cell that it goes round" (corners: [(u8, u8); 9]) {
  (cloth, line) = (Cloth(30, 24), line_through(corners))
  cells = enclosed(cloth, line)
  for spot in block(3, 3, 24, 18) {
    place = stage.place_of(spot)
    if turns_round(line, place) != 0 and distance_from(line, place) > 0.001 {
      expect cells.has(spot)
    }
  }
}

test "a loop of four corners encloses no other cell that's clear of it" (corners: [(u8, u8); 4]) {
  line = line_through(corners)
  for place in enclosed(Cloth(30, 24), line).map(stage.place_of) {
    expect turns_round(line, place) != 0 or distance_from(line, place) < 0.18
  }
}
