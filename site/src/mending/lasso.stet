// Finds the cells that a loop of chalk encloses, by flooding the table from outside it. Unlike a
// count of crossings or of turns, that keeps every lobe, even where two of them overlap.
import shading { Vec2, floor, vec2 }
import ../rules/cloth { Cloth, Spot }

// The flood runs along a net that has this many knots to a cell, each way. It has to be finer than
// the cells, or it couldn't get into a narrow notch.
const fineness = 4

// This moves a line off any knot that it runs right through. Otherwise a straight line could pass
// on one side of a knot going out and on the other coming back, and so enclose it.
const nudge = vec2(0.0031, 0.0012)

// The cells inside the hem whose middles are enclosed, once the line's ends have been joined.
pub fn enclosed(cloth: Cloth, line: [Vec2]) -> List<Spot> {
  require not line.is_empty()
  claim every spot in result { not cloth.is_in_hem(spot) }

  places = line.map(place => place * fineness + nudge)
  var net = Net.around(places)
  for k, place in places { net.cut_along(place, places[(k + 1) % places.size]) }
  is_dry = net.flood()
  cloth.spots().filter(spot => {
    cloth.can_wear(spot) and net.knot_at(spot) is some(knot) and is_dry[knot]
  })
}

// The knots are numbered row by row, from the one at `left` and `top`. Each has a string to the
// knot on its right, and one to the knot below.
data Net {
  left: Int,
  top: Int,
  width: Int,
  height: Int,
  is_cut_right: List<Bool>,
  is_cut_below: List<Bool>,
}

// A mesh of the net is named by the knot at its top left.
fn mesh_at(place: Vec2) -> (Int, Int) {
  (floor(place.x).to_int_clamped(), floor(place.y).to_int_clamped())
}

// Its outermost knots are clear of these places.
fn Net.around(places: [Vec2]) -> Net {
  var low = places[0], high = places[0]
  for place in places { (low, high) = (low.min(place), high.max(place)) }
  (left, top) = mesh_at(low)
  (right, bottom) = mesh_at(high)
  (width, height) = (right - left + 2, bottom - top + 2)
  whole = List.filled(width * height, false)
  Net { left, top, width, height, is_cut_right: whole, is_cut_below: whole }
}

fn Net.knot(self, x: Int, y: Int) -> Int { (y - @top) * @width + x - @left }

fn Net.knot_at(self, spot: Spot) -> Int? {
  (x, y) = (spot.x * fineness, spot.y * fineness)
  if 0 <= x - @left < @width and 0 <= y - @top < @height { @knot(x, y) } else { none }
}

// Goes from mesh to mesh, and cuts the string between them. So rounding can't leave a gap.
fn Net.cut_along(edit self, from: Vec2, to: Vec2) {
  var (x, y) = mesh_at(from)
  (last_x, last_y) = mesh_at(to)
  while x != last_x or y != last_y {
    (next_x, next_y) = (x + (last_x - x).clamp(-1, 1), y + (last_y - y).clamp(-1, 1))
    (column, row) = (max(x, next_x), max(y, next_y))
    meets_column_first = ((F32(column) - from.x) * (to.y - from.y)).abs()
      < ((F32(row) - from.y) * (to.x - from.x)).abs()
    if y == last_y or (x != last_x and meets_column_first) {
      @is_cut_below[@knot(column, y)] = true
      x = next_x
    } else {
      @is_cut_right[@knot(x, row)] = true
      y = next_y
    }
  }
}

// Says which knots stay dry. The end of one row leads to the start of the next, which does no harm,
// since both are outside the loop.
fn Net.flood(self) -> List<Bool> {
  var is_dry = List.filled(@width * @height, true), waiting: List<Int> = [0]
  while waiting.pop() is some(knot) {
    if not replace(edit is_dry[knot], false) { continue }
    if knot + @width < is_dry.size and not @is_cut_below[knot] { waiting.push(knot + @width) }
    if knot >= @width and not @is_cut_below[knot - @width] { waiting.push(knot - @width) }
    if knot + 1 < is_dry.size and not @is_cut_right[knot] { waiting.push(knot + 1) }
    if knot >= 1 and not @is_cut_right[knot - 1] { waiting.push(knot - 1) }
  }

  is_dry
}
