// The cloth is a grid of cells, each as wide as one darning thread.

pub const max_side = 160

// This many cells along each edge never wear, so even the largest hole has something to anchor in.
pub const hem = 3

pub const full_strength = 1000

// A cell that's weaker than this is too thin to hold a thread. At 0 it's a hole.
pub const sound_strength = 700

pub type Side = Int where 16 <= it <= max_side
pub type Strength = Int where 0 <= it <= full_strength

// A cell's column and row. It may be off the cloth.
pub data Spot { x: Int, y: Int }

pub fn Spot.distance_squared(self, other: Spot) -> Int {
  (@x - other.x).pow(2) + (@y - other.y).pow(2)
}

// `strength` counts every layer, and `original` is what's left of the old fabric at the bottom.
pub data Cell { strength: Strength, original: Strength, is_darned: Bool = false }
  where original <= strength

pub spec fn Cell.is_worn_from(self, before: Cell, amount: Int) -> Bool {
  @strength == max(before.strength - amount, 0)
    and @original == min(before.original, @strength)
    and @is_darned == before.is_darned
}

pub spec fn Cell.is_darned_from(self, before: Cell) -> Bool {
  @strength == full_strength and @original == before.original and @is_darned
}

// Whether this is what's left of a `darned` cell once the darn is out, given what lay `beneath` it.
pub spec fn Cell.is_bared_from(self, darned: Cell, beneath: Cell) -> Bool {
  @strength == min(beneath.strength, darned.strength)
    and @original == min(darned.original, @strength)
    and @is_darned == beneath.is_darned
}

// Rows are `max_side` apart whatever the width, which keeps the proofs' arithmetic linear.
pub type Cloth { pub readonly width: Side, pub readonly height: Side, cells: List<Cell> }
  claim @cells.size == max_side * @height
  // The hem never wears, so there's always something to anchor in.
  claim every spot: Spot {
    if @has(spot) and @is_in_hem(spot) { @at(spot).strength == full_strength }
  }
  claim every method { @width == old @width and @height == old @height }

// The width is written out, so that the claims don't take it from the code that they judge.
pub spec fn Cloth.is_in_hem(self, spot: Spot) -> Bool {
  spot.x < 3 or spot.y < 3 or spot.x >= @width - 3 or spot.y >= @height - 3
}

fn index_of(spot: Spot) -> Int { spot.y * max_side + spot.x }

pub fn Cloth.new(width: Side, height: Side) -> Cloth {
  whole = Cell { strength: full_strength, original: full_strength }
  Cloth { width, height, cells: List.filled(max_side * height, whole) }
}

pub fn Cloth.has(self, spot: Spot) -> Bool { 0 <= spot.x < @width and 0 <= spot.y < @height }

pub fn Cloth.can_wear(self, spot: Spot) -> Bool {
  hem <= spot.x < @width - hem and hem <= spot.y < @height - hem
}

// Off the cloth there's nothing, just as in a hole.
pub fn Cloth.at(self, spot: Spot) -> Cell {
  if @has(spot) { @cells[index_of(spot)] } else { Cell { strength: 0, original: 0 } }
}

pub fn Cloth.is_hole(self, spot: Spot) -> Bool { @at(spot).strength == 0 }

pub fn Cloth.is_sound(self, spot: Spot) -> Bool {
  claim if result { @has(spot) and not @is_hole(spot) }
  claim result == (100 * @at(spot).strength >= 70 * full_strength)

  @at(spot).strength >= sound_strength
}

// All of the cloth's spots, row by row.
pub fn Cloth.spots(self) -> List<Spot> {
  List.filled_by(@width * @height, k => Spot { x: k % @width, y: k / @width })
}

pub fn Cloth.wear(edit self, spot: Spot, amount: Strength) {
  claim @at(spot).is_worn_from(old @at(spot), if @is_in_hem(spot) { 0 } else { amount })
  claim every other: Spot { other == spot or @at(other) == (old self).at(other) }

  if not @can_wear(spot) { return }
  edit cell = @cells[index_of(spot)]
  strength = max(cell.strength - amount, 0)
  cell = Cell { ..cell, strength, original: min(cell.original, strength) }
}

// Records which spots a finished darn covers.
pub fn Cloth.cover(edit self, is_covered: pure fn(Spot) -> Bool) {
  claim every spot: Spot {
    @is_sound(spot) == ((old self).is_sound(spot) or (@has(spot) and is_covered(spot)))
  }

  claim every spot: Spot {
    before = (old self).at(spot)
    if @has(spot) and is_covered(spot) {
      @at(spot).is_darned_from(before)
    } else {
      @at(spot) == before
    }
  }

  for index, edit cell in @cells {
    if is_covered(Spot { x: index % max_side, y: index / max_side }) {
      cell = Cell { ..cell, strength: full_strength, is_darned: true }
    }
  }
}

// Goes back to the cloth that lay beneath the last darn, but keeps any wear that's deeper. Returns
// the holes that have reopened.
pub fn Cloth.uncover(edit self, beneath: Cloth) -> List<Spot> {
  proved require beneath.width == @width and beneath.height == @height
  claim every spot: Spot {
    @at(spot).is_bared_from((old self).at(spot), beneath.at(spot))
  }

  claim every spot: Spot {
    result.has(spot) == (@is_hole(spot) and not (old self).is_hole(spot))
  }

  var reopened = List<Spot>()
  for index, edit cell in @cells {
    (spot, under) = (Spot { x: index % max_side, y: index / max_side }, beneath.cells[index])
    if beneath.has(spot) and under.strength == 0 and cell.strength > 0 { reopened.push(spot) }
    strength = min(cell.strength, under.strength)
    cell = Cell { strength, original: min(cell.original, strength), is_darned: under.is_darned }
  }

  reopened
}

// How much of the cloth inside the hem still shows the old fabric, rounded down.
pub fn Cloth.original_percent(self) -> Int {
  inside = @spots().filter(spot => @can_wear(spot))
  100 * inside.count(spot => not @at(spot).is_darned and not @is_hole(spot)) / inside.size
}
