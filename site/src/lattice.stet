// Evenly spaced points that cover the view and a margin around it. The wind and the scent each keep
// a list with a number for every point, in rows from the top.
import shading { Camera2d, Vec2, clamp, mix, vec2 }
import ./street

pub type Count = Int where 2 <= it <= 4096

pub type Lattice { origin: Vec2, spacing: F32, columns: Count, rows: Count }

pub fn Lattice.new(view: Camera2d, spacing: F32) -> Lattice {
  bounds = street.bounds_around(view)
  Lattice {
    origin: bounds.top_left,
    spacing,
    columns: (bounds.size.x / spacing + 2).to_int_clamped(2, 4096),
    rows: (bounds.size.y / spacing + 2).to_int_clamped(2, 4096),
  }
}

pub fn Lattice.size(self) -> Int { @columns * @rows }

pub fn Lattice.zeros(self) -> List<F32> { List.filled(@size(), 0) }

// Calls `visit` for each point that's within `radius`. It's given the point's index, and the way
// there from the center, measured in radii.
pub fn Lattice.for_each_near(self, center: Vec2, radius: F32, visit: fn(Int, Vec2)) {
  (middle, reach) = ((center - @origin) / @spacing, radius / @spacing)
  for row in span_start(middle.y - reach, @rows)..span_start(middle.y + reach, @rows) {
    for column in span_start(middle.x - reach, @columns)..span_start(middle.x + reach, @columns) {
      offset = vec2(F32(column) - middle.x, F32(row) - middle.y) / reach
      if offset.length_squared() < 1 { visit(row * @columns + column, offset) }
    }
  }
}

fn span_start(position: F32, count: Count) -> Int { position.ceil().to_int_clamped(0, count) }

// The index of the nearest point, unless the place is off the lattice.
pub fn Lattice.nearest(self, at: Vec2) -> Int? {
  column = try ((at.x - @origin.x) / @spacing).round().to_int(0, @columns - 1)
  row = try ((at.y - @origin.y) / @spacing).round().to_int(0, @rows - 1)
  row * @columns + column
}

// Blends the values of the four nearest points. Past an edge, it's the value at that edge.
pub fn Lattice.sample(self, values: [F32], at: Vec2) -> F32 {
  x = clamp((at.x - @origin.x) / @spacing, 0, F32(@columns - 1))
  y = clamp((at.y - @origin.y) / @spacing, 0, F32(@rows - 1))
  (column, row) = (x.to_int_clamped(0, @columns - 2), y.to_int_clamped(0, @rows - 2))
  (above, below) = (row * @columns + column, (row + 1) * @columns + column)
  across = x - F32(column)
  mix(
    mix(values[above], values[above + 1], across),
    mix(values[below], values[below + 1], across),
    y - F32(row),
  )
}

test "what's put near a place is read back there, and nowhere else" {
  lattice = Lattice.new(street.view_for(1.6), 2)
  var values = lattice.zeros()
  lattice.for_each_near(vec2(10, -40), 8, (index, offset) => { values[index] = offset.x })
  expect lattice.sample(values, vec2(13, -41)).is_near(0.375, 0.001)
  expect lattice.sample(values, each(vec2(21, -40), vec2(13, -52), vec2(9e9, -9e9))) == 0
}

test "two places have the same nearest point only if they're in the same square" {
  lattice = Lattice.new(street.view_for(1.6), 1)
  var seen = Set<Int>()
  for x in -90..=90 {
    for y in -110..=10 {
      at = vec2(F32(x), F32(y))
      index = lattice.nearest(at) else panic("the lattice covers the bounds")
      expect not seen.has(index)
      expect lattice.nearest(at + 0.49) == index and lattice.nearest(at - 0.49) == index
      seen.add(index)
    }
  }

  expect lattice.nearest(each(vec2(-91, 0), vec2(93, 0), vec2(0, -111), vec2(0, 13))) is none
}
