// A stone as it's seen from the front. The field is ruled into upright columns, and a stone fills
// one unbroken stretch of each column that it covers. Heights are whole millimetres above the turf.

pub const column_mm = 10

// Every stone reaches this far into the wall.
pub const depth_mm = 360

// A millimetre of one column is 3.6 cubic centimetres of gritstone.
const grams_per_mm = 9

pub data Outline { left: Int = 0, low: List<Int>, thickness: List<Size> }
  where low.size == thickness.size and low.size >= 2

pub fn Outline.width(self) -> Int { @low.size }

// The first column past the stone.
pub fn Outline.right(self) -> Int { @left + @low.size }

pub fn Outline.middle(self) -> Int { @left + @low.size / 2 }
pub fn Outline.covers(self, column: Int) -> Bool { @left <= column < @right() }
pub fn Outline.low_at(self, column: Int) -> Int { @low[column - @left] }

pub fn Outline.high_at(self, column: Int) -> Int {
  @low[column - @left] + @thickness[column - @left]
}

pub fn Outline.lowest(self) -> Int { @low.min() else panic("an outline has columns") }
pub fn Outline.middle_height(self) -> Int { (@low_at(@middle()) + @high_at(@middle())) / 2 }
pub fn Outline.middle_thickness(self) -> Int { @thickness[@width() / 2] }
pub fn Outline.grams(self) -> Int { @thickness.sum(mm => Int(mm)) * grams_per_mm }

// How steeply the stone rises to the right, as a percentage. Its chipped ends are left out.
pub fn Outline.slope(self) -> Int {
  (first, last) = (@left + @width() / 4, @right() - 1 - @width() / 4)
  rise = (@low_at(last) + @high_at(last) - @low_at(first) - @high_at(first)) / 2
  rise * 100 / ((last - first) * column_mm)
}

// The stone's centre of gravity lies between this column and the next.
pub fn Outline.balance(self) -> Int { @left + balance_of(@thickness) }

fn balance_of(thickness: [Size]) -> Int {
  require thickness.size >= 2
  claim 0 <= result < thickness.size - 1

  var moment = 0, area = 0
  for i, mm in thickness {
    moment += i * mm
    area += mm
  }

  (moment / max(area, 1)).clamp(0, thickness.size - 2)
}

// Whether this stone is on top of the other wherever the two share a column. Stones are drawn with
// straight edges from each column to the next, so two such stones don't overlap anywhere.
pub spec fn Outline.is_clear_above(self, other: Outline) -> Bool {
  every column in @left..@right() {
    if other.covers(column) { other.high_at(column) <= @low_at(column) }
  }
}

pub spec fn Outline.is_above_turf(self) -> Bool {
  every height in @low { height >= 0 }
}

pub fn Outline.at_column(self, left: Int) -> Outline { Outline { ..self, left } }

pub fn Outline.raised(take self, mm: Int) -> Outline {
  Outline { ..self, low: @low.map(height => height + mm) }
}

pub fn Outline.centred_on(self, column: Int, height: Int) -> Outline {
  @raised(height - @middle_height()).at_column(column - @width() / 2)
}

// The stone after half a turn, in the same columns.
pub fn Outline.flipped(self) -> Outline {
  low = List.filled_by(@width(), i => -@high_at(@right() - 1 - i))
  Outline { left: @left, low, thickness: @thickness.reversed() }
}

// The corners in millimetres, along the underside and back over the top.
pub fn Outline.corners(self) -> List<(Int, Int)> {
  var corners = List<(Int, Int)>()
  for column in @left..@right() { corners.push((column * column_mm, @low_at(column))) }
  for column in reverse @left..@right() { corners.push((column * column_mm, @high_at(column))) }
  corners
}

// The stone turned about its middle, and ruled into columns again.
pub fn Outline.turned(self, degrees: F64) -> Outline {
  (sine, cosine) = (degrees.to_radians().sin(), degrees.to_radians().cos())
  corners = @corners().map(((x, y)) => {
    (across, up) = (F64(x - @middle() * column_mm), F64(y - @middle_height()))
    ((across * cosine - up * sine).round(), across * sine + up * cosine)
  })

  columns = corners.map(corner => corner.0.to_int_clamped() / column_mm)
  (first, last) = (columns.min() else 0, columns.max() else 0)
  if first == last { return self }

  spans = List.filled_by(last - first + 1, i => span_at(corners, F64((first + i) * column_mm)))
  Outline {
    left: @middle() + first,
    low: spans.map(((low, _)) => @middle_height() + low),
    thickness: spans.map(((low, high)) => Size(high - low)),
  }
}

// The lowest and highest points at which an upright line crosses a polygon.
fn span_at(corners: [(F64, F64)], x: F64) -> (Int, Int) {
  var low = F64.infinity(), high = -F64.infinity()
  for i, (x1, y1) in corners {
    (x2, y2) = corners[(i + 1) % corners.size]
    if x1 == x2 or x < min(x1, x2) or x > max(x1, x2) { continue }
    y = y1 + (y2 - y1) * (x - x1) / (x2 - x1)
    (low, high) = (min(low, y), max(high, y))
  }

  (low.round().to_int_clamped(), high.round().to_int_clamped())
}
