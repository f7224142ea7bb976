// Why a line that shares a point with a solid is always found to touch it.
part of solids

// One point, given twice: as a weighted average of a line's ends, and of three corners of a shape.
// Every point of a convex shape is such an average, and whole weights keep it exact.
pub spec data Meeting { from: Int, to: Int, a: Int, b: Int, c: Int }

spec fn Meeting.holds(self, from: Point, to: Point, a: Point, b: Point, c: Point) -> Bool {
  @from >= 0
    and @to >= 0
    and @a >= 0
    and @b >= 0
    and @c >= 0
    and @from + @to == @a + @b + @c
    and @from + @to > 0
    and @from * from.x + @to * to.x == @a * a.x + @b * b.x + @c * c.x
    and @from * from.y + @to * to.y == @a * a.y + @b * b.y + @c * c.y
}

// If a line has a point in common with the bowl, its inside, the top or the stem, it's a touch.
pub proof fn nothing_slips_through(
  from: Point,
  to: Point,
  teacup: Point,
  corners: [Point],
  a: Point,
  b: Point,
  c: Point,
  at: Meeting,
) {
  require at.holds(from, to, a, b, c), are_among(a, b, c, corners)
  claim if corners == bowl(teacup) { Solid.cup.is_touched(from, to, teacup) }
  claim if corners == table_top(teacup) or corners == stem(teacup) {
    Solid.table.is_touched(from, to, teacup)
  }

  if is_convex(corners) { is_found(from, to, corners, a, b, c, at) }
}

spec fn are_among(a: Point, b: Point, c: Point, corners: [Point]) -> Bool {
  corners.has(a) and corners.has(b) and corners.has(c)
}

// How far a point is to the left of a line, times the line's length.
spec fn side(point: Point, from: Point, to: Point) -> Int {
  (to.x - from.x) * (point.y - from.y) - (to.y - from.y) * (point.x - from.x)
}

// No corner is outside any edge, where the corners go clockwise.
spec fn is_convex(corners: [Point]) -> Bool {
  every i in 0..corners.size {
    every corner in corners {
      side(corner, corners[i], corners[(i + 1) % corners.size]) <= 0
    }
  }
}

proof fn is_found(
  from: Point,
  to: Point,
  corners: [Point],
  a: Point,
  b: Point,
  c: Point,
  at: Meeting,
) {
  require at.holds(from, to, a, b, c), are_among(a, b, c, corners), is_convex(corners)
  claim touches(from, to, corners)

  averages_overlap(at, from.x, to.x, a.x, b.x, c.x)
  averages_overlap(at, from.y, to.y, a.y, b.y, c.y)
  no_line_parts_them(from, to, a, b, c, at, from, to)
  prove every i in 0..corners.size {
    side(from, corners[i], corners[(i + 1) % corners.size]) <= 0
      or side(to, corners[i], corners[(i + 1) % corners.size]) <= 0
  } by {
    no_line_parts_them(from, to, a, b, c, at, corners[i], corners[(i + 1) % corners.size])
  }
}

proof fn no_line_parts_them(
  from: Point,
  to: Point,
  a: Point,
  b: Point,
  c: Point,
  at: Meeting,
  p: Point,
  q: Point,
) {
  require at.holds(from, to, a, b, c)
  claim min(side(from, p, q), side(to, p, q))
    <= max(side(a, p, q), max(side(b, p, q), side(c, p, q)))
  claim max(side(from, p, q), side(to, p, q))
    >= min(side(a, p, q), min(side(b, p, q), side(c, p, q)))

  averages_overlap(
    at,
    side(from, p, q),
    side(to, p, q),
    side(a, p, q),
    side(b, p, q),
    side(c, p, q),
  )
}

proof fn averages_overlap(at: Meeting, from: Int, to: Int, a: Int, b: Int, c: Int) {
  require at.from >= 0 and at.to >= 0 and at.a >= 0 and at.b >= 0 and at.c >= 0
  require at.from + at.to == at.a + at.b + at.c and at.from + at.to > 0
  require at.from * from + at.to * to == at.a * a + at.b * b + at.c * c
  claim min(from, to) <= max(a, max(b, c)) and max(from, to) >= min(a, min(b, c))
}
