import ./model_set { beside }

const handle = Point { x: 350_000, y: 150_000 }

// The line's ends are in millimeters from the handle.
fn touched(from: (Int, Int), to: (Int, Int)) -> List<Solid> {
  (start, end) = (beside(handle, from.0, from.1), beside(handle, to.0, to.1))
  Solid.all.filter(solid => solid.is_touched(start, end, handle))
}

test touched {
  (0, 0), (0, -30)       => [:table]
  (0, 0), (0, -25)       => [:table]
  (0, 0), (0, -24)       => []
  (-20, -25), (-12, -25) => [:table]
  (-20, -25), (-13, -25) => []
  (-22, -15), (-2, -35)  => [:table]
  (-23, -15), (-3, -35)  => []
  (0, -100), (36, -100)  => [:table]
  (0, -100), (35, -100)  => []
  (0, -145), (30, -145)  => []
  (0, 9), (13, 9)        => []
  (0, 16), (14, 16)      => [:cup]
  (30, 0), (40, 0)       => [:cup]
  (30, 0), (30, 0)       => [:cup]
  (0, 0), (70, 0)        => [:cup]
  (30, 17), (47, 80)     => []
  (30, 0), (30, -30)     => [:cup, :table]
}

fn check_line(from: Point, to: Point) {
  expect Solid.cup.is_touched(from, to, handle) == model_set.touches_the_cup((from, to), handle)
  expect Solid.table.is_touched(from, to, handle) == model_set.touches_the_table((from, to), handle)
}

test "a line that grazes a corner, runs along an edge or misses by a micrometer is judged exactly" {
  outlines = model_set.bowl(handle) + model_set.top_and_stem(handle)
  var points = List<Point>()
  for (from, to) in outlines {
    // Each edge's ends, its middle, and a point on its line beyond each end.
    for halves in -1..=3 {
      (x, y) = (from.x + (to.x - from.x) * halves / 2, from.y + (to.y - from.y) * halves / 2)
      for across in -1..=1 {
        for up in -1..=1 { points.push(Point { x: x + across, y: y + up }) }
      }
    }
  }

  for from in points {
    for to in points { check_line(from, to) }
  }
}

test "any line near the cup touches the same solids as in the model" (
  from: (i8, i8),
  to: (i8, i8),
) {
  check_line(beside(handle, from.0, from.1), beside(handle, to.0, to.1))
}
