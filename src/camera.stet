// Maps the stage onto a picture's dots.
import ./dots { Dot, Picture, dots_across, dots_down }
import ./puppet { Millimeters, Point, micrometers_per_mm }

pub type Camera { center: Point, middle: Dot, dots_per_micrometer: F64 }

// Frames the points as closely as it can, with `margin` to spare on each side.
pub fn Camera.fitting(points: [Point], margin: Millimeters, picture: Picture) -> Camera {
  require not points.is_empty(), margin > 0

  var low = points[0], high = points[0]
  for point in points {
    low = Point { x: min(low.x, point.x), y: min(low.y, point.y) }
    high = Point { x: max(high.x, point.x), y: max(high.y, point.y) }
  }

  spare = 2 * margin * micrometers_per_mm
  (width, height) = (F64(picture.columns * dots_across), F64(picture.rows * dots_down))
  Camera {
    center: Point { x: (low.x + high.x) / 2, y: (low.y + high.y) / 2 },
    middle: Dot { x: (width - 1.0) / 2.0, y: (height - 1.0) / 2.0 },
    dots_per_micrometer: min(
      width / F64(high.x - low.x + spare),
      height / F64(high.y - low.y + spare),
    ),
  }
}

pub fn Camera.dot(self, point: Point) -> Dot {
  Dot {
    x: @middle.x + F64(point.x - @center.x) * @dots_per_micrometer,
    y: @middle.y - F64(point.y - @center.y) * @dots_per_micrometer,
  }
}

// How many dots a length covers.
pub fn Camera.span(self, length: Millimeters) -> F64 {
  F64(length * micrometers_per_mm) * @dots_per_micrometer
}

test "the points are centered, and up on the stage is up on the screen" {
  corners = [Point { x: 0, y: 0 }, Point { x: 20_000, y: 60_000 }]
  camera = Camera.fitting(corners, 10, Picture.new(20, 10))
  expect camera.dot(corners[0]).cell() == (7, 8) and camera.dot(corners[1]).cell() == (12, 1)
  expect camera.span(80) == 40.0
}
