// Reads a drawn picture back as places on the stage, so that tests can measure what a player sees.
import extra/tui { Frame, Style }
import ./camera { Camera }
import ./model { Spot, spot_of }
import ./model_set { Line }
import ./puppet { Point }

// A dot that's lit.
pub data Speck { spot: Spot, style: Style }

pub type Ink { specks: List<Speck> }

// The column and row in its cell of each of a braille character's bits, from the lowest.
const braille: List<(Int, Int)> = [(0, 0), (0, 1), (0, 2), (1, 0), (1, 1), (1, 2), (0, 3), (1, 3)]

fn bits_of(c: Char) -> Int {
  if c is '⠁'..='⣿' { Int(c) - 0x2800 } else { 0 }
}

// It takes only an origin and one scale from the camera, so a picture that's stretched reads wrong.
pub fn Ink.new(frame: Frame, camera: Camera) -> Ink {
  origin = camera.dot(Point { x: 0, y: 0 })
  dots_per_mm = camera.span(1)
  var specks = List<Speck>()
  for row, runs in frame.runs() {
    var column = 0
    for run in runs {
      for c in run.text.chars {
        bits = bits_of(c)
        for bit, (across, down) in braille {
          if ((bits >> bit) & 1) == 0 { continue }
          x = (F64(2 * column + across) - origin.x) / dots_per_mm
          y = (origin.y - F64(4 * row + down)) / dots_per_mm
          specks.push(Speck { spot: Spot { x, y }, style: run.style })
        }

        column += 1
      }
    }
  }

  Ink { specks }
}

pub fn Ink.only(self, style: Style) -> Ink {
  Ink { specks: @specks.filter(speck => speck.style == style) }
}

pub fn Ink.apart_from(self, other: Ink) -> Ink {
  Ink { specks: @specks.filter(speck => not other.touches(speck.spot, 0.01)) }
}

pub fn Ink.right_of(self, x: F64) -> Ink {
  Ink { specks: @specks.filter(speck => speck.spot.x > x) }
}

pub fn Ink.touches(self, spot: Spot, mm: F64) -> Bool {
  @specks.any(speck => speck.spot.distance(spot) <= mm)
}

// Whether there's ink within `mm` of each of the spots.
pub fn Ink.covers(self, spots: [Spot], mm: F64) -> Bool { spots.all(spot => @touches(spot, mm)) }

// Whether all of the ink is within `mm` of one of the spots.
pub fn Ink.keeps_to(self, spots: [Spot], mm: F64) -> Bool {
  @specks.all(speck => spots.any(spot => speck.spot.distance(spot) <= mm))
}

// How many dots there are in each cell that's drawn in this style.
pub fn dots_per_cell(frame: Frame, style: Style) -> List<Int> {
  var cells = List<Int>()
  for run in frame.runs().flat_map(row => row) {
    for c in run.text.chars {
      if run.style == style and c is '⠁'..='⣿' { cells.push(u8(Int(c) - 0x2800).count_ones()) }
    }
  }

  cells
}

// Whether `frame` has every dot of `part`, apart from those that are under a number.
pub fn has_every_dot(frame: Frame, part: Frame) -> Bool {
  lines = frame.text().lines().map(line => line.pad_end(frame.columns).char_list())
  for row, line in part.text().lines() {
    for column, c in line.char_list() {
      shown = lines[row][column]
      if not shown.is_digit() and (bits_of(c) & ~bits_of(shown)) != 0 { return false }
    }
  }

  true
}

// What's left of a style under NO_COLOR.
pub fn without_color(style: Style) -> Style { Style { ..style, color: :usual, background: :usual } }

// Spots along a line, about 2 mm apart and including both ends.
pub fn along(line: (Spot, Spot)) -> List<Spot> {
  gaps = (line.0.distance(line.1) / 2.0).ceil().to_int_clamped(1, 1000)
  List.filled_by(gaps + 1, at => line.0.toward(line.1, F64(at) / F64(gaps)))
}

pub fn along_all(lines: [Line]) -> List<Spot> {
  lines.flat_map(((from, to)) => along((spot_of(from), spot_of(to))))
}
