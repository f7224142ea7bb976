// A picture made of braille dots, which are about square: two across and four down in each cell.
import extra/tui { Frame, Style }

pub const dots_across = 2
pub const dots_down = 4

// A position in dots, from the top left corner. It may be off the picture.
pub data Dot { x: F64, y: F64 }

const blank_braille = 0x2800

const dot_bits: [[u8; dots_across]; dots_down] = [
  [0x01, 0x08],
  [0x02, 0x10],
  [0x04, 0x20],
  [0x40, 0x80],
]

// `kept` is the part of `bits` that outlasts its layer.
type Cell { bits: u8 = 0, kept: u8 = 0, style: Style = Style {}, layer: Int = 0 }

pub type Picture {
  pub readonly columns: Size,
  pub readonly rows: Size,
  cells: List<Cell>,
  layer: Int = 0,
}

pub fn Picture.new(columns: Size, rows: Size) -> Picture {
  Picture { columns, rows, cells: List.filled(columns * rows, Cell {}) }
}

fn whole(position: F64) -> Int { position.round().to_int() else panic("a position is finite") }

// The column and row of the cell that holds this dot.
pub fn Dot.cell(self) -> (Int, Int) {
  (whole(@x).floor_div(dots_across), whole(@y).floor_div(dots_down))
}

pub fn Picture.has(self, at: Dot) -> Bool {
  (column, row) = at.cell()
  0 <= column < @columns and 0 <= row < @rows
}

// A cell has just one style, which is its latest dot's. So a dot wipes its cell of earlier layers,
// or what's behind the puppet would take on the puppet's color.
pub fn Picture.start_layer(edit self) { @layer += 1 }

// Later dots will join the current layer's and not wipe them, though they'll still restyle the
// cell.
pub fn Picture.keep_layer(edit self) {
  for edit cell in @cells {
    if cell.layer == @layer { cell.kept = cell.bits }
  }
}

fn Picture.set(edit self, x: Int, y: Int, style: Style) {
  if not (0 <= x < @columns * dots_across and 0 <= y < @rows * dots_down) { return }
  edit cell = @cells[y / dots_down * @columns + x / dots_across]
  if cell.layer != @layer { (cell.bits, cell.layer) = (cell.kept, @layer) }
  cell.style = style
  cell.bits |= dot_bits[y % dots_down][x % dots_across]
}

pub fn Picture.dot(edit self, at: Dot, style: Style) { @set(whole(at.x), whole(at.y), style) }

// A dotted line has one dot in every cell that it crosses, so it shows wherever an unbroken one
// does.
pub type Stroke = unbroken | dotted

// A line that's one dot thick.
pub fn Picture.line(edit self, from: Dot, to: Dot, style: Style, stroke: Stroke = :unbroken) {
  steps = whole(max((to.x - from.x).abs(), (to.y - from.y).abs()).ceil())
  for step in 0..=steps {
    at = if step == 0 { from } else { between(from, to, F64(step) / F64(steps)) }
    if stroke is :unbroken or not @is_inked(at) { @dot(at, style) }
  }
}

// Whether this dot's cell has any dot of the current layer.
fn Picture.is_inked(self, at: Dot) -> Bool {
  if not @has(at) { return false }
  (column, row) = at.cell()
  cell = @cells[row * @columns + column]
  cell.layer == @layer and cell.bits != 0
}

fn between(from: Dot, to: Dot, part: F64) -> Dot {
  Dot { x: from.x + (to.x - from.x) * part, y: from.y + (to.y - from.y) * part }
}

fn distance_to_line(at: Dot, from: Dot, to: Dot) -> F64 {
  (across, down) = (to.x - from.x, to.y - from.y)
  squared = across * across + down * down
  part = if squared == 0.0 {
    0.0
  } else {
    ((at.x - from.x) * across + (at.y - from.y) * down) / squared
  }

  nearest = between(from, to, part.clamp(0.0, 1.0))
  ((at.x - nearest.x).powi(2) + (at.y - nearest.y).powi(2)).sqrt()
}

// Sets the dots whose distance from the line is from `inner` to `outer`.
fn Picture.band(edit self, from: Dot, to: Dot, inner: F64, outer: F64, style: Style) {
  left = max(whole(min(from.x, to.x) - outer), 0)
  right = min(whole(max(from.x, to.x) + outer), @columns * dots_across - 1)
  top = max(whole(min(from.y, to.y) - outer), 0)
  bottom = min(whole(max(from.y, to.y) + outer), @rows * dots_down - 1)
  for y in top..=bottom {
    for x in left..=right {
      distance = distance_to_line(Dot { x: F64(x), y: F64(y) }, from, to)
      if inner <= distance <= outer { @set(x, y, style) }
    }
  }
}

// A thick line with round ends.
pub fn Picture.bar(edit self, from: Dot, to: Dot, radius: F64, style: Style) {
  @band(from, to, 0.0, radius, style)
}

pub fn Picture.ring(edit self, center: Dot, radius: F64, style: Style) {
  @band(center, center, radius - 0.5, radius + 0.5, style)
}

// Wipes earlier layers from the cells in a circle, so that an outline can hide what's behind it.
pub fn Picture.wipe(edit self, center: Dot, radius: F64) {
  for at, edit cell in @cells {
    middle = Dot {
      x: (F64(at % @columns) + 0.25) * F64(dots_across),
      y: (F64(at / @columns) + 0.375) * F64(dots_down),
    }

    if cell.layer != @layer and distance_to_line(middle, center, center) <= radius {
      cell = Cell {}
    }
  }
}

pub fn Picture.paint(self, edit frame: Frame) {
  for at, cell in @cells {
    if cell.bits == 0 { continue }
    braille = Char.of(u32(blank_braille + Int(cell.bits))) else panic("braille is in Unicode")
    frame.put(at % @columns, at / @columns, "{braille}", cell.style)
  }
}
