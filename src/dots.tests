const plain = Style {}

fn at(x: Int, y: Int) -> Dot { Dot { x: F64(x), y: F64(y) } }

fn Picture.text(self) -> Text {
  var frame = Frame.new((@columns, @rows))
  @paint(edit frame)
  Text(frame.text().trim_end())
}

test "a line sets one dot in each row that it crosses" {
  var picture = Picture.new(2, 1)
  picture.line(at(0, 0), at(3, 3), plain)
  expect picture.text() == "⠑⢄"
}

test "a dotted line sets one dot in each cell, whatever is behind it" {
  var picture = Picture.new(4, 1)
  picture.line(at(0, 1), at(7, 1), plain)
  picture.start_layer()
  picture.line(at(-2, 0), at(9, 0), plain, :dotted)
  expect picture.text() == "⠁⠁⠁⠁"
}

test "a bar is filled and a ring is hollow" {
  var picture = Picture.new(4, 1)
  picture.bar(at(1, 1), at(2, 1), 1.0, plain)
  picture.ring(at(6, 1), 1.0, plain)
  expect picture.text() == "⠺⠗⠸⠽"
}

test "a dot joins those of its own layer, and wipes those of an earlier one" {
  var picture = Picture.new(2, 1)
  picture.line(at(0, 0), at(3, 0), plain)
  picture.dot(at(0, 3), Style { color: :red })
  picture.start_layer()
  picture.dot(at(3, 3), Style { color: :red })
  expect picture.text() == "⡉⢀"
}

test "a layer that's kept outlasts every later one, and the rest are wiped as usual" {
  var picture = Picture.new(2, 1)
  picture.line(at(0, 0), at(3, 0), plain)
  picture.start_layer()
  picture.dot(at(0, 1), plain)
  picture.keep_layer()
  for row in [2, 3] {
    picture.start_layer()
    picture.line(at(1, row), at(2, row), plain)
  }

  expect picture.text() == "⢂⡀"
}

test "what's off the picture is left out" {
  var picture = Picture.new(2, 1)
  picture.line(at(-9, 0), at(9, 0), plain)
  picture.bar(at(-5, -5), at(9, -5), 2.0, plain)
  picture.dot(at(4, 2), plain)
  expect picture.text() == "⠉⠉"
}

test "a wipe clears only earlier layers, and only inside its circle" {
  var picture = Picture.new(4, 1)
  picture.line(at(0, 0), at(7, 0), plain)
  picture.start_layer()
  picture.dot(at(4, 3), plain)
  picture.wipe(Dot { x: 3.5, y: 1.5 }, 2.0)
  expect picture.text() == "⠉ ⡀⠉"
}
