// A picture made of text. Each character shows two pixels, one above the other.

pub const width = 78
pub const height = 40
pub const rows = height / 2

pub data Color { red: u8, green: u8, blue: u8 }

pub fn rgb(hex: Int) -> Color {
  Color { red: u8.wrap(hex >> 16), green: u8.wrap(hex >> 8), blue: u8.wrap(hex) }
}

fn blend(from: u8, to: u8, share: F64) -> u8 {
  u8((F64(from) + (F64(to) - F64(from)) * share).round().to_int_clamped(0, 255))
}

// `share` runs from 0, which is this color, to 1, which is the other.
pub fn Color.toward(self, other: Color, share: F64) -> Color {
  Color {
    red: blend(@red, other.red, share),
    green: blend(@green, other.green, share),
    blue: blend(@blue, other.blue, share),
  }
}

// Lighter for a positive amount, and darker for a negative one. Shadows on clay are plum, not
// black.
pub fn Color.shaded(self, amount: F64) -> Color {
  if amount < 0.0 { @toward(rgb(0x2a1230), -amount) } else { @toward(rgb(0xfff6e6), amount) }
}

fn Color.distance(self, other: Color) -> Int {
  (Int(@red) - other.red).abs()
    + (Int(@green) - other.green).abs()
    + (Int(@blue) - other.blue).abs()
}

fn Color.code(self) -> Text { "2;{@red};{@green};{@blue}" }

// A character that's shown in place of a cell's two pixels.
data Mark { letter: u8, ink: Color }

// `plain` stands for the whole cell where there's no color.
data Cell { upper: Color, lower: Color, mark: Mark? = none, plain: u8 = ' ' }

// x grows to the right and y grows upward. Whatever is drawn beyond the edges is out of shot.
pub type Canvas { cells: List<Cell> }
  claim @cells.size == width * rows

// The color at this place, or none if it's out of shot.
pub spec fn Canvas.pixel(self, x: Int, y: Int) -> Color? {
  if not (0 <= x < width and 0 <= y < height) { return none }
  cell = @cells[(rows - 1 - y / 2) * width + x]
  if y % 2 == 1 { cell.upper } else { cell.lower }
}

pub fn Canvas.new() -> Canvas {
  Canvas { cells: List.filled(width * rows, Cell { upper: rgb(0), lower: rgb(0) }) }
}

fn cell_index(x: Int, y: Int) -> Int? {
  if 0 <= x < width and 0 <= y < height { (rows - 1 - y / 2) * width + x } else { none }
}

pub fn Canvas.paint(edit self, x: Int, y: Int, color: Color, plain: u8 = ' ') {
  claim if 0 <= x < width and 0 <= y < height { @pixel(x, y) == color }
  claim every across: Int, up: Int {
    if across != x or up != y { @pixel(across, up) == (old self).pixel(across, up) }
  }

  index = cell_index(x, y) else return
  edit cell = @cells[index]
  if y % 2 == 1 { cell.upper = color } else { cell.lower = color }
  cell.mark = none
  cell.plain = plain
}

pub fn Canvas.darken(edit self, x: Int, y: Int, amount: F64) {
  index = cell_index(x, y) else return
  edit cell = @cells[index]
  edit pixel = if y % 2 == 1 { cell.upper } else { cell.lower }
  pixel = pixel.shaded(-amount)
}

// Writes ASCII text over the picture.
pub fn Canvas.write(edit self, x: Int, y: Int, text: Str, ink: Color) {
  for offset, letter in text.bytes {
    index = cell_index(x + offset, y) else continue
    @cells[index].mark = Mark { letter, ink }
    @cells[index].plain = letter
  }
}

// Presses a thumbprint's ridges into whatever is here. It skips the edges of things, since a
// character there would blur the outline.
pub fn Canvas.press(edit self, x: Int, y: Int, ridges: Str, depth: F64) {
  claim every across: Int, up: Int { @pixel(across, up) == (old self).pixel(across, up) }

  for offset, letter in ridges.bytes {
    index = cell_index(x + offset, y) else continue
    edit cell = @cells[index]
    if letter != ' ' and cell.mark is none and cell.upper.distance(cell.lower) < 60 {
      cell.mark = Mark { letter, ink: cell.lower.shaded(-depth) }
    }
  }
}

fn colored_line(cells: [Cell]) -> Text {
  var line = "", last_ink: Color? = none, last_paper: Color? = none
  for cell in cells {
    (glyph, ink, paper) = if cell.mark is some(mark) {
      (Char(mark.letter), mark.ink, cell.upper.toward(cell.lower, 0.5))
    } else {
      ('▀', cell.upper, cell.lower)
    }

    if last_ink != ink { line.add("\u{1b}[38;{ink.code()}m") }
    if last_paper != paper { line.add("\u{1b}[48;{paper.code()}m") }
    last_ink = ink
    last_paper = paper
    line.push_char(glyph)
  }

  line + "\u{1b}[0m"
}

fn plain_line(cells: [Cell]) -> Text {
  var line = ""
  for cell in cells { line.push_char(Char(cell.plain)) }
  line.trim_end()
}

pub type Style = colored | plain

pub fn Canvas.lines(self, style: Style) -> List<Text> {
  @cells.chunks(width).map(cells => match style {
    :colored => colored_line(cells)
    :plain => plain_line(cells)
  })
}

// The colored lines for just these columns, and this many rows of pixels from the bottom up.
pub fn Canvas.cutout(self, left: Int, wide: Int, tall: Int) -> List<Text> {
  require 0 <= left <= left + wide <= width, 0 <= tall <= height

  @cells[(rows - tall.ceil_div(2)) * width..].chunks(width)
    .map(cells => colored_line(cells[left..left + wide]))
}
