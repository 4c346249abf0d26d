// Helpers for several modules' tests.
import ./canvas { Canvas, Color }
import ./clay { Clay }
import ./hazard { Hazard }

// What the neat house is like after these hazards.
pub fn after(hazards: [Hazard]) -> Clay {
  var clay = Clay.new()
  for hazard in hazards { clay = hazard.scene(clay).clay }
  clay
}

// One character on a terminal.
pub data Glyph { letter: Char, ink: Color, paper: Color }

// What a terminal shows of a picture, read back from the colored lines that are printed.
pub data Screen { rows: List<List<Glyph>> }

pub fn Screen.of(picture: Canvas) -> Screen {
  Screen { rows: picture.lines(:colored).map(line => glyphs_of(line)) }
}

fn glyphs_of(line: Str) -> List<Glyph> {
  var glyphs = List<Glyph>(), ink = canvas.rgb(0), paper = canvas.rgb(0)
  for run in line.split('\u{1b}') {
    (code, some(text)) = run.trim_prefix("[").cut('m') else continue
    match code.split(';').map(number => u8(number.to_int() else panic("a bad escape"))) {
      [38, 2, red, green, blue] => ink = Color { red, green, blue }
      [48, 2, red, green, blue] => paper = Color { red, green, blue }
      else => if code != "0" { panic("an unknown escape") }
    }

    for letter in text.chars { glyphs.push(Glyph { letter, ink, paper }) }
  }

  glyphs
}

pub fn Screen.glyph(self, x: Int, y: Int) -> Glyph { @rows[@rows.size - 1 - y / 2][x] }

// This is none where a letter stands in place of the pixel.
pub fn Screen.color(self, x: Int, y: Int) -> Color? {
  glyph = @glyph(x, y)
  if glyph.letter != '▀' { none } else if y % 2 == 1 { glyph.ink } else { glyph.paper }
}
