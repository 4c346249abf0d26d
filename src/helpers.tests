// Helpers for several modules' tests.
import random
import ./canvas { Canvas, Color }
import ./clay { Clay }
import ./hazard { Hazard }
import ./house
import ./paints { Prop, Shot }
import ./plan { Spot }

// What the neat house is like after these hazards.
pub fn after(hazards: [Hazard]) -> Clay {
  var clay = Clay.new()
  for hazard in hazards { clay = hazard.scene(clay).clay }
  clay
}

pub fn random_hazard(edit rng: random.Rng, among: [Hazard] = Hazard.all) -> Hazard {
  among[rng.below(among.size)]
}

// How many of these lumps are joined to the one at `start`, by spreading until nothing changes.
pub fn joined_count(lumps: [Spot], start: Spot) -> Int {
  var joined = Set.of([start]), size = 0
  while joined.size > size {
    size = joined.size
    for spot in lumps {
      if spot.neighbors().any(next => joined.has(next)) { joined.add(spot) }
    }
  }

  size
}

// One character on a terminal.
pub data Glyph { letter: Char, ink: Color, paper: Color }

// What a terminal shows of a picture, read back from the colored lines that are printed.
pub data Screen { rows: List<List<Glyph>> }

pub fn Screen.of(picture: Canvas) -> Screen {
  Screen { rows: picture.lines(:colored).map(line => glyphs_of(line)) }
}

pub fn glyphs_of(line: Str) -> List<Glyph> {
  var glyphs = List<Glyph>(), ink = canvas.rgb(0), paper = canvas.rgb(0)
  for run in line.split('\u{1b}') {
    (code, some(text)) = run.trim_prefix("[").cut('m') else continue
    match code.split(';').map(number => u8(number.to_int() else panic("a bad escape"))) {
      [38, 2, red, green, blue] => ink = Color { red, green, blue }
      [48, 2, red, green, blue] => paper = Color { red, green, blue }
      else => if code != "0" { panic("an unknown escape") }
    }

    for letter in text.chars { glyphs.push(Glyph { letter, ink, paper }) }
  }

  glyphs
}

pub fn Screen.glyph(self, x: Int, y: Int) -> Glyph { @rows[@rows.size - 1 - y / 2][x] }

// This is none where a letter stands in place of the pixel.
pub fn Screen.color(self, x: Int, y: Int) -> Color? {
  glyph = @glyph(x, y)
  if glyph.letter != '▀' { none } else if y % 2 == 1 { glyph.ink } else { glyph.paper }
}

// Expects to see each of the house's lumps, with its spot (0, 0) at `origin`, unless it's behind a
// prop or a letter, or above the picture. A row may lean, but only as a whole.
pub fn Screen.expect_house(self, shot: Shot, clay: Clay, origin: Spot, props: [Prop]) {
  var in_front = Canvas.new()
  paints.draw_props(edit in_front, shot, props)
  cover = Screen.of(in_front)
  for row in clay.spots().chunks_by(spot => spot.y) {
    y = origin.y + row[0].y
    if y >= canvas.height { break }
    expect [0, 1, -1, 2, -2, 3, -3].any(lean => row.all(spot => {
      x = origin.x + spot.x + lean
      lump = clay.at(spot) else panic("spots() lists only lumps")
      if not (0 <= x < canvas.width) { return false }
      if cover.color(x, y) != canvas.rgb(0) { return true }
      color = @color(x, y) else return true
      [0.0, 0.16, -0.1].any(bevel => color == shot.lit(house.color_of(lump, bevel), x, y))
    }))
  }
}

// Expects to see all of the sleeper, just as he looks with nothing else in the picture.
pub fn Screen.expect_sleeper(self, shot: Shot, origin: Spot) {
  var alone = Canvas.new()
  house.draw_sleeper(edit alone, shot, origin.x, origin.y)
  sleeper = Screen.of(alone)
  for spot in plan.stage.filter(spot => spot.is_in_bed()) {
    (x, y) = (origin.x + spot.x, origin.y + spot.y)
    expect @glyph(x, y) == sleeper.glyph(x, y) and sleeper.glyph(x, y).paper != canvas.rgb(0)
  }
}
