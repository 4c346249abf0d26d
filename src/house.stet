// How the clay and its sleeper look.
import ./canvas { Canvas, Color, rgb }
import ./clay { Clay, Lump }
import ./paints { Shot, stamp, thumbprint }
import ./plan { Part, Spot }

table hex_of(part: Part) -> Int {
  :wall      => 0x98d8c8
  :roof      => 0xd84c38
  :chimney   => 0x8c4038
  :pane      => 0x40688c
  :parlor    => 0xf088b4
  :lamplight => 0xfff0d8
  :door      => 0x2c48b8
  :knob      => 0xffc850
  :porch     => 0xf4ecf4
}

// `bevel` lightens or darkens the lump, as the light catches an edge.
pub fn color_of(lump: Lump, bevel: F64) -> Color {
  own = rgb(hex_of(lump.part))

  // The door only takes a light stain, so that it can still be found.
  stain = if not lump.is_streaked { 0.0 } else if lump.part.is_door() { 0.1 } else { 0.92 }
  own.toward(rgb(0xffd820), stain).shaded(if lump.is_dented { bevel - 0.24 } else { bevel })
}

fn letter_of(lump: Lump) -> u8 {
  if lump.part.is_door() {
    lump.part.letter
  } else if lump.is_streaked {
    '"'
  } else if lump.is_dented {
    ';'
  } else {
    lump.part.letter
  }
}

// What a plain picture with a line for each row of clay has at this spot.
pub fn letter_at(clay: Clay, spot: Spot) -> u8 {
  clay.at(spot).map(lump => letter_of(lump)) else ' '
}

// In how many places two houses' plain pictures differ. No bed ever moves, so they're lined up.
pub fn differences(one: Clay, other: Clay) -> Int {
  plan.stage.count(spot => letter_at(one, spot) != letter_at(other, spot))
}

pub fn draw_lump(edit picture: Canvas, shot: Shot, x: Int, y: Int, lump: Lump, bevel: F64 = 0.0) {
  picture.paint(x, y, shot.lit(color_of(lump, bevel), x, y), letter_of(lump))
}

fn bevel_at(clay: Clay, spot: Spot) -> F64 {
  if clay.at(spot.moved(0, 1)) is none {
    0.16
  } else if clay.at(spot.moved(0, -1)) is none or clay.at(spot.moved(-1, 0)) is none {
    -0.1
  } else {
    0.0
  }
}

// The highest row that a wobble leaves still. It's upstairs, but it rests on the bedroom's ceiling.
const hinge = plan.upstairs

// How far forward a row of the house is drawn. Only whole rows above the hinge move, and never
// off the back of the stage, so that a wobble hides no lump.
fn lean(clay: Clay, sway: F64, y: Int) -> Int {
  claim -3 <= result <= 3
  claim y > plan.upstairs or result == 0
  claim every x: Int {
    if clay.at(Spot { x, y }) is not none { x + result >= 0 }
  }

  if y <= hinge { return 0 }
  room = [0, 1, 2].find_where(x => clay.at(Spot { x, y }) is not none) else 3
  (sway * F64(y - hinge) / 10.0).round().to_int_clamped(-room, 3)
}

spec fn spares_bed(before: Canvas, after: Canvas, right: Int, up: Int) -> Bool {
  every spot: Spot {
    if spot.is_in_bed() {
      after.pixel(right + spot.x, up + spot.y) == before.pixel(right + spot.x, up + spot.y)
    }
  }
}

// Draws the clay with its spot (0, 0) at (`right`, `up`). Its top leans by up to `sway` pixels.
pub fn draw_house(edit picture: Canvas, shot: Shot, clay: Clay, right: Int, up: Int, sway: F64) {
  // Each lump gets a pixel of its own, in its own color, unless it's out of shot.
  claim every spot: Spot {
    if clay.at(spot) is some(lump) {
      (x, y) = (right + spot.x + lean(clay, sway, spot.y), up + spot.y)
      if picture.pixel(x, y) is some(color) {
        color == shot.lit(color_of(lump, bevel_at(clay, spot)), x, y)
      }
    }
  }

  claim spares_bed(old picture, picture, right, up)

  spots = clay.spots()
  for at, spot in spots {
    invariant spares_bed(old picture, picture, right, up)
    invariant every done in spots[..at] {
      if clay.at(done) is some(lump) {
        (x, y) = (right + done.x + lean(clay, sway, done.y), up + done.y)
        if picture.pixel(x, y) is some(color) {
          color == shot.lit(color_of(lump, bevel_at(clay, done)), x, y)
        }
      }
    }

    lump = clay.at(spot) else panic("spots() lists only lumps")
    x = right + spot.x + lean(clay, sway, spot.y)
    draw_lump(edit picture, shot, x, up + spot.y, lump, bevel_at(clay, spot))
  }

  nudge = shot.boil(0, 60).to_int_clamped(-1, 1)
  if clay.at(Spot { x: 25, y: 12 }) is not none {
    thumbprint(edit picture, right + 22 + nudge, up + 12, 0.3)
  }

  if clay.at(Spot { x: 30, y: 8 }) is not none {
    picture.press(right + 29 - nudge, up + 8, "(@))", 0.22)
  }

  picture.press(right + 24 + nudge, up, "((@)", 0.22)
}

const breathing: List<Text> = [
  "rrfffnn\nwrfffnn\nwwbbbbb\nbbbbbbb", "rrfffnn\nwrfffbn\nwwbbbbb\nbbbbbbb",
]

pub const sleeping_face = "-.-"

// Where the sleeper's face begins.
pub const face = plan.bed.moved(2, 2)

// `right` and `up` are as for the house. `up` is even, so that the face fills its characters.
pub fn draw_sleeper(edit picture: Canvas, shot: Shot, right: Int, up: Int) {
  require up % 2 == 0

  x = right + plan.bed.x
  y = up + plan.bed.y
  stamp(edit picture, shot, x, y, breathing[shot.number % 2])
  picture.write(right + face.x, up + face.y, sleeping_face, rgb(0x50283c))
  picture.write(x + 6, y + 2, "z", rgb(0xffffff))
}

// These drift up from the bed, in front of whatever is there.
pub fn draw_snores(edit picture: Canvas, shot: Shot, right: Int, up: Int) {
  x = right + plan.bed.x
  y = up + plan.bed.y
  for puff in 0..shot.number % 3 {
    picture.write(x + 7 + puff, y + 4 + 2 * puff, if puff == 0 { "z" } else { "Z" }, rgb(0x302050))
  }
}
