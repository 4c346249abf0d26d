import ./helpers { Screen, after }

// The color and the plain letter that a lump is printed in.
fn look(lump: Lump, warmth: F64, bevel: F64 = 0.0) -> (Color, Text) {
  var picture = Canvas.new()
  draw_lump(edit picture, Shot { seed: 1, number: 0, distance: 0, warmth }, 0, 0, lump, bevel)
  (Screen.of(picture).color(0, 0) else panic("it's a pixel"), picture.lines(:plain).join(""))
}

fn brightness(color: Color) -> Int { Int(color.red) + color.green + color.blue }

fn contrast(a: Color, b: Color) -> Int {
  (Int(a.red) - b.red).abs() + (Int(a.green) - b.green).abs() + (Int(a.blue) - b.blue).abs()
}

fn is_yellow(color: Color) -> Bool {
  Int(color.green) * 4 > Int(color.red) * 3 and color.red > color.green > 2 * Int(color.blue)
}

test "a dent is darker, on any clay and in any light" {
  lump = Lump { id: 0, part: each(Part.all), is_streaked: each(false, true) }
  (warmth, bevel) = (each(0.0, 1.0), each(-0.1, 0.0, 0.16))
  smooth = look(lump, warmth, bevel).0
  dented = look(Lump { ..lump, is_dented: true }, warmth, bevel).0
  expect brightness(dented) * 100 < brightness(smooth) * 95
}

test "a streak is yellow, except on the door, which can still be found" {
  lump = Lump { id: 0, part: each(Part.all), is_dented: each(false, true) }
  warmth = each(0.3, 1.0)
  clean = look(lump, warmth).0
  streaked = look(Lump { ..lump, is_streaked: true }, warmth).0
  if lump.part.is_door() {
    expect 0 < contrast(clean, streaked) < 60
  } else {
    expect is_yellow(streaked) and not is_yellow(clean)
  }
}

test "no two parts look alike" {
  colors = Part.all.map(part => look(Lump { id: 0, part }, 0.0).0)
  for at, color in colors {
    // The lamplight and the porch are both whites.
    expect colors[..at].all(other => contrast(color, other) > 20)
  }
}

test "with no color, a mark has a letter of its own, except on the door" {
  lump = Lump { id: 0, part: each(Part.all) }
  own = "{Char(lump.part.letter)}"
  is_door = lump.part is :door | :knob
  expect look(lump, 1.0).1 == own
  expect look(Lump { ..lump, is_dented: true }, 1.0).1 == if is_door { own } else { ";" }
  expect look(Lump { ..lump, is_streaked: true }, 1.0).1 == if is_door { own } else { "\"" }
}

// How many pixels of a black picture this clay covers.
fn pixels_of(clay: Clay, sway: F64) -> Int {
  var picture = Canvas.new()
  draw_house(edit picture, Shot { seed: 1, number: 0, distance: 0, warmth: 1.0 }, clay, 0, 0, sway)
  screen = Screen.of(picture)

  // A thumbprint's letter stands on two pixels that are alike.
  screen.rows.sum(row => row.sum(glyph => {
    upper = if glyph.letter == '▀' { glyph.ink } else { glyph.paper }
    [upper, glyph.paper].count(color => color != rgb(0))
  }))
}

test "a wobble hides no lump, even at the edge of the picture" {
  var clay = after([:bridge])
  clay.swap(Spot { x: 17, y: 0 }, Spot { x: 0, y: 27 })
  clay.swap(Spot { x: 18, y: 0 }, Spot { x: 1, y: 20 })
  clay.swap(Spot { x: 19, y: 0 }, Spot { x: 63, y: 27 })
  expect pixels_of(clay, each(-2.6, 0.0, 2.6)) == clay.spots().size
}

test "the top of the house leans the way that it sways" {
  clay = Clay.new()
  expect lean(clay, 2.0, 17) == 2 and lean(clay, -2.0, 17) == -2 and lean(clay, 2.0, 12) == 1
}
