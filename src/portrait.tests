import ./hazard { Hazard }
import ./helpers { Screen, after, glyphs_of }

// Reads the colored lines back, and looks at each of their pixels.
fn expect_likeness(clay: Clay, seed: Int) {
  picture = Portrait.of(clay, :colored, seed)
  screen = Screen { rows: picture.lines.map(line => glyphs_of(line)) }
  across = clay.spots().map(spot => spot.x).sorted()
  (back, front) = (across[0], across[across.size - 1])
  expect picture.width == front + 1 - back and screen.rows.all(row => row.size == picture.width)
  expect clay.spots().map(spot => spot.y / 2 + 1).max() == screen.rows.size

  noon = Shot { seed, number: 0, distance: 0, warmth: 1.0 }
  for spot in plan.stage.filter(spot => back <= spot.x <= front and spot.y < 2 * screen.rows.size) {
    if spot.is_in_bed() { continue }
    color = screen.color(spot.x - back, spot.y) else {
      expect "(@).-'".has(u8(Int(screen.glyph(spot.x - back, spot.y).letter)))  // a thumbprint
      continue
    }

    if clay.at(spot) is some(lump) {
      expect [0.0, 0.16, -0.1].any(bevel => {
        color == noon.lit(house.color_of(lump, bevel), spot.x, spot.y)
      })
    } else if spot.y < 4 {
      expect color.green > 115 and color.green > color.red and color.green > color.blue
    } else {
      expect color.red > 240 and color.red > color.green > color.blue
    }
  }

  expect [26, 27, 28].map(x => screen.glyph(x - back, 4).letter) == ['-', '.', '-']
}

test "a colored picture has each lump in its place, the sleeper, and otherwise lawn and sky" (
  seed: Int,
  route: [Hazard?; 10],
) {
  set_time_limit(120s)
  expect_likeness(after(route.filter_map(hazard => hazard)), seed)
}

test "a house that reaches every edge of the stage isn't cropped" {
  var clay = Clay.new()
  clay.swap(Spot { x: 17, y: 0 }, Spot { x: 0, y: 27 })
  clay.swap(Spot { x: 18, y: 0 }, Spot { x: 63, y: 0 })
  expect_likeness(clay, 1)
  letters = Portrait.of(clay, :plain, 1).lines
  expect letters.size == 28 and letters[0] == "%".pad_end(64) and letters[27][63] == '%'
}
