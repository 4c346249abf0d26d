// The sky, the road and the truck.
import ./canvas { Canvas, Color, rgb }
import ./paints { Shot, slab, stamp, thumbprint }
import ./plan

// Heights in the picture.
pub const road_level = 4
pub const deck_level = 10
const horizon = 8

fn sunrise(plum: Int, rose: Int, apricot: Int, warmth: F64) -> Color {
  if warmth < 0.5 {
    rgb(plum).toward(rgb(rose), warmth * 2.0)
  } else {
    rgb(rose).toward(rgb(apricot), warmth * 2.0 - 1.0)
  }
}

// `altitude` runs from 0 at the horizon to 1 at the top of the picture. It's inline so that a loop
// over the sky works out `low` and `high` just once.
inline fn sky_color(warmth: F64, altitude: F64) -> Color {
  low = sunrise(0x7c3a68, 0xe88878, 0xffd4a0, warmth)
  high = sunrise(0x3c1a46, 0x88487c, 0xf8a870, warmth)
  low.toward(high, altitude)
}

fn draw_sky(edit picture: Canvas, shot: Shot) {
  sun_height = 2.0 + 31.0 * shot.warmth * shot.warmth
  for y in horizon..canvas.height {
    for x in 0..canvas.width {
      // The sky is laid on in wavering strips.
      waver = 1.3 * (F64(x) / 7.0 + F64(y) / 5.0 + F64(shot.number) * 0.9).sin()
      altitude = ((F64(y - horizon) + waver) / 4.0).round() / 8.0
      is_sun = (F64(x) - 68.5).hypot(F64(y) - sun_height) < 4.3
      picture.paint(x, y, if is_sun { rgb(0xfff0b4) } else { sky_color(shot.warmth, altitude) })
    }
  }

  for column in 0..4 {
    x = 2
      + column * 20
      + (4.0 * shot.grain(column, 50) + shot.boil(column, 50)).to_int_clamped(-5, 5)
    thumbprint(edit picture, x, 29 + (6.0 * shot.grain(column, 51)).to_int_clamped(-6, 6), -0.22)
  }
}

fn draw_grass(edit picture: Canvas, shot: Shot, x: Int, y: Int) {
  along = x + shot.distance
  grass = rgb(0x548448).shaded(0.06 * shot.grain(along / 3, y))
  picture.paint(x, y, shot.lit(grass, x, y), if y / 2 == 1 and along % 6 == 0 { ',' } else { ' ' })
}

fn draw_land(edit picture: Canvas, shot: Shot) {
  hill = sunrise(0x3c2650, 0x6c5874, 0x9cac74, shot.warmth)
  for x in 0..canvas.width {
    far = F64(x + shot.distance / 4)
    crest = 13.0 + 2.5 * (far / 9.0).sin() + 1.5 * (far / 4.3).sin()
    for y in horizon..crest.to_int_clamped(horizon, canvas.height) { picture.paint(x, y, hill) }

    along = x + shot.distance
    for y in road_level..horizon {
      is_line = y == 5 and along % 12 < 5
      picture.paint(x, y, shot.lit(rgb(if is_line { 0xd8ccbc } else { 0x645c70 }), x, y))
    }

    for y in 0..road_level { draw_grass(edit picture, shot, x, y) }
  }
}

pub fn backdrop(shot: Shot) -> Canvas {
  var picture = Canvas.new()
  draw_sky(edit picture, shot)
  draw_land(edit picture, shot)
  picture
}

// The same sky and hills, over grass and no road.
pub fn lawn(shot: Shot) -> Canvas {
  var picture = backdrop(shot)
  for y in road_level..horizon {
    for x in 0..canvas.width { draw_grass(edit picture, shot, x, y) }
  }

  picture
}

const garden_horizon = 4

// Only sky and lawn, for a house that stands at the very bottom of the picture.
pub fn garden(shot: Shot) -> Canvas {
  var picture = Canvas.new()
  for x in 0..canvas.width {
    for y in 0..garden_horizon { draw_grass(edit picture, shot, x, y) }
    for y in garden_horizon..canvas.height {
      altitude = F64(y - garden_horizon) / F64(canvas.height - garden_horizon)
      picture.paint(x, y, sky_color(shot.warmth, altitude))
    }
  }

  picture
}

const cab = `
  .oooooooo.....
  ooogggggoo....
  ooogddgggo....
  ooogffggggo...
  ooobffggggooo.
  oooooooooooooo
  oowooooooooooy
  oooooooooooooy
  ooooooooooooos
  ooooooooooooos
  ssssssssssssss
  `

const wheels: List<Text> = [
  ".kkk.\nkkskk\nksssk\nkkskk\n.kkk.", ".kkk.\nksksk\nkkskk\nksksk\n.kkk.",
]

pub fn draw_truck(edit picture: Canvas, shot: Shot) {
  slab(edit picture, shot, 11, deck_level - 2, (plan.cab_back - 11, 2), :wood)
  stamp(edit picture, shot, plan.cab_back, deck_level - 3, cab)
  for x in [12, 18, 49] {
    stamp(edit picture, shot, x, road_level, wheels[shot.distance % 2])
  }

  slab(edit picture, shot, 26, deck_level - 2, (11, 2), :yellow)
  picture.write(26, deck_level - 2, " WIDE LOAD ", rgb(0x282030))
}
