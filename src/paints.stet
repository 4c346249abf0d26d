// The colors of everything but the house and the sky, and the light that they're seen in.
import random
import ./canvas { Canvas, Color, rgb }

// `key` stands for the paint in a sprite, and `plain` shows it where there's no color.
pub table Paint | key: u8 | hex: Int | plain: u8 {
  white         | 'w'     | 0xfbf4e8 | ':'
  skin          | 'f'     | 0xf6bd98 | 'o'
  crease        | 'F'     | 0xdc9478 | 'o'
  red           | 'r'     | 0xdc3c44 | 'x'
  blue          | 'b'     | 0x5a80dc | '~'
  night         | 'n'     | 0x3a2c5a | ' '
  orange        | 'o'     | 0xf08428 | 'M'
  yellow        | 'y'     | 0xffd836 | '"'
  straw         | 'Y'     | 0xe0a828 | '"'
  glass         | 'g'     | 0xbce4f0 | ' '
  tire          | 'k'     | 0x282030 | 'O'
  steel         | 's'     | 0x9a98ac | '-'
  wood          | 'd'     | 0x84522f | '='
  brick         | 'B'     | 0xb0704c | 'B'
  shadow        | 'S'     | 0x6c4444 | '|'
}

// What differs from one frame to the next, apart from the action.
pub data Shot {
  seed: Int,
  number: Int,    // of frames before this one
  distance: Int,  // along the road, in pixels
  warmth: F64,    // from 0 at first light to 1 when the sun is up
}

// A number from -1 to 1 that stays the same for this place throughout a trip.
pub fn Shot.grain(self, x: Int, y: Int) -> F64 {
  var rng = random.stream(@seed, x * 64 + y)
  F64(rng.below(5) - 2) / 2.0
}

// Like `grain`, but new in each frame, as if the animator had handled the clay in between.
pub fn Shot.boil(self, x: Int, y: Int) -> F64 { @grain(x + 1000 * (@number + 1), y) }

// The color as it looks in this frame's light, and a little uneven.
pub fn Shot.lit(self, color: Color, x: Int, y: Int) -> Color {
  color.shaded(0.035 * @boil(x / 3, y / 2)).toward(rgb(0x40204e), 0.3 * (1.0 - @warmth))
}

pub fn dab(edit picture: Canvas, shot: Shot, x: Int, y: Int, paint: Paint) {
  picture.paint(x, y, shot.lit(rgb(paint.hex), x, y), paint.plain)
}

pub fn slab(
  edit picture: Canvas,
  shot: Shot,
  left: Int,
  bottom: Int,
  size: (Int, Int),
  paint: Paint,
) {
  for y in bottom..bottom + size.1 {
    for x in left..left + size.0 { dab(edit picture, shot, x, y, paint) }
  }
}

// Draws rows of paint keys, in which a dot is see-through.
pub fn stamp(edit picture: Canvas, shot: Shot, left: Int, bottom: Int, sprite: Str) {
  rows = sprite.lines()
  for down, row in rows {
    for across, key in row.bytes {
      if key == '.' { continue }
      paint = Paint.all.first_where(paint => paint.key == key) else panic("no paint has this key")
      dab(edit picture, shot, left + across, bottom + rows.size - 1 - down, paint)
    }
  }
}

pub fn thumbprint(edit picture: Canvas, x: Int, y: Int, depth: F64) {
  picture.press(x, y + 2, " .--. ", depth)
  picture.press(x, y, "(((@))", depth)
  picture.press(x, y - 2, " '--' ", depth)
}

// Something that's on screen for a scene. Its position is that of its bottom left corner.
pub type Prop = sprite(Int, Int, Text) | block(Int, Int, (Int, Int), Paint) | sign(Int, Int, Text)

pub fn draw_props(edit picture: Canvas, shot: Shot, props: [Prop]) {
  for prop in props {
    match prop {
      :sprite(x, y, sprite) => stamp(edit picture, shot, x, y, sprite)
      :block(x, y, size, paint) => slab(edit picture, shot, x, y, size, paint)
      :sign(x, y, words) => {
        slab(edit picture, shot, x, y - y % 2, (words.size, 2), :white)
        picture.write(x, y, words, rgb(0x8c1c2c))
      }
    }
  }
}
