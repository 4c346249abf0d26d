// A house by itself and standing still, in a picture that's just as wide and as tall as it is.
import ./canvas { Canvas, Style }
import ./clay { Clay }
import ./house { sleeping_face }
import ./knead
import ./paints { Shot }
import ./plan { Spot }
import ./scenery

// `lines` run from the top down, and each takes up `width` columns.
pub data Portrait { width: Int, lines: List<Text> }

pub fn Portrait.of(clay: Clay, style: Style, seed: Int) -> Portrait {
  columns = clay.spots().map(spot => spot.x)
  back = columns.min() else panic("the bedroom is always there")
  front = columns.max() else panic("the bedroom is always there")
  height = knead.summit(clay).y + 1
  width = front + 1 - back
  lines = match style {
    :colored => in_color(clay, seed).cutout(back, width, height)
    :plain => in_letters(clay, back, front, height)
  }

  Portrait { width, lines }
}

fn daylight(seed: Int) -> Shot { Shot { seed, number: 0, distance: 0, warmth: 1.0 } }

// The whole stage, which is smaller than a canvas.
fn in_color(clay: Clay, seed: Int) -> Canvas {
  shot = daylight(seed)
  var picture = scenery.garden(shot)
  house.draw_sleeper(edit picture, shot, 0, 0)
  house.draw_house(edit picture, shot, clay, 0, 0, 0.0)
  picture
}

// There's a line for each row of clay, so that every lump shows.
fn in_letters(clay: Clay, back: Int, front: Int, height: Int) -> List<Text> {
  var lines = List<Text>()
  for y in reverse 0..height {
    var line = ""
    for x in back..=front {
      face = if y == house.face.y { sleeping_face.get(x - house.face.x) } else { none }
      line.push_char(Char(face else house.letter_at(clay, Spot { x, y })))
    }

    lines.push(line)
  }

  lines
}
