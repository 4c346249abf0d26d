// A house by itself and standing still, in a picture that's just as wide and as tall as it is.
import ./clay { Clay }
import ./house { sleeping_face }
import ./knead
import ./plan { Spot }

// `lines` run from the top down, and each takes up `width` columns.
pub data Portrait { width: Int, lines: List<Text> }

pub fn Portrait.of(clay: Clay) -> Portrait {
  columns = clay.spots().map(spot => spot.x)
  back = columns.min() else panic("the bedroom is always there")
  front = columns.max() else panic("the bedroom is always there")
  height = knead.summit(clay).y + 1
  Portrait { width: front + 1 - back, lines: in_letters(clay, back, front, height) }
}

// There's a line for each row of clay, so that every lump shows.
fn in_letters(clay: Clay, back: Int, front: Int, height: Int) -> List<Text> {
  var lines = List<Text>()
  for y in reverse 0..height {
    var line = ""
    for x in back..=front {
      face = if y == house.face.y { sleeping_face.get(x - house.face.x) } else { none }
      line.push_char(Char(face else house.letter_at(clay, Spot { x, y })))
    }

    lines.push(line)
  }

  lines
}
