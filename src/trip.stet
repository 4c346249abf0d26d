// The trip, as the frames that show it.
import ./canvas { Canvas, Style }
import ./clay { Clay }
import ./house
import ./paints { Shot }
import ./scenery { deck_level }

// `pause` is how long the frame is held before the next one.
pub data Frame { picture: Canvas, caption: Text, pause: Duration }

const caption_rows = 2

// Every frame has the same number of lines, so that in a small terminal each replaces the last.
pub fn Frame.text(self, style: Style) -> Text {
  var lines: List<Text> = [""]
  lines.append(@picture.lines(style))
  caption = @caption.lines()
  for row in 0..caption_rows {
    lines.push(if caption.get(row) is some(words) { "  {words}" } else { "" })
  }

  lines.join("\n")
}

pub type Trip { pub readonly clay: Clay, shot: Shot }

pub fn Trip.new(seed: Int) -> Trip {
  Trip { clay: Clay.new(), shot: Shot { seed, number: 0, distance: 0, warmth: 0.0 } }
}

// Nobody knows how long the trip will be, so the sky only ever gets part of the way to full day.
fn Trip.drive(edit self, pixels: Int) {
  @shot.number += 1
  @shot.distance += pixels
  @shot.warmth += (0.9 - @shot.warmth) / 24.0
}

fn Trip.on_the_road(self, sway: F64) -> Canvas {
  var picture = scenery.backdrop(@shot)
  scenery.draw_truck(edit picture, @shot, 0, 0)
  house.draw_house(edit picture, @shot, @clay, 0, deck_level, sway)
  house.draw_sleeper(edit picture, @shot, 0, deck_level)
  picture
}

pub fn Trip.set_off(edit self) -> List<Frame> {
  var frames = List<Frame>()
  frames.push(Frame {
    picture: @on_the_road(0.0),
    caption: "WIDE LOAD, SOFT HOUSE\nDawn. A neat house, on a truck. The owner said not to wake him.",
    pause: 3500ms,
  })

  @drive(7)
  frames.push(Frame { picture: @on_the_road(-1.6), caption: "The truck sets off.", pause: 1200ms })
  @drive(13)
  frames.push(Frame {
    picture: @on_the_road(1.0),
    caption: "The truck sets off.\nA moment later, so does the roof.",
    pause: 2s,
  })

  frames
}
