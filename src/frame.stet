// One picture, with its caption.
import ./canvas { Canvas, Style }

// `pause` is how long the frame is held before the next one.
pub data Frame { picture: Canvas, caption: Text, pause: Duration }

const caption_rows = 2

// Every frame has the same number of lines, so that in a small terminal each replaces the last.
pub fn Frame.text(self, style: Style) -> Text {
  var lines: List<Text> = [""]
  lines.append(@picture.lines(style))
  caption = @caption.lines()
  for row in 0..caption_rows {
    lines.push(if caption.get(row) is some(words) { "  {words}" } else { "" })
  }

  lines.join("\n")
}
