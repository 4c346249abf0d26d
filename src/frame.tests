test "a frame is a blank line, the whole picture, and two lines of caption" {
  style = each(Style.colored, Style.plain)
  var picture = Canvas.new()
  picture.paint(0, 0, canvas.rgb(0xff0000), '#')
  picture.paint(0, canvas.height - 1, canvas.rgb(0x0000ff), '^')
  top = "\n" + picture.lines(style).join("\n")
  expect Frame { picture, caption: "One.\nTwo.", pause: 1s }.text(style) == top + "\n  One.\n  Two."
  expect Frame { picture, caption: "One.", pause: 1s }.text(style) == top + "\n  One.\n"
}
