test "two pixels share a character, and each line resets its colors" {
  var picture = Canvas.new()
  picture.paint(0, height - 1, rgb(0xff0000), '#')
  picture.paint(0, height - 2, rgb(0x0000ff), '#')
  lines = picture.lines(:colored)
  expect lines.size == 20
  expect lines[0].starts_with("\u{1b}[38;2;255;0;0m\u{1b}[48;2;0;0;255m▀")
  expect lines.all(line => line.count("▀") == 78 and line.ends_with("\u{1b}[0m"))
  expect picture.lines(:plain)[0] == "#"
}

test "what's beyond the edge is out of shot" {
  var picture = Canvas.new()
  picture.write(-2, 0, "hello", rgb(0xffffff))
  picture.paint(width, 0, rgb(0xffffff), '#')
  picture.paint(0, -1, rgb(0xffffff), '#')
  expect picture.lines(:plain).join("") == "llo"
}

test "a thumbprint doesn't blur an edge" {
  var picture = Canvas.new()
  picture.paint(1, 0, rgb(0xffffff))
  picture.press(0, 0, "(@)", 0.2)
  line = picture.lines(:colored)[rows - 1]
  expect line.has('(') and not line.has('@') and line.has(')')
}
