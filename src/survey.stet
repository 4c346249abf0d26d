// The houses that several routes delivered, set side by side.
import ./arrival
import ./canvas { Style }
import ./clay { Clay }
import ./hazard { Hazard }
import ./house
import ./portrait { Portrait }
import ./route

// A house as it arrived, and the hazards that it met on the way.
pub data Delivery { hazards: List<Hazard>, clay: Clay }

fn label(at: Int) -> Text { "House {at + 1}" }

fn entry(deliveries: [Delivery], at: Int) -> List<Text> {
  Delivery { hazards, clay } = deliveries[at]
  aboard = clay.cells.filter_map(cell => cell)
  dented = aboard.count(lump => lump.is_dented)
  streaked = aboard.count(lump => lump.is_streaked)
  var differences = "{house.differences(clay, Clay.new())} from the neat house"
  if at > 0 {
    differences += ", {house.differences(clay, deliveries[0].clay)} from house 1"
  }

  [
    "  {label(at)}: {route.spell(hazards)}",
    "    Lumps: {aboard.size} aboard ({dented} dented, {streaked} streaked),"
      + " {clay.roadside.size} by the road.",
    "    The door is {arrival.whereabouts(clay).words}.",
    "    Places that differ: {differences}.",
  ]
}

// The columns before each picture.
const gap = 2

// A picture, with its label as its last line.
fn exhibit(picture: Portrait, label: Str) -> Portrait {
  width = max(picture.width, label.size)
  margin = " ".repeat(width - picture.width)
  Portrait { width, lines: picture.lines.map(line => line + margin) + [label.pad_end(width)] }
}

// Each row holds as many as fit, and always at least one.
fn in_rows(exhibits: [Portrait], columns: Int) -> List<List<Portrait>> {
  var rows = List<List<Portrait>>(), row = List<Portrait>(), used = 0
  for next in exhibits {
    if not row.is_empty() and used + gap + next.width > columns {
      rows.push(row)
      row = []
      used = 0
    }

    row.push(next)
    used += gap + next.width
  }

  if not row.is_empty() { rows.push(row) }
  rows
}

// Stands the pictures on one level, with blanks above the shorter ones.
fn side_by_side(row: [Portrait]) -> List<Text> {
  height = row.map(exhibit => exhibit.lines.size).max() else panic("no row is empty")
  var lines: List<Text> = List.filled(height, "")
  for exhibit in row {
    blank = " ".repeat(exhibit.width)
    for down, part in List.filled(height - exhibit.lines.size, blank) + exhibit.lines {
      lines[down] += " ".repeat(gap) + part
    }
  }

  lines.map(line => line.trim_end())
}

// There's a blank line above the survey, and below each of its paragraphs.
pub fn lines(deliveries: [Delivery], style: Style, seed: Int, columns: Int) -> List<Text> {
  var lines: List<Text> = [""], exhibits = List<Portrait>()
  for at, delivery in deliveries {
    lines.append(entry(deliveries, at) + [""])
    exhibits.push(exhibit(Portrait.of(delivery.clay, style, seed), label(at)))
  }

  for row in in_rows(exhibits, columns) { lines.append(side_by_side(row) + [""]) }
  lines
}
