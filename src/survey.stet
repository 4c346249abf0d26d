// The houses that several routes delivered, set side by side.
import ./arrival
import ./clay { Clay }
import ./hazard { Hazard }
import ./house
import ./route

// A house as it arrived, and the hazards that it met on the way.
pub data Delivery { hazards: List<Hazard>, clay: Clay }

fn label(at: Int) -> Text { "House {at + 1}" }

fn entry(deliveries: [Delivery], at: Int) -> List<Text> {
  Delivery { hazards, clay } = deliveries[at]
  aboard = clay.cells.filter_map(cell => cell)
  dented = aboard.count(lump => lump.is_dented)
  streaked = aboard.count(lump => lump.is_streaked)
  var differences = "{house.differences(clay, Clay.new())} from the neat house"
  if at > 0 {
    differences += ", {house.differences(clay, deliveries[0].clay)} from house 1"
  }

  [
    "  {label(at)}: {route.spell(hazards)}",
    "    Lumps: {aboard.size} aboard ({dented} dented, {streaked} streaked),"
      + " {clay.roadside.size} by the road.",
    "    The door is {arrival.whereabouts(clay)}.",
    "    Places that differ: {differences}.",
  ]
}

// There's a blank line above the survey, and below each of its paragraphs.
pub fn lines(deliveries: [Delivery]) -> List<Text> {
  var lines: List<Text> = [""]
  for at in 0..deliveries.size { lines.append(entry(deliveries, at) + [""]) }
  lines
}
