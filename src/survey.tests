import ./helpers { after }
import ./plan

fn delivered(hazards: [Hazard]) -> Delivery { Delivery { hazards, clay: after(hazards) } }

test "an entry counts the lumps, finds the door, and compares later houses with the first" {
  houses = [delivered([:bridge, :hay]), delivered([]), delivered([:bridge, :hay])]
  expect entry(houses, 0) == [
    "  House 1: bridge hay",
    "    Lumps: 308 aboard (19 dented, 65 streaked), 8 by the road.",
    "    The door is on the ground floor, of all places.",
    "    Places that differ: 166 from the neat house.",
  ]
  expect entry(houses, 1) == [
    "  House 2: home",
    "    Lumps: 316 aboard (0 dented, 0 streaked), 0 by the road.",
    "    The door is on the ground floor, of all places.",
    "    Places that differ: 0 from the neat house, 166 from house 1.",
  ]
  expect entry(houses, 2)[3] == "    Places that differ: 166 from the neat house, 0 from house 1."
}

test "a lump may be both dented and streaked, and marks by the road aren't counted" {
  var clay = Clay.new()
  for spot in [plan.Spot { x: 17, y: 0 }, plan.Spot { x: 18, y: 0 }, plan.Spot { x: 32, y: 0 }] {
    clay.dent(spot)
    clay.streak(spot)
  }

  clay.shed(plan.Spot { x: 17, y: 0 })
  lines = entry([Delivery { hazards: [], clay }], 0)
  expect lines[1] == "    Lumps: 315 aboard (2 dented, 2 streaked), 1 by the road."

  // The third lump is a piece of the door, which keeps its letter.
  expect lines[3] == "    Places that differ: 2 from the neat house."
}
