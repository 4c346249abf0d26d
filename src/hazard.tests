import ./clay { Clay }
import ./plan { Part, Spot }

fn after(hazards: [Hazard]) -> Clay {
  var scene = Scene.new(Clay.new())
  for hazard in hazards { hazard.play(edit scene) }
  scene.clay
}

fn spots_of(clay: Clay, part: Part) -> List<Spot> {
  clay.spots().filter(spot => clay.at(spot)?.part == part)
}

test "a low bridge smears the roof into a quiff" {
  roof = spots_of(after([:bridge]), :roof)
  expect roof.any(spot => spot.x < plan.house_back and spot.y > 17)  // It sweeps back and up.
  expect roof.all(spot => spot.x < 28 or spot.y < 14)  // It's slicked down at the front.
}
