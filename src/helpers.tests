// Helpers for several modules' tests.
import ./clay { Clay }
import ./hazard { Hazard }
import ./scene { Scene }

// What the neat house is like after these hazards.
pub fn after(hazards: [Hazard]) -> Clay {
  var scene = Scene.new(Clay.new())
  for hazard in hazards { hazard.play(edit scene) }
  scene.clay
}
