// Helpers for several modules' tests.
import ./clay { Clay }
import ./hazard { Hazard }

// What the neat house is like after these hazards.
pub fn after(hazards: [Hazard]) -> Clay {
  var clay = Clay.new()
  for hazard in hazards { clay = hazard.scene(clay).clay }
  clay
}
