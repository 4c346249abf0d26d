// Shapes for knead.pour. A mold gives each spot a number, and clay fills the lowest first.
import ./plan { Spot }

// A mold in the shape of a brush stroke, through points that are each an x, a y and a thickness.
pub fn stroke(points: [(Int, Int, F64)], spot: Spot) -> F64 {
  var nearest = F64.infinity()
  for at in 1..points.size {
    (x, y, thickness) = points[at - 1]
    (next_x, next_y, next_thickness) = points[at]
    for step in 0..=12 {
      along = F64(step) / 12.0
      across = F64(spot.x - x) - F64(next_x - x) * along
      up = F64(spot.y - y) - F64(next_y - y) * along
      nearest = min(nearest, across.hypot(up) / (thickness + (next_thickness - thickness) * along))
    }
  }

  nearest
}

// A mold in the shape of an ellipse with these radii.
pub fn blob(center: Spot, wide: F64, tall: F64, spot: Spot) -> F64 {
  (F64(spot.x - center.x) / wide).hypot(F64(spot.y - center.y) / tall)
}

// Added to a mold, this keeps clay out of a spot unless there's no other way to stay stuck on.
pub fn barred(is_barred: Bool) -> F64 {
  if is_barred { 99.0 } else { 0.0 }
}
