// Other orders in which to meet the same hazards.
import ./hazard { Hazard }

pub type Order = backwards

pub fn Order.arrange(self, hazards: [Hazard]) -> List<Hazard> {
  match self {
    :backwards => hazards.reversed()
  }
}
