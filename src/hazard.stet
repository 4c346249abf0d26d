// Everything that can happen to a house on a highway.
import ./hazards/bridge
import ./scene { Scene }

pub table Hazard | title: Str {
  bridge         | "low bridge"
}

pub fn Hazard.play(self, edit scene: Scene) {
  match self {
    :bridge => bridge.play(edit scene)
  }
}
