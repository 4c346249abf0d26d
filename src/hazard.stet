// Everything that can happen to a house on a highway.
import ./clay { Clay }
import ./hazards/bridge
import ./hazards/toll
import ./hazards/stop
import ./hazards/hay
import ./hazards/pothole
import ./hazards/roundabout
import ./hazards/goose
import ./hazards/thumb
import ./hazards/hail
import ./scene { Scene }

pub table Hazard | title: Str {
  bridge         | "low bridge"
  toll           | "toll booth"
  stop           | "hard stop"
  hay            | "hay cart"
  pothole        | "pothole"
  roundabout     | "roundabout"
  goose          | "goose"
  thumb          | "thumb"
  hail           | "hail"
}

// What this hazard does to this clay. Nothing else, such as the seed, has any say in it.
pub fn Hazard.scene(self, clay: Clay) -> Scene {
  claim result.start == clay

  var scene = Scene.new(clay)
  match self {
    :bridge => bridge.play(edit scene)
    :toll => toll.play(edit scene)
    :stop => stop.play(edit scene)
    :hay => hay.play(edit scene)
    :pothole => pothole.play(edit scene)
    :roundabout => roundabout.play(edit scene)
    :goose => goose.play(edit scene)
    :thumb => thumb.play(edit scene)
    :hail => hail.play(edit scene)
  }

  scene
}

// The clay as it's last seen in this hazard's scene, which is how a trip carries it on.
pub fn Hazard.work(self, clay: Clay) -> Clay { @scene(clay).beats.last()?.0 else clay }

// The clay once each of these hazards has worked on it in turn.
pub spec fn worked(clay: Clay, hazards: [Hazard]) -> Clay {
  first = hazards.first() else return clay
  worked(first.work(clay), hazards[1..])
}

pub proof fn one_more_hazard(clay: Clay, hazards: [Hazard], last: Hazard) {
  claim worked(clay, hazards + [last]) == last.work(worked(clay, hazards))

  if hazards.first() is some(first) { one_more_hazard(first.work(clay), hazards[1..], last) }
}
