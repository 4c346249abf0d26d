// A roundabout stirs the house around the bed, and wrings out whatever is above it.
import ../house
import ../knead { pick }
import ../paints { Prop }
import ../plan { Spot }
import ../scene { Beat, Scene }
import ../scenery { road_level }

const road_sign = `
  ..bbbbb..
  .bbwwwbb.
  bbwbbbwbb
  bbwbbwwwb
  bbwbbbwbb
  .bbwwbbb.
  ..bbbbb..
  `

fn signpost(x: Int) -> List<Prop> {
  [:block(x + 4, road_level + 4, (1, 11), :steel), :sprite(x, road_level + 15, road_sign)]
}

const hub = Spot { x: plan.footing.x, y: plan.bed.y }
const rings = 11

// Moves the clay in each ring around the bed some of the way along it, from the front over the top.
// What reaches the end of its ring starts again, so the outline stays and the colors move.
fn stir(edit scene: Scene) {
  for radius in 0..=rings {
    ring = pick(scene.clay, spot => spot.distance(hub).round() == F64(radius))
      .sorted_by(spot => F64(hub.x - spot.x).atan2(F64(spot.y - hub.y)))
    scene.shove(ring, spot => {
      at = ring.find(spot) else panic("only the ring is moved")
      ring[(at + ring.size / 5) % ring.size]
    })
  }
}

// Slides the rows above the cab from side to side, into a corkscrew.
fn wring(edit scene: Scene, reach: F64) {
  scene.shove(pick(scene.clay, spot => spot.y > plan.cab_height), spot => {
    spot.moved(
      (reach * (F64(spot.y - plan.cab_height) * 0.7).sin()).round().to_int_clamped(-3, 3),
      0,
    )
  })
}

// A house that has changed in fewer places than this doesn't look stirred.
const smallest_stir = 20

fn report(scene: Scene) -> Text {
  if scene.moves().is_empty() {
    "Only the truck has gone around."
  } else if house.differences(scene.start, scene.clay) < smallest_stir {
    "Not much has gone around but the truck."
  } else {
    "Everything has gone around but the bed."
  }
}

pub fn play(edit scene: Scene) {
  scene.show(Beat {
    caption: "A roundabout.\nThe driver wants the second exit.",
    pause: 2400ms,
    behind: signpost(65),
    drive: 58,
  })

  stir(edit scene)
  scene.show(Beat {
    caption: "He misses it.",
    pause: 1500ms,
    behind: signpost(3),
    sway: -2.0,
    drive: 61,
  })

  stir(edit scene)
  wring(edit scene, 1.2)
  scene.show(Beat {
    caption: "He misses it again.",
    pause: 1700ms,
    behind: signpost(65),
    sway: 2.0,
    drive: 62,
  })

  wring(edit scene, 1.6)
  scene.crumble(Spot { x: 4, y: 16 }, 4)
  scene.show(Beat { pause: 1700ms, behind: signpost(3), sway: -2.0, drive: 9 })
  scene.show(Beat {
    caption: "{report(scene)}\nInside, the owner dreams of being stirred into tea.",
    pause: 3400ms,
    behind: signpost(-6),
    drive: 11,
  })
}
