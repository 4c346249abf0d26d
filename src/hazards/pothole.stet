// A pothole throws the house in the air. It lands squat, and the door, which flew highest, lands
// last.
import ../knead { is_door, pick }
import ../molds { barred, blob }
import ../paints { Prop }
import ../plan { Spot }
import ../scene { Beat, Scene }
import ../scenery { road_level }

fn hole(x: Int) -> List<Prop> { [:sprite(x, road_level, ".kkkkkkk.\nkkkkkkkkk\n..kkkkk..")] }

// Sticks the door on top of the house, as it is, a little behind where it was.
fn toss_door(edit scene: Scene) {
  door = pick(scene.clay, spot => is_door(scene.clay, spot))
  foot = door.first() else panic("the door is always on the house")
  middle = door.sum(spot => spot.x) / door.size
  landing = (middle - 5).clamp(22, 32)
  perch = scene.clay.spots()
      .last_where(spot => (spot.x - landing).abs() <= 1 and not is_door(scene.clay, spot))
    else panic("the bedroom is below the landing")
  scene.shove(door, spot => spot.moved(landing - middle, perch.y + 1 - foot.y))
}

// Three rows from above the bedroom bulge out around the base, and what was on them drops.
fn slump(edit scene: Scene) {
  layer =
    pick(scene.clay, spot => 8 <= spot.y <= 10 and spot.x < 40 and not is_door(scene.clay, spot))
  scene.pour(layer, spot => blob(plan.footing, 2.2, 1.0, spot) + barred(spot.y >= 8))
  scene.shove(pick(scene.clay, spot => spot.y > 10 and spot.x < 40), spot => spot.moved(0, -3))
}

fn report(scene: Scene) -> Text {
  if scene.moves().is_empty() {
    "It all comes down again, much as it went up."
  } else {
    "It all comes down again, though not in the same order."
  }
}

pub fn play(edit scene: Scene) {
  scene.show(Beat {
    caption: "A pothole.\nThe driver steers carefully, so as to get it with every wheel.",
    pause: 2800ms,
    behind: hole(66),
    drive: 19,
  })

  scene.show(Beat {
    caption: "Bump.",
    pause: 800ms,
    behind: hole(47),
    jump: 2,
    sway: 1.5,
    drive: 29,
  })

  scene.show(Beat { caption: "BUMP.", pause: 1s, behind: hole(16), jump: 6, sway: -1.5, drive: 3 })
  scene.show(Beat { pause: 1900ms, behind: hole(13), jump: 6, drive: 7 })

  toss_door(edit scene)
  slump(edit scene)
  scene.bruise(spot => spot.y == 0)
  scene.crumble(Spot { x: 6, y: 0 }, 5)
  scene.show(Beat { caption: "Flump.", pause: 1500ms, behind: hole(4), sway: 2.0, drive: 9 })
  scene.show(Beat {
    caption: "{report(scene)}\nInside, the owner finds the cool side of the pillow.",
    pause: 3400ms,
    behind: hole(-5),
    drive: 11,
  })
}
