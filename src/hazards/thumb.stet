// A thumb comes out of the sky, and presses on whatever sticks up the most.
import ../canvas
import ../knead { noun_for, pick, summit }
import ../molds { barred, blob }
import ../paints { Prop }
import ../plan { Spot }
import ../scene { Beat, Scene }
import ../scenery { deck_level }

const fingertip = `
  fFFFFFFFf
  fffffffff
  ffFFFFFff
  fFwwwwwFf
  fFwwwwwFf
  fFwwwwwFf
  .fFwwwFf.
  .fffffff.
  ...fff...
  `

fn thumb(tip: Spot) -> List<Prop> {
  y = deck_level + tip.y
  [:block(tip.x - 4, y + 9, (9, canvas.height), :skin), :sprite(tip.x - 4, y, fingertip)]
}

fn is_under_thumb(tip: Spot, spot: Spot) -> Bool {
  across = (spot.x - tip.x).abs()
  across <= 4 and spot.y >= tip.y + [0, 0, 1, 1, 3][across]
}

// What's under the thumb wells up on both sides of it.
fn press(edit scene: Scene, tip: Spot) {
  scene.pour(pick(scene.clay, spot => is_under_thumb(tip, spot)), spot => {
    blob(tip.moved(0, 4), 1.0, 1.2, spot) + barred(is_under_thumb(tip, spot))
  })
}

pub fn play(edit scene: Scene) {
  peak = summit(scene.clay)

  // It never comes down as far as the bedroom or the cab.
  bottom = Spot { x: peak.x, y: max(peak.y - 8, plan.cab_height) }
  halfway = Spot { x: peak.x, y: max(peak.y - 3, plan.cab_height) }
  pressed = pick(scene.clay, spot => is_under_thumb(bottom, spot))
  victim = if pressed.is_empty() {
    noun_for(scene.clay, [peak])
  } else {
    noun_for(scene.clay, pressed)
  }

  scene.show(Beat { caption: "Nothing on the road for miles.", pause: 2s, drive: 23 })
  scene.show(Beat {
    caption: "A thumb.",
    pause: 2400ms,
    props: thumb(Spot { x: peak.x, y: max(peak.y + 2, 24) }),
  })

  press(edit scene, halfway)
  scene.show(Beat { caption: "It seems to be trying to help.", pause: 2s, props: thumb(halfway) })

  press(edit scene, bottom)
  scene.bruise(spot => is_under_thumb(bottom.moved(0, -2), spot))
  scene.show(Beat { pause: 2s, props: thumb(bottom) })

  scene.crumble(bottom.moved(0, 6), 3)
  scene.show(Beat {
    caption: "It has another look at the {victim}, and leaves. Nobody brings it up.\nInside, the owner dreams that he is made of something.",
    pause: 3600ms,
    props: thumb(Spot { x: peak.x, y: 26 }),
    drive: 11,
  })
}
