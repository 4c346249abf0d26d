// A low bridge scrapes off whatever is on top, which springs back as a quiff.
import ../clay { Clay }
import ../knead { noun_for, pick }
import ../molds { barred, blob, stroke }
import ../paints { Prop }
import ../plan { Spot }
import ../scene { Beat, Scene }
import ../scenery { deck_level, road_level }

const span = `
  w..w..w..w..w
  wwwwwwwwwwwww
  BBBSBBBSBBBSB
  BSBBBSBBBSBBB
  BBBBBBBBBBBBB
  BBBBBBBBBBBBB
  yykkyykkyykky
  `

// The bridge is seen from its end, and `x` is the edge that the house hits.
fn under(x: Int, clearance: Int, beat: Beat) -> Beat {
  level = deck_level + clearance
  pier: Prop = :block(x + 4, road_level + 4, (5, level - road_level - 4), :shadow)
  Beat {
    ..beat,
    behind: [pier],
    props: [:sprite(x, level, span), :sign(x + 4, level + 2, " LOW ")],
  }
}

// However flat the house has become, there's a bridge that cuts into its bulk, if the cab fits.
fn clearance_for(clay: Clay) -> Int {
  for y in reverse plan.cab_height..=11 {
    if clay.spots().count(spot => spot.y == y and spot.x >= plan.house_back) >= 20 { return y }
  }

  plan.cab_height
}

// Fewer lumps than this wouldn't be taken for a quiff.
const smallest_quiff = 10

// `top` is where the lumps in the bridge's way were, before it scraped them.
fn report(scene: Scene, top: [Spot], victim: Str) -> Text {
  scraped = Set.of(top.map(spot => scene.start.at(spot)?.id))
  left = scene.clay.spots().count(spot => scraped.has(scene.clay.at(spot)?.id))
  if left < smallest_quiff {
    "There isn't enough left for a quiff."
  } else {
    "The {victim} is now a quiff."
  }
}

// Where the bridge's edge is halfway along the house, and then at the back of it. Each time, all
// that it has scraped is pushed behind that column.
const ploughed_to = 29
const smeared_to = 18

pub fn play(edit scene: Scene) {
  clearance = clearance_for(scene.clay)
  top = pick(scene.clay, spot => spot.y >= clearance)
  scene.show(under(63, clearance, Beat {
    caption: "A low bridge.\nThe driver ducks, which should do it.",
    pause: 2600ms,
    drive: 32,
  }))

  if top.is_empty() {
    scene.show(under(21, clearance, Beat { pause: 1500ms, drive: 21 }))
    scene.show(under(0, clearance, Beat {
      caption: "It does. There's nothing left up there to hit.",
      pause: 2500ms,
    }))

    return
  }

  ploughed = top.filter(spot => spot.x >= ploughed_to)
  scene.pour(ploughed, spot => {
    blob(Spot { x: ploughed_to - 1, y: clearance + 2 }, 1.0, 1.0, spot)
      + barred(spot.x >= ploughed_to or spot.y < clearance)
  })

  scene.show(under(ploughed_to, clearance, Beat { caption: "Thup.", pause: 900ms, drive: 11 }))

  smear = [(smeared_to - 1, clearance + 1, 3.0), (10, clearance + 2, 2.6), (1, clearance + 2, 1.0)]
  scene.pour(pick(scene.clay, spot => spot.y >= clearance), spot => {
    stroke(smear, spot) + barred(spot.x >= smeared_to or spot.y < clearance)
  })

  scene.bruise(spot => spot.y == clearance - 1 and spot.x >= smeared_to)
  scene.show(under(smeared_to, clearance, Beat {
    caption: "Thuuuuuuuuuuuuuup.",
    pause: 1700ms,
    drive: 19,
  }))

  scene.crumble(Spot { x: 0, y: clearance + 2 }, top.size / 12)
  quiff = [
    (34, clearance, 0.8),
    (26, clearance, 2.6),
    (19, clearance + 2, 3.6),
    (16, clearance + 5, 2.9),
    (17, clearance + 8, 2.0),
    (21, clearance + 9, 1.2),
  ]
  smeared = pick(scene.clay, spot => spot.y >= clearance)
  victim = noun_for(scene.clay, smeared)
  scene.pour(smeared, spot => stroke(quiff, spot))
  scene.show(under(-3, clearance, Beat { caption: "Boing.", pause: 1300ms, sway: 1.5, drive: 8 }))

  scene.show(under(-11, clearance, Beat {
    caption: "{report(scene, top, victim)}\nInside, the owner dreams that he is at the barber's.",
    pause: 3200ms,
    drive: 9,
  }))
}
