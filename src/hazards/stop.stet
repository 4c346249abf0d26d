// The truck stops hard for a duck, and the front of the house carries on over the cab.
import ../knead { is_door, noun_for, pick }
import ../molds { stroke }
import ../paints { Prop }
import ../plan { Spot }
import ../scene { Beat, Scene }
import ../scenery { road_level }

const duck = `
  ..yy..
  ..yyoo
  yyyy..
  .yyy..
  ..o...
  `

fn duck_at(x: Int) -> List<Prop> { [:sprite(x, road_level + 1, duck)] }

// How many lumps the truck's speed can throw.
const thrown_lumps = 46

fn report(scene: Scene, victim: Str) -> Text {
  if scene.moves().any(move => move.noun == victim and move.to.x > move.from.x) {
    "The {victim} does not."
  } else {
    "So, for once, does the {victim}."
  }
}

pub fn play(edit scene: Scene) {
  scene.show(Beat {
    caption: "Open road. The driver makes up some time.",
    pause: 1800ms,
    sway: -2.0,
    drive: 31,
  })

  scene.show(Beat { caption: "A duck.", pause: 1300ms, props: duck_at(71), sway: -2.0, drive: 7 })

  scene.shove(pick(scene.clay, spot => spot.y >= 8), spot => spot.moved((spot.y - 6) / 3, 0))
  nearest = pick(scene.clay, spot => spot.x < plan.cab_back)
    .sorted_by(spot => spot.distance(Spot { x: plan.cab_back + 2, y: 4 }))
  front = nearest.first_items(thrown_lumps)

  // The door goes in one piece, if enough of it is caught.
  takes_door = front.count(spot => is_door(scene.clay, spot)) >= 4
  thrown =
    nearest.filter(spot => if is_door(scene.clay, spot) { takes_door } else { front.has(spot) })
  victim = noun_for(scene.clay, thrown)
  reach = [(37, 7, 2.0), (42, 9, 2.0), (48, 10, 2.2)]
  scene.pour(thrown, spot => stroke(reach, spot))
  scene.show(Beat { caption: "The truck stops.", pause: 1100ms, props: duck_at(64), sway: 2.0 })

  stretch = [(36, 7, 1.8), (43, 8, 1.4), (52, 8, 1.5), (56, 7, 1.6), (58, 5, 1.6)]
  flying = pick(scene.clay, spot => spot.x >= 38 and spot.y >= 5 and stroke(reach, spot) < 1.8)
  scene.pour(flying, spot => stroke(stretch, spot))
  scene.bruise(spot => spot.y == plan.cab_height and plan.cab_back <= spot.x < 47)
  scene.settle()
  scene.show(Beat {
    caption: "The truck stops.\n{report(scene, victim)}",
    pause: 2200ms,
    props: duck_at(64),
    sway: 1.0,
  })

  scene.show(Beat { pause: 1800ms, props: duck_at(66) })

  scene.crumble(Spot { x: 61, y: 2 }, 2)
  scene.show(Beat {
    caption: "The duck goes on its way. The driver is now in the shade.\nInside, the owner dreams of a diving board.",
    pause: 3400ms,
    props: duck_at(73),
    drive: 11,
  })
}
