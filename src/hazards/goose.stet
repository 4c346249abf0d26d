// A goose flies straight through the thickest part of the house, and leaves a hole of its own
// shape.
import ../clay { Clay }
import ../knead { is_door, noun_for }
import ../paints { Prop }
import ../plan { Spot }
import ../scene { Beat, Scene }
import ../scenery { deck_level }

const wings_up = `
  ......ww..
  .ww..www..
  owwwwwwwww
  ....wwww..
  `

const wings_down = `
  .ww.......
  owwwwwwwww
  ....wwww..
  ......ww..
  `

fn goose(corner: Spot, pose: Str) -> List<Prop> { [:sprite(corner.x, deck_level + corner.y, pose)] }

// The spots that the goose covers.
fn outline(corner: Spot) -> List<Spot> {
  var spots = List<Spot>()
  for up, row in wings_up.lines().reversed() {
    for right, key in row.bytes {
      if key != '.' { spots.push(corner.moved(right, up)) }
    }
  }

  spots
}

// The spots that touch the goose by a side.
fn rim(corner: Spot) -> Set<Spot> {
  body = outline(corner)
  Set.of(body.flat_map(spot => spot.neighbors().filter(next => not body.has(next))))
}

fn is_in_the_way(clay: Clay, spot: Spot) -> Bool {
  spot.is_soft() and clay.at(spot) is not none and not is_door(clay, spot)
}

// How many of the nine spots around this one have clay, if the goose could take the middle one.
fn thickness(clay: Clay, spot: Spot) -> Int {
  if not is_in_the_way(clay, spot) { return 0 }
  [-1, 0, 1].sum(up => [-1, 0, 1].count(right => clay.at(spot.moved(right, up)) is not none))
}

// Where the hole would be cleanest, with clay all around it. The goose stays above the bedroom.
fn target(clay: Clay) -> Spot {
  body = outline(Spot { x: 0, y: 0 })
  plan.stage.filter(corner => corner.y >= plan.upstairs).max_by(corner => {
    body.sum(offset => thickness(clay, corner.moved(offset.x, offset.y)))
  }) else panic("the stage isn't empty")
}

// A hole of fewer lumps than this, out of the goose's 21, wouldn't be taken for a goose.
const smallest_likeness = 14

// Nor would one with clay in fewer spots than this, out of the 23 of its rim.
const smallest_rim = 15

fn report(scene: Scene, corner: Spot, struck: [Spot], victim: Str) -> Text {
  hole =
    outline(corner).filter(spot => scene.start.at(spot) is not none and scene.clay.at(spot) is none)
  around = rim(corner).count(spot => scene.clay.at(spot) is not none)
  if struck.is_empty() {
    "It has missed."
  } else if hole.size < smallest_likeness or around < smallest_rim {
    "There is a piece missing from the {victim}."
  } else {
    "There is a goose-shaped hole in the {victim}."
  }
}

pub fn play(edit scene: Scene) {
  corner = target(scene.clay)
  struck = outline(corner).filter(spot => is_in_the_way(scene.clay, spot))
  victim = noun_for(scene.clay, struck)
  scene.show(Beat {
    caption: "A goose.\nIt has flown this way every morning, and there has never been a house.",
    pause: 3s,
    props: goose(Spot { x: 66, y: max(corner.y, 14) }, wings_down),
    drive: 13,
  })

  scene.show(Beat {
    caption: "It sees no reason to change now.",
    pause: 1700ms,
    props: goose(Spot { x: max(corner.x + 11, 47), y: max(corner.y, 11) }, wings_up),
    drive: 11,
  })

  scene.show(Beat { caption: "Pap.", pause: 1900ms, props: goose(corner, wings_up), drive: 7 })

  for spot in struck { scene.shed(spot) }
  scene.bruise(spot => spot.neighbors().any(next => struck.has(next)))
  scene.show(Beat {
    caption: "Honk.",
    pause: 1500ms,
    props: goose(Spot { x: 2, y: corner.y + 3 }, wings_down),
    drive: 7,
  })

  news = report(scene, corner, struck, victim)
  scene.show(Beat {
    caption: "{news} The goose is fine.\nInside, the owner feels a draft, and pulls up the quilt.",
    pause: 3400ms,
    props: goose(Spot { x: -4, y: corner.y + 6 }, wings_up),
    drive: 9,
  })
}
