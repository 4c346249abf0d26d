// A hay cart brushes past, and leaves a yellow streak on whatever is at its height.
import ../clay { Clay }
import ../knead { is_door, pick }
import ../paints { Prop }
import ../plan { Spot }
import ../scene { Beat, Scene }
import ../scenery { deck_level }

const horse_and_cart = `
  ..wk..................
  .wwwk.................
  wwwwk.................
  ...wwwwddddddddddddddd
  ...wwwwwdddddddddddddd
  ...wwwww.kkk.....kkk..
  ...w...wk.d.k...k.d.k.
  ..w....wkdddk...kdddk.
  ..k....kk.d.k...k.d.k.
  .........kkk.....kkk..
  `

// The hay is stacked high enough to reach `row` of the house.
fn cart(x: Int, row: Int) -> List<Prop> {
  top = deck_level + row + 4
  var props: List<Prop> = [:sprite(x, 2, horse_and_cart)]
  for y in 9..=top {
    inset = max(y - top + 3, 0) + y % 2
    props.push(
      :block(
        x + 7 + inset,
        y,
        (15 - 2 * inset + y % 3, 1),
        if y % 3 == 0 { :straw } else { :yellow },
      )
    )
  }

  props
}

// How far a spot is above the middle of the streak, which climbs as the cart rides up the verge.
fn above_streak(row: Int, spot: Spot) -> Int { spot.y - row - max(38 - spot.x, 0) / 6 }

fn is_brushed(row: Int, spot: Spot) -> Bool { above_streak(row, spot).abs() <= 1 }

fn brush(edit scene: Scene, row: Int, from_x: Int) {
  for spot in scene.clay.spots() {
    if spot.x >= from_x and is_brushed(row, spot) { scene.streak(spot) }
  }
}

// How many columns of the house have yellow in them. The door doesn't turn yellow.
fn streak_width(clay: Clay) -> Int {
  yellow =
    clay.spots().filter(spot => clay.at(spot)?.is_streaked == true and not is_door(clay, spot))
  Set.of(yellow.map(spot => spot.x)).size
}

const narrowest_streak = 6

// At this height, the cart brushes the whole of the bedroom's ceiling, which is always there.
const lowest_row = plan.upstairs - 3

pub fn play(edit scene: Scene) {
  // Each cart is loaded to wherever the house is cleanest.
  clean = scene.clay.spots().filter(spot => scene.clay.at(spot)?.is_streaked == false)
  row = [8, 12, 16, lowest_row].max_by(row => clean.count(spot => is_brushed(row, spot)))
    else panic("there are rows")
  scene.show(Beat {
    caption: "A hay cart, coming the other way.\nEach driver feels that he has left plenty of room.",
    pause: 2800ms,
    props: cart(58, row),
    drive: 12,
  })

  brush(edit scene, row, 36)
  scene.show(Beat { caption: "Fffff", pause: 900ms, props: cart(32, row), sway: -1.0, drive: 14 })

  brush(edit scene, row, 0)
  dragged = pick(scene.clay, spot => row + 2 <= spot.y <= row + 4)
  scene.shove(dragged, spot => spot.moved(if spot.y == row + 3 { -3 } else { -1 }, 0))
  scene.show(Beat {
    caption: "Fffffffffffffffffffft.",
    pause: 1600ms,
    props: cart(-6, row),
    sway: -1.6,
    drive: 7,
  })

  scene.crumble(Spot { x: 8, y: row + 3 }, 1)
  scene.settle()

  // On a worn house, the top of the load may have met only the door, or clay that has come off.
  if streak_width(scene.clay) < narrowest_streak { brush(edit scene, lowest_row, 0) }
  scene.show(Beat {
    caption: "The house has a yellow streak. Both drivers wave.\nInside, the owner very nearly sneezes.",
    pause: 3200ms,
    props: cart(-17, row),
    sway: 1.0,
    drive: 12,
  })
}
