// A hailstone falls on each column of the house, all at once, and knocks a little off its top.
import ../clay { Clay }
import ../hailstones
import ../paints { Prop }
import ../plan { Spot }
import ../scene { Beat, Scene }
import ../scenery { deck_level }

const small_cloud = `
  .......ssssss.....ssssssss........
  ..ssssssssssssssssssssssssssssss..
  ssssssssssssssssssssssssssssssssss
  ..SSSSSS..SSSSSSSS..SSSSSS.SSSSS..
  `

fn cloud(x: Int) -> List<Prop> { [:sprite(x, 36, small_cloud)] }

// The highest lump in each column that has any.
fn skyline(clay: Clay) -> List<Spot> {
  List.filled_by(plan.width, x => x).filter_map(x => hailstones.column(clay, x).last())
}

// A stone over each of these lumps, as far above it as `gap` says.
fn stones(tops: [Spot], gap: fn(Spot) -> Int) -> List<Prop> {
  tops.map(top => Prop.sprite(top.x, deck_level + top.y + 1 + gap(top), "w"))
}

// From 0 to 4, and never alike for neighbors, so that stones in the air don't join up into a line.
fn scatter(spot: Spot) -> Int { spot.x * 2 % 5 }

// A column may have door or bedroom on top, or be built up again by a piece that came loose.
fn report(scene: Scene) -> Text {
  (earlier, later) = (skyline(scene.start), skyline(scene.clay))
  if later.all(top => earlier.any(was => was.x == top.x and was.y > top.y)) {
    "The house is a little shorter all over."
  } else if earlier.any(was => not later.any(top => top.x == was.x and top.y >= was.y)) {
    "The house is a little shorter in places."
  } else {
    "The house is no shorter than it was."
  }
}

pub fn play(edit scene: Scene) {
  targets = skyline(scene.clay)
  scene.show(Beat {
    caption: "A cloud.\nThere is just the one, and it is about the size of a house.",
    pause: 2800ms,
    behind: cloud(42),
    drive: 17,
  })

  scene.show(Beat {
    caption: "Hail.\nIt has brought enough for everybody.",
    pause: 2400ms,
    behind: cloud(12),
    props: stones(targets, top => 2 + scatter(top)),
    drive: 7,
  })

  scene.show(Beat {
    caption: "Tock.",
    pause: 1700ms,
    behind: cloud(12),
    props: stones(targets, _ => 0),
    drive: 7,
  })

  scene.pelt()
  scene.settle()
  scene.show(Beat {
    caption: "Tickatickaticka. Tick.",
    pause: 1900ms,
    behind: cloud(9),
    props: stones(skyline(scene.clay), top => 1 + scatter(top)),
    sway: 1.0,
    drive: 9,
  })

  scene.show(Beat {
    caption: "{report(scene)}\nInside, the owner dreams of a short round of applause.",
    pause: 3400ms,
    behind: cloud(-19),
    drive: 11,
  })
}
