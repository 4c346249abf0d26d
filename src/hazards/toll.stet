// A toll booth squeezes one end of the ground floor, which has nowhere to go but upstairs.
import math { pi }
import ../clay { Clay }
import ../knead { noun_for, pick }
import ../molds { barred, blob }
import ../paints { Prop }
import ../plan { Spot, bedroom_back, bedroom_front, upstairs }
import ../scene { Beat, Scene }
import ../scenery { road_level }

const booth = `
  rwrwrw
  rwrwrw
  wggggw
  wgbbgw
  wgffgw
  wgffgw
  wbbbbw
  wwwwww
  wwwwww
  rrrrrr
  wwwwww
  wwwwww
  ssssss
  `

// `back` and `front` are the inner edges of the lane. The booths only reach the ground floor.
fn booths(back: Int, front: Int) -> List<Prop> {
  [back - 6, front].flat_map(x => {
    parts: List<Prop> = [:sprite(x, road_level, booth), :sign(x + 1, road_level + 4, "TOLL")]
    parts
  })
}

// Pushes lumps in under the upper floor, which rises to make room for them.
fn send_upstairs(edit scene: Scene, lumps: [Spot], middle: Int) {
  radius = 5.0
  rise = F64(lumps.size) / (pi / 2.0 * radius)
  scene.shove(pick(scene.clay, spot => spot.y >= upstairs), spot => {
    across = F64(spot.x - middle) / (radius + 1.0)
    spot.moved(
      0,
      (rise * 0.85 * max(1.0 - across * across, 0.0).sqrt()).round().to_int_clamped(0, 12),
    )
  })

  scene.pour(lumps, spot => {
    blob(Spot { x: middle, y: upstairs }, radius, rise + 1.0, spot) + barred(spot.y < upstairs)
  })
}

// Where all of a part's lumps aboard are. Those of "wall" include the bedroom's.
fn lumps_called(clay: Clay, noun: Str) -> List<Spot> {
  clay.spots().filter(spot => clay.at(spot)?.part.noun == noun)
}

// Half is enough.
fn is_mostly_up(lumps: [Spot]) -> Bool { lumps.count(spot => spot.y >= upstairs) * 2 >= lumps.size }

fn report(scene: Scene, victim: Str) -> Text {
  moves = scene.moves()
  if moves.is_empty() {
    has_shed = scene.clay.roadside.size > scene.start.roadside.size
    return if has_shed { "It was mostly the mirrors." } else { "It was only the mirrors." }
  }

  if not moves.any(move => move.noun == victim and move.from.y < upstairs <= move.to.y) {
    return "The house scrapes through."
  }

  // The bedroom's walls count toward "More of the", but not in choosing "The" or "Some of the".
  before_with_bedroom = lumps_called(scene.start, victim)
  after_without_bedroom = lumps_called(scene.clay, victim).filter(spot => not spot.is_in_bedroom())
  if is_mostly_up(before_with_bedroom) {
    "More of the {victim} is now upstairs."
  } else if is_mostly_up(after_without_bedroom) {
    "The {victim} is now upstairs."
  } else {
    "Some of the {victim} is now upstairs."
  }
}

// Where the front booth stands while the house is stuck. The ground floor is pressed in behind it.
const lane_front = 39

// With fewer lumps than this behind the bedroom, there's nothing there to squeeze.
const smallest_back_rooms = 14

pub fn play(edit scene: Scene) {
  scene.show(Beat {
    caption: "A toll booth.\nThe driver picks the lane marked CARS, because it has no line.",
    pause: 2800ms,
    props: booths(65, 71),
    drive: 25,
  })

  jutting = pick(scene.clay, spot => spot.y < upstairs and lane_front <= spot.x < plan.cab_back)
  scene.pour(jutting, spot => {
    blob(Spot { x: lane_front - 2, y: 4 }, 1.0, 2.5, spot)
      + barred(spot.x >= lane_front and spot.y < upstairs)
  })

  back_rooms = pick(scene.clay, spot => spot.y < upstairs and spot.x < bedroom_back)
  front_rooms = pick(scene.clay, spot => spot.y < upstairs and bedroom_front <= spot.x < lane_front)
  back = back_rooms.map(spot => spot.x).min() else bedroom_back
  scene.bruise(spot => spot.y < upstairs and (spot.x <= back or spot.x == lane_front - 1))
  scene.show(Beat {
    caption: "Eeeeeeerk.",
    pause: 1300ms,
    props: booths(back, lane_front),
    sway: 1.0,
    drive: 1,
  })

  scene.show(Beat {
    caption: "The house is stuck.\nThe driver gives it a little more gas.",
    pause: 2400ms,
    props: booths(back, lane_front),
    sway: -1.0,
    drive: 2,
  })

  // If an earlier booth has had the back of the house, this one takes the front.
  takes_back = back_rooms.size >= smallest_back_rooms
  squeezed = if takes_back { back_rooms } else { front_rooms }
  victim = noun_for(scene.clay, squeezed)
  send_upstairs(edit scene, squeezed, if takes_back { bedroom_back } else { bedroom_front })
  scene.show(Beat {
    caption: "Ploop.",
    pause: 1600ms,
    props: if takes_back { booths(bedroom_back, lane_front) } else { booths(back, bedroom_front) },
    drive: 26,
  })

  scene.crumble(Spot { x: 40, y: 0 }, 3)
  scene.settle()
  scene.show(Beat {
    caption: "{report(scene, victim)} The attendant keeps the change.\nInside, the owner dreams of toothpaste.",
    pause: 3200ms,
    props: booths(-1, 6),
    sway: 1.2,
    drive: 12,
  })
}
