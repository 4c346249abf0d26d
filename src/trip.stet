// The trip, as the frames that show it.
import ./arrival
import ./canvas
import ./clay { Clay, Lump }
import ./frame { Frame }
import ./hazard { Hazard }
import ./house
import ./paints { Shot, draw_props }
import ./plan { Spot }
import ./scene { Beat }
import ./scenery { deck_level }

// What knocked a lump off, and where it stuck. `place.x` is measured along the whole road.
data Fall { hazard: Hazard, place: Spot }

// It's unique, so that nobody can keep a copy and go back to it.
pub unique type Trip {
  pub readonly clay: Clay,
  shot: Shot,
  falls: List<Fall>,  // one for each of the roadside's lumps, in the same order
}
  // The same clay is carried all the way, and only a hazard changes it.
  claim every method { @clay.comes_from(old @clay) }
  claim every method except [meet, carry_on] { @clay == old @clay }
  claim every method {
    if (old @clay).is_one_piece() { @clay.is_one_piece() }
  }

pub fn Trip.new(seed: Int) -> Trip {
  claim result.clay == Clay.new()

  Trip { clay: Clay.new(), shot: Shot { seed, number: 0, distance: 0, warmth: 0.0 }, falls: [] }
}

// Nobody knows how long the trip will be, so the sky only ever gets part of the way to full day.
fn Trip.drive(edit self, pixels: Int) {
  @shot.number += 1
  @shot.distance += pixels
  @shot.warmth += (0.9 - @shot.warmth) / 30.0
}

fn Trip.film(edit self, beat: Beat) -> Frame {
  // The house in the picture is the clay as it is now, and no other.
  claim house.draw_house called
  claim before house.draw_house(clay: drawn) { drawn == old @clay }

  level = deck_level + beat.jump
  var picture = scenery.backdrop(@shot)
  draw_props(edit picture, @shot, beat.behind)
  scenery.draw_truck(edit picture, @shot)

  // He's drawn first, so that anything that strays onto the bed covers him, and a test sees it.
  house.draw_sleeper(edit picture, @shot, 0, level)
  house.draw_house(edit picture, @shot, @clay, 0, level, beat.sway + 0.6 * @shot.boil(0, 61))
  draw_props(edit picture, @shot, beat.props)
  house.draw_snores(edit picture, @shot, 0, level)
  for at, lump in @clay.roadside {
    place = @falls[at].place
    house.draw_lump(edit picture, @shot, place.x - @shot.distance, place.y, lump)
  }

  @drive(beat.drive)
  Frame { picture, caption: beat.caption, pause: beat.pause }
}

pub fn Trip.set_off(edit self) -> List<Frame> {
  beats = [
    Beat {
      caption: "WIDE LOAD, SOFT HOUSE\nDawn. A neat house, on a truck. The owner said not to wake him.",
      pause: 3500ms,
      drive: 7,
    },
    Beat { caption: "The truck sets off.", pause: 1200ms, sway: -1.8, drive: 13 },
    Beat {
      caption: "The truck sets off.\nA moment later, so does the roof.",
      pause: 2s,
      sway: 1.2,
      drive: 17,
    },
  ]

  beats.map(beat => @film(beat))
}

// The places in a heap around x = 0, in the order that they fill up.
pub fn mound(wide: Int, tall: Int) -> List<Spot> {
  var places = List<Spot>()
  for y in 0..tall {
    for x in -wide / 2..wide - wide / 2 { places.push(Spot { x, y }) }
  }

  places.sorted_by(place => (2 * place.x + 1).abs() + 2 * place.y)
}

// Goes on with the clay as a hazard has left it, and notes where anything came off.
fn Trip.carry_on(edit self, clay: Clay, hazard: Hazard) {
  proved require clay.comes_from(@clay), clay.is_one_piece()
  claim @clay == clay

  fallen = clay.roadside.size - @clay.roadside.size
  @clay = clay

  // It falls beside the truck, and piles up around whatever is there already.
  taken = Set.of(@falls.map(fall => fall.place))
  free = mound(canvas.width, scenery.road_level)
    .map(place => place.moved(30 + @shot.distance, 0))
    .filter(place => not taken.has(place))
  for place in free[..fallen] { @falls.push(Fall { hazard, place }) }
}

pub fn Trip.meet(edit self, hazard: Hazard) -> List<Frame> {
  // The hazard works on the shape that the last one left, and leaves its own for the next.
  claim last Hazard.scene(met, _) returned played
    and met == hazard
    and played.start == old @clay
    and @clay == played.clay_after(played.beats.size)
  claim @clay == hazard.work(old @clay)

  action = hazard.scene(@clay)
  shed_before = @clay.roadside.size
  var frames = List<Frame>()
  for at, (clay, beat) in action.beats {
    invariant @clay == action.clay_after(at)

    @carry_on(clay, hazard)
    frames.push(@film(beat))
  }

  caption = match @clay.roadside.size - shed_before {
    0 => "Nothing has come off, as such."
    1 => "One lump stays behind, stuck to the roadside."
    count => "{count} lumps stay behind, stuck to the roadside."
  }

  frames.push(@film(Beat { caption, pause: 1800ms, drive: 89 }))
  frames
}

// Nine heaps have to be narrower than eight, to leave a gap between each two.
fn heap_width(heap_count: Int) -> Int {
  if heap_count <= 8 { 8 } else { 7 }
}

// How wide a heap is in the last look back, with its label.
fn room_for(hazard: Hazard, wide: Int) -> Int { max(wide, hazard.name.size) }

// All that has come off, in a heap for each kind of hazard, and a count of all the clay.
fn Trip.look_back(self) -> Frame {
  var heaps = Map<Hazard, List<Lump>>()
  for at, lump in @clay.roadside { heaps.get_or_insert(@falls[at].hazard, []).push(lump) }

  wide = heap_width(heaps.size)
  places = mound(wide, canvas.height - 2)
  spare = canvas.width - heaps.keys().sum(hazard => room_for(hazard, wide))
  var picture = scenery.backdrop(@shot), position = 0, used = 0
  for hazard, lumps in heaps {
    middle = used + room_for(hazard, wide) / 2 + (2 * position + 1) * spare / (2 * heaps.size)
    position += 1
    used += room_for(hazard, wide)
    for at, lump in lumps {
      house.draw_lump(edit picture, @shot, middle + places[at].x, 2 + places[at].y, lump)
    }

    picture.write(middle - hazard.name.size / 2, 0, hazard.name, canvas.rgb(0xfff6e6))
  }

  set_off = Clay.new().spots().size
  Frame {
    picture,
    caption: "Nearly there. A last look in the mirror.\n"
      + "Of {set_off} lumps of clay, {@clay.spots().size} are aboard"
      + " and {@clay.roadside.size} stuck to the roadside.",
    pause: 4s,
  }
}

pub fn Trip.arrive(edit self) -> List<Frame> {
  claim last arrival.film(lowered, _) returned _ and lowered == old @clay

  var frames: List<Frame> = [@look_back()]
  frames.append(arrival.film(@clay, edit @shot))
  frames
}
