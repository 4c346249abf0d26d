// The trip, as the frames that show it.
import ./arrival
import ./clay { Clay }
import ./frame { Frame }
import ./hazard { Hazard }
import ./house
import ./paints { Shot, draw_props }
import ./scene { Beat, Scene }
import ./scenery { deck_level }

// A run of the roadside's lumps that came off together, and how far along the road that was.
data Spill { hazard: Hazard, from: Int, to: Int, distance: Int }

pub type Trip { pub readonly clay: Clay, shot: Shot, spills: List<Spill> }

pub fn Trip.new(seed: Int) -> Trip {
  Trip { clay: Clay.new(), shot: Shot { seed, number: 0, distance: 0, warmth: 0.0 }, spills: [] }
}

// Nobody knows how long the trip will be, so the sky only ever gets part of the way to full day.
fn Trip.drive(edit self, pixels: Int) {
  @shot.number += 1
  @shot.distance += pixels
  @shot.warmth += (0.9 - @shot.warmth) / 30.0
}

fn Trip.film(edit self, beat: Beat) -> Frame {
  level = deck_level + beat.jump
  var picture = scenery.backdrop(@shot)
  draw_props(edit picture, @shot, beat.behind)
  scenery.draw_truck(edit picture, @shot, 0, 0)
  house.draw_house(edit picture, @shot, @clay, 0, level, beat.sway + 0.6 * @shot.boil(0, 61))
  draw_props(edit picture, @shot, beat.props)
  house.draw_sleeper(edit picture, @shot, 0, level)
  for spill in @spills {
    middle = 30 + spill.distance - @shot.distance
    house.draw_heap(edit picture, @shot, @clay.roadside[spill.from..spill.to], middle, 4)
  }

  @drive(beat.drive)
  Frame { picture, caption: beat.caption, pause: beat.pause }
}

pub fn Trip.set_off(edit self) -> List<Frame> {
  beats = [
    Beat {
      caption: "WIDE LOAD, SOFT HOUSE\nDawn. A neat house, on a truck. The owner said not to wake him.",
      pause: 3500ms,
      drive: 7,
    },
    Beat { caption: "The truck sets off.", pause: 1200ms, sway: -1.8, drive: 13 },
    Beat {
      caption: "The truck sets off.\nA moment later, so does the roof.",
      pause: 2s,
      sway: 1.2,
      drive: 17,
    },
  ]

  beats.map(beat => @film(beat))
}

pub fn Trip.meet(edit self, hazard: Hazard) -> List<Frame> {
  var action = Scene.new(@clay), frames = List<Frame>()
  shed_before = @clay.roadside.size
  hazard.play(edit action)
  for (clay, beat) in action.beats {
    from = @clay.roadside.size
    @clay = clay
    if clay.roadside.size > from {
      @spills.push(Spill { hazard, from, to: clay.roadside.size, distance: @shot.distance })
    }

    frames.push(@film(beat))
  }

  caption = match @clay.roadside.size - shed_before {
    0 => "Nothing has come off, as such."
    1 => "One lump stays behind, stuck to the roadside."
    count => "{count} lumps stay behind, stuck to the roadside."
  }

  frames.push(@film(Beat { caption, pause: 1800ms, drive: 89 }))
  frames
}

pub fn Trip.arrive(edit self) -> List<Frame> { arrival.film(@clay, edit @shot) }
