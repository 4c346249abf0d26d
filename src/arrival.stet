// The house is lowered into its street, and the owner steps out for the paper.
import graph
import ./canvas { Canvas, rgb }
import ./clay { Clay }
import ./frame { Frame }
import ./house
import ./knead { is_door }
import ./paints { Prop, Shot, draw_props, stamp }
import ./plan { Spot, house_back, house_width }
import ./scenery

const ground = 6

// Where the stage begins in the picture, when the house is in the middle lot.
const lot = house_width - house_back

// How much door is around this lump of it, and joined to it.
fn thickness(clay: Clay, lump: Spot) -> Int {
  patch = graph.reachable([lump], spot => spot.neighbors().filter(next => is_door(clay, next)))
  patch.count(other => other.distance(lump) < 2.5)
}

// The foot of the thickest patch of door, since a hazard may have smeared some of it elsewhere.
pub fn doorstep(clay: Clay) -> Spot {
  claim is_door(clay, result) and not is_door(clay, result.moved(0, -1))

  door = clay.spots().filter(spot => is_door(clay, spot))
  var step =
    door.max_by(spot => thickness(clay, spot)) else panic("the door is always on the house")
  while is_door(clay, step.moved(0, -1)) { step = step.moved(0, -1) }
  step
}

// A door that's higher than this is too far to step down from.
const longest_step = 2

// Where a door may end up, and what the arrival and the survey say of it.
pub table Whereabouts | words: Str {
  ground_floor        | "on the ground floor, of all places"
  around_the_back     | "around the back"
  halfway_up          | "halfway up the wall"
  upstairs            | "upstairs"
  on_top              | "on top of the house"
  midair_in_front     | "out in front, in midair"
  midair_at_back      | "out at the back, in midair"
}

pub fn whereabouts(clay: Clay) -> Whereabouts {
  // A door is only halfway up a wall that stands on the ground.
  claim if result == :halfway_up { clay.at(Spot { x: doorstep(clay).x, y: 0 }) is not none }

  // One that's out over the cab is never upstairs, or on top of the house.
  claim if plan.cab_back <= doorstep(clay).x < plan.cab_front {
    result != :upstairs and result != :on_top
  }

  step = doorstep(clay)
  column = clay.spots().filter(spot => spot.x == step.x and not is_door(clay, spot))
  is_covered = column.any(spot => spot.y > step.y)
  is_supported = column.any(spot => spot.y < step.y)
  is_above_ground_floor = step.y >= plan.upstairs

  // Clay that stops short of the ground isn't a wall, and beyond the porch it isn't an upper floor.
  overhangs = clay.at(Spot { x: step.x, y: 0 }) is none
  is_past_porch = step.x >= house_back + house_width
  is_in_midair = not is_supported or (overhangs and (is_past_porch or not is_above_ground_floor))
  if step.y <= longest_step {
    if step.x < plan.bed.x { :around_the_back } else { :ground_floor }
  } else if is_in_midair {
    if step.x < plan.bed.x { :midair_at_back } else { :midair_in_front }
  } else if is_above_ground_floor {
    if is_covered { :upstairs } else { :on_top }
  } else {
    :halfway_up
  }
}

const owner = `
  .rrrw
  .rrr.
  .kFk.
  .FFF.
  wrwrw
  FrwrF
  .rwr.
  .w.w.
  `

fn owner_at(x: Int, y: Int) -> Prop { :sprite(x - 2, y, owner) }

// The crane's cable, down to a hook whose tip is at this height.
fn hook(x: Int, y: Int) -> List<Prop> {
  [:block(x, y + 3, (1, canvas.height), :tire), :sprite(x - 1, y, "yyy\n.k.\nkk.")]
}

// A board on the crane's cable, for someone to stand on.
fn lift(x: Int, y: Int) -> List<Prop> {
  [
    :block(x + 3, y, (1, canvas.height), :tire),
    :block(x - 3, y - 1, (7, 1), :yellow),
    owner_at(x, y),
  ]
}

// Draws a house as it was built in each lot that begins at one of these columns.
fn street(shot: Shot, lots: [Int]) -> Canvas {
  var picture = scenery.lawn(shot)
  for x in lots {
    house.draw_house(edit picture, shot, Clay.new(), x - house_back, ground, 0.0)
    curtains = "wwwnwww\nwwnnnww\nwwnnnww\nwnnnnnw"
    stamp(edit picture, shot, x - house_back + plan.bed.x, ground + plan.bed.y, curtains)
  }

  picture
}

type Owner = asleep | awake | outside

// One frame of the house in its lot. `hoist` is how far it still has to come down.
data Cue {
  caption: Text = "",
  pause: Duration,
  owner: Owner,
  hoist: Int = 0,
  sway: F64 = 0.0,
  props: List<Prop> = [],
}

fn in_its_lot(clay: Clay, shot: Shot, cue: Cue) -> Frame {
  claim last house.draw_house(clay: drawn) returned _ and drawn == clay

  var picture = street(shot, [0, 2 * house_width])
  level = ground + cue.hoist

  // Whatever overhangs the neighbors casts a shadow on them, and so can be told from them.
  for spot in knead.pick(clay, spot => not (house_back <= spot.x < house_back + house_width)) {
    picture.darken(lot + spot.x, level + spot.y - 1, 0.45)
  }

  house.draw_house(edit picture, shot, clay, lot, level, cue.sway)
  (bed_x, bed_y) = (lot + plan.bed.x, level + plan.bed.y)
  match cue.owner {
    :asleep => {
      house.draw_sleeper(edit picture, shot, lot, level)
      house.draw_snores(edit picture, shot, lot, level)
    }
    :awake => {
      stamp(edit picture, shot, bed_x, bed_y, "nrfffnn\nrrfffnn\nwwrwrbb\nbbbbbbb")
      picture.write(bed_x + 2, bed_y + 2, "o.o", rgb(0x50283c))
    }
    :outside => {
      stamp(edit picture, shot, bed_x, bed_y, "nnnnnnn\nnnnnnnn\nwwwnbbb\nbbbbbbb")

      // The door is open, whatever shape it is.
      for spot in knead.pick(clay, spot => is_door(clay, spot)) {
        paints.dab(edit picture, shot, lot + spot.x, level + spot.y, :night)
      }
    }
  }

  draw_props(edit picture, shot, cue.props)
  Frame { picture, caption: cue.caption, pause: cue.pause }
}

fn lowering(clay: Clay) -> List<Cue> {
  top = clay.spots().last_where(spot => spot.x == plan.footing.x) else panic("the bedroom is there")
  (x, y) = (lot + top.x, ground + top.y + 1)
  [
    Cue {
      caption: "Here it comes.",
      pause: 2s,
      owner: :asleep,
      hoist: 12,
      sway: 1.5,
      props: hook(x, y + 12),
    },
    Cue {
      caption: "Left a bit.",
      pause: 1500ms,
      owner: :asleep,
      hoist: 8,
      sway: -1.5,
      props: hook(x, y + 8),
    },
    Cue {
      caption: "Gently. You don't want to mark it.",
      pause: 2600ms,
      owner: :asleep,
      hoist: 2,
      props: hook(x, y + 2),
    },
    Cue { caption: "There.", pause: 2s, owner: :asleep, sway: 1.0, props: hook(x, y + 3) },
    Cue { pause: 2600ms, owner: :asleep },
  ]
}

fn fetching_the_paper(clay: Clay) -> List<Cue> {
  step = doorstep(clay)
  (x, y) = (lot + step.x, ground + step.y)
  paper_x = if step.x < plan.footing.x { x - 9 } else { min(x + 7, canvas.width - 10) }
  paper: Prop = :sprite(paper_x, 1, "wwsww\nwwsww")
  reading: List<Prop> = [owner_at(paper_x + 2, 0), :sign(paper_x - 1, 2, "THE NEWS")]
  way_down = if step.y <= longest_step {
    Cue {
      caption: "He strolls down the lawn.",
      pause: 1800ms,
      owner: :outside,
      props: [paper, owner_at((x + paper_x) / 2, 3)],
    }
  } else {
    Cue {
      caption: "He steps out without looking.\nThe crane driver has been expecting this.",
      pause: 3s,
      owner: :outside,
      props: [paper] + lift(x, (y + 3) / 2),
    }
  }

  verdict = if clay == Clay.new() {
    "Something seems to be missing from his morning."
  } else {
    "\"That gutter wants looking at,\" he says."
  }

  [
    Cue { caption: "Thwap. The paper.", pause: 2s, owner: :awake, props: [paper] },
    Cue {
      caption: "The owner opens his front door.\nIt is {whereabouts(clay).words}.",
      pause: 3s,
      owner: :outside,
      props: [paper],
    },
    Cue { caption: "\"Morning.\"", pause: 2400ms, owner: :outside, props: [paper, owner_at(x, y)] },
    way_down,
    Cue {
      caption: "There isn't a mark on him. He has never slept better.\nHe turns, and has a good long look at his house.",
      pause: 3400ms,
      owner: :outside,
      props: reading,
    },
    Cue { pause: 3s, owner: :outside, props: reading },
    Cue { caption: verdict, pause: 3500ms, owner: :outside, props: reading },
  ]
}

// The sun finishes rising, however short the trip was.
fn next(edit shot: Shot) -> Shot {
  shot.number += 1
  shot.warmth = min(shot.warmth + 0.03 + (1.0 - shot.warmth) / 5.0, 1.0)
  shot
}

pub fn film(clay: Clay, edit shot: Shot) -> List<Frame> {
  // The house in the lot is the one that made the trip.
  claim before in_its_lot(shown, _, _) { shown == clay }

  var frames = List<Frame>()
  frames.push(Frame {
    picture: street(next(edit shot), [0, house_width, 2 * house_width]),
    caption: "Uniform Crescent. Numbers 1, 3 and 5.\nEvery house is exactly like the one that set off.",
    pause: 3400ms,
  })

  shot.distance += 2 * house_width
  frames.push(Frame {
    picture: street(next(edit shot), [0, 2 * house_width]),
    caption: "Numbers 5 and 9.\nThe residents' association has been looking forward to number 7.",
    pause: 3400ms,
  })

  for cue in lowering(clay) + fetching_the_paper(clay) {
    frames.push(in_its_lot(clay, next(edit shot), cue))
  }

  frames
}
