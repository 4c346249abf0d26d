import random
import ./hailstones
import ./hazard { Hazard }
import ./helpers { Screen, after, joined_count, random_hazard }

fn arrive(clay: Clay) -> List<Frame> {
  var shot = Shot { seed: 1, number: 0, distance: 0, warmth: 0.0 }
  film(clay, edit shot)
}

test "the caption says where the door has ended up" {
  expect whereabouts(Clay.new()).words == "on the ground floor, of all places"
  expect whereabouts(after([:pothole])).words == "on top of the house"
  expect whereabouts(after([:roundabout])).words == "upstairs"
  expect whereabouts(after([:stop, :stop])).words == "out in front, in midair"
}

test "a door that hangs off the back isn't said to be on top of the house" {
  clay = after([:thumb, :pothole, :bridge, :roundabout, :toll])
  step = doorstep(clay)
  expect clay.spots().all(spot => spot.x != step.x or spot.y >= step.y)
  expect whereabouts(clay).words.contains("midair")
}

// It's a crumb of the door only if there's no larger piece to be had.
fn expect_good_doorstep(clay: Clay) {
  step = doorstep(clay)
  door = clay.spots().filter(spot => is_door(clay, spot))
  size = joined_count(door, step)
  expect is_door(clay, step)
  expect size >= 5 or door.all(spot => joined_count(door, spot) <= size)
}

fn expect_door_is(clay: Clay, place: Str) {
  step = doorstep(clay)
  column = clay.spots().filter(spot => spot.x == step.x and not is_door(clay, spot))
  expect match place {
    "on the ground floor, of all places" => step.y <= 2 and step.x > 31
    "around the back" => step.y <= 2 and step.x < 23
    "halfway up the wall" => 2 < step.y < 7
    "upstairs" => step.y >= 7 and column.any(spot => spot.y > step.y)
    "on top of the house" => step.y >= 7 and column.all(spot => spot.y < step.y)
    "out in front, in midair" => step.x > 31
    "out at the back, in midair" => step.x < 23
    else => false
  }

  // Off the ground, it's in midair if there's no house beneath it. If what's there stops short of
  // the bottom row, that only holds up a door that's above the ground floor and not past the porch.
  is_over_nothing = column.all(spot => spot.y > step.y)
  overhangs = clay.spots().all(spot => spot.x != step.x or spot.y > 0)
  is_past_porch = Clay.new().spots().all(spot => spot.x < step.x)
  expect place.contains("midair")
    == (step.y > 2 and (is_over_nothing or (overhangs and (is_past_porch or step.y < 7))))
}

test "the caption is right of a door on a ledge, on each side of every limit" {
  set_time_limit(120s)
  step = Spot { x: each(10, 41, 42, 58), y: each(2, 3, 6, 7) }
  var clay = Clay.new()
  for spot in hailstones.column(clay, step.x) { clay.shed(spot) }

  // The door becomes a post, and what's left over is scattered along the top of the stage.
  for at, spot in knead.pick(clay, spot => is_door(clay, spot)) {
    clay.swap(spot, if at < 5 { step.moved(0, at) } else { Spot { x: 2 * at, y: plan.height - 1 } })
  }

  // The ledge is a lump of the roof, and another may lie on the ground below it.
  clay.swap(Spot { x: 26, y: 17 }, step.moved(0, -1))
  if each(false, true) { clay.swap(Spot { x: 27, y: 17 }, Spot { x: step.x, y: 0 }) }
  expect doorstep(clay) == step
  expect_door_is(clay, whereabouts(clay).words)
}

test "the doorstep and its caption are right at each stage of a long trip" (seed: Int) {
  set_time_limit(120s)
  var rng = random.new(seed), clay = Clay.new()
  for _ in 0..30 {
    clay = random_hazard(edit rng).scene(clay).clay
    expect_good_doorstep(clay)
    expect_door_is(clay, whereabouts(clay).words)
  }
}

fn expect_owner_at_door(clay: Clay) {
  expect_good_doorstep(clay)
  step = doorstep(clay)

  frames = arrive(clay)
  opening =
    frames.first_where(frame => frame.caption.contains("Morning.")) else panic("he stayed in")
  chest = opening.picture.lines(:plain)[canvas.rows - 1 - (ground + step.y + 2) / 2]
  expect chest[lot + step.x - 1..=lot + step.x + 1] == "x:x"  // These are his pajamas' stripes.

  // He never walks off a drop.
  captions = frames.map(frame => frame.caption).join("\n")
  expect captions.contains("He strolls") == (step.y <= 2)
  expect captions.contains("The crane driver") == (step.y > 2)

  place = captions.cut_text("front door.\nIt is ").1?.cut('.').0 else panic("no door was opened")
  expect_door_is(clay, place)
}

test "the owner steps out from the door, wherever it is" {
  expect_owner_at_door(after([each(Hazard.all), each(Hazard.pothole, Hazard.stop, Hazard.toll)]))
}

test "the arrival says that a door is in midair, though there's clay hanging beneath it" {
  expect_owner_at_door(after([:bridge, :stop, :bridge, :stop, :stop]))
  expect_owner_at_door(after([:hay, :goose, :stop, :thumb, :bridge]))
}

test "he finds the door after any trip, and the caption says where" (route: [Hazard?; 12]) {
  set_time_limit(120s)
  expect_owner_at_door(after(route.filter_map(hazard => hazard)))
}

test "a stray piece of the door isn't taken for the door" {
  var clay = Clay.new()
  clay.swap(Spot { x: 35, y: 6 }, each(Spot { x: 16, y: 0 }, Spot { x: 26, y: 18 }))
  expect 32 <= doorstep(clay).x <= 35 and doorstep(clay).y == 0
}

test "a scatter of crumbs isn't taken for the door" {
  clay = after([:pothole, :thumb, :bridge, :stop, :stop, :roundabout])
  expect doorstep(clay).neighbors().any(next => is_door(clay, next))
}

test "the neighbors' houses are exactly like the one that set off" {
  row = arrive(after([:bridge]))[0].picture.lines(:plain)
  expect row.has(" %%%%%%#########DDDD#=====".repeat(3))
  expect row.any(line => line.count("^".repeat(20)) == 3)
}

test "the neighbors are on both sides in every frame of the street" {
  for frame in arrive(Clay.new()) {
    eaves = frame.picture.lines(:plain)[canvas.rows - 1 - (ground + 11) / 2]
    expect eaves.starts_with("^".repeat(22)) and eaves[2 * house_width..] == "^".repeat(22)
  }
}

test "the house that's lowered into the street is the one that made the trip" {
  clay = after([:stop, :hay, each(Hazard.all)])
  frames = arrive(clay)
  var shot = Shot { seed: 1, number: 0, distance: 0, warmth: 0.0 }
  for at, frame in frames {
    _ = next(edit shot)

    // Two frames of the street come first, and the door is dark once it has been opened.
    if at < 2 { continue }
    cue = (lowering(clay) + fetching_the_paper(clay))[at - 2]
    doorway = clay.spots().filter(spot => cue.owner == :outside and is_door(clay, spot))
    dark = doorway.map(spot => Prop.block(lot + spot.x, ground + spot.y, (1, 1), :night))
    (screen, origin) = (Screen.of(frame.picture), Spot { x: lot, y: ground + cue.hoist })
    screen.expect_house(shot, clay, origin, cue.props + dark)
    if cue.owner == :asleep { screen.expect_sleeper(shot, origin) }
  }
}
