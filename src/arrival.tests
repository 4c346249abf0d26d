import ./hazard { Hazard }
import ./helpers { Screen, after }

fn arrive(clay: Clay) -> List<Frame> {
  var shot = Shot { seed: 1, number: 0, distance: 0, warmth: 0.0 }
  film(clay, edit shot)
}

test "the caption says where the door has ended up" {
  expect whereabouts(Clay.new()) == "on the ground floor, of all places"
  expect whereabouts(after([:pothole])) == "on top of the house"
  expect whereabouts(after([:roundabout])) == "upstairs"
  expect whereabouts(after([:stop, :stop])) == "out in front, in midair"
}

test "the owner steps out from the door, wherever it is" {
  clay = after([each(Hazard.all), each(Hazard.pothole, Hazard.stop, Hazard.toll)])
  step = doorstep(clay)
  expect is_door(clay, step)

  opening =
    arrive(clay).first_where(frame => frame.caption.contains("Morning.")) else panic("he stayed in")
  chest = opening.picture.lines(:plain)[canvas.rows - 1 - (ground + step.y + 2) / 2]
  expect chest[lot + step.x - 1..=lot + step.x + 1] == "x:x"  // These are his pajamas' stripes.
}

test "the neighbors' houses are exactly like the one that set off" {
  row = arrive(after([:bridge]))[0].picture.lines(:plain)
  expect row.has(" %%%%%%#########DDDD#=====".repeat(3))
  expect row.any(line => line.count("^".repeat(20)) == 3)
}

test "the house that's lowered into the street is the one that made the trip" {
  clay = after([:stop, :hay, each(Hazard.all)])
  frames = arrive(clay)
  var shot = Shot { seed: 1, number: 0, distance: 0, warmth: 0.0 }
  for at, frame in frames {
    _ = next(edit shot)

    // Two frames of the street come first, and the door is dark once it has been opened.
    if at < 2 { continue }
    cue = (lowering(clay) + fetching_the_paper(clay))[at - 2]
    doorway = clay.spots().filter(spot => cue.owner == :outside and is_door(clay, spot))
    dark = doorway.map(spot => Prop.block(lot + spot.x, ground + spot.y, (1, 1), :night))
    (screen, origin) = (Screen.of(frame.picture), Spot { x: lot, y: ground + cue.hoist })
    screen.expect_house(shot, clay, origin, cue.props + dark)
    if cue.owner == :asleep { screen.expect_sleeper(shot, origin) }
  }
}
