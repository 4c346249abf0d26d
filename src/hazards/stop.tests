import ../clay { Clay }
import ../hazard { Hazard, expect_told }
import ../helpers { after }
import ./evidence { beat_with, journeys, word_before }

test "a hard stop stretches the porch over the whole cab" {
  clay = after([:stop])
  awning = clay.spots().filter(spot => spot.x >= plan.cab_back)
  for x in plan.cab_back..plan.cab_front { expect awning.any(spot => spot.x == x) }

  // It drags a little of the wall along.
  expect awning.count(spot => clay.at(spot)?.part == :porch) * 4 > awning.size * 3
}

// What has to be true of this scene, however bent the house was.
pub fn expect_stop(before: Clay, action: Scene) {
  (clay, beat) = beat_with(action, "The truck stops.\n") else panic("no stop")
  forward = journeys(before, clay).filter(each => each.to.x > each.from.x)
  if beat.caption.contains(" does not") {
    expect forward.any(each => each.noun == word_before(beat, " does not"))
  } else {
    expect not forward.any(each => beat.caption.ends_with("does the {each.noun}."))
  }

  // The driver is in the shade.
  for x in 46..50 { expect action.clay.spots().any(spot => spot.x == x) }
}

test "a hard stop owns up when the house stops too" {
  set_time_limit(120s)
  expect_told(
    "So, for once",
    "goose ".repeat(6)
      + "stop goose goose goose stop stop stop stop goose goose stop goose goose stop",
  )
}

test "the driver isn't promised shade that a bridge then takes away" {
  expect after([:stop, :bridge, :bridge]).spots().all(spot => spot.x < plan.cab_back)
  expect beat_with(Hazard.stop.scene(Clay.new()), "finish the trip in the shade") is none
}
