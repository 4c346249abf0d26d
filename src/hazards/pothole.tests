import ../clay { Clay }
import ../hazard { expect_told }
import ../helpers { after }
import ./evidence { beat_with, journeys, nouns_where }

test "a pothole leaves the house wider, with its door on top" {
  clay = after([:pothole])
  expect clay.spots().any(spot => spot.x < plan.house_back)
  expect clay.at(clay.spots().last() else panic("no house"))?.part == :door
}

// What has to be true of this scene, however bent the house was.
pub fn expect_pothole(before: Clay, action: Scene) {
  is_shuffled = beat_with(action, "not in the same order") is not none
  expect is_shuffled == not journeys(before, action.clay).is_empty()
  expect action.clay.at(plan.footing)?.is_dented == true
  expect nouns_where(action.clay, spot => spot.y >= 7).count(noun => noun == "door") > 14
}

test "a pothole owns up when nothing has moved" {
  set_time_limit(120s)
  expect_told("much as it went up", "stop stop pothole pothole pothole pothole")
}
