import ../hazard { expect_told }
import ../helpers { after }
import ./evidence { beat_with, covered, lumps_where, nouns_where, word_before }

test "a goose leaves a hole with clay all around it" {
  before = Clay.new()
  clay = after([:goose])
  hole = before.spots().filter(spot => clay.at(spot) is none)
  expect hole.size == 21 and clay.roadside.size == 21
  expect hole.all(spot => spot.neighbors().all(next => before.at(next) is not none))
}

// What has to be true of this scene, however bent the house was.
pub fn expect_goose(before: Clay, action: Scene) {
  if beat_with(action, "It has missed") is not none {
    expect action.clay == before
    return
  }

  (_, impact) = beat_with(action, "Pap.") else panic("no impact")
  body = covered(impact)
  hole = body.filter(spot => before.at(spot) is not none and action.clay.at(spot) is none)
  (shown, beat) = beat_with(action, ". The goose is fine") else panic("no news")
  expect nouns_where(before, spot => body.has(spot)).has(word_before(beat, ". The goose"))

  // It takes clay around a hole to give it a shape.
  rim = shown.spots()
    .filter(spot => not body.has(spot) and spot.neighbors().any(next => body.has(next)))
  is_likeness = hole.size * 3 >= body.size * 2 and rim.size >= 15
  expect beat.caption.contains("goose-shaped") == is_likeness
  expect beat.caption.contains("a piece missing") == not is_likeness
  for lump in lumps_where(before, spot => body.has(spot)) {
    expect lump.part.is_door() or action.clay.roadside.any(fallen => fallen.id == lump.id)
  }
}

test "a goose owns up when it takes only a piece, or misses" {
  set_time_limit(120s)
  expect_told("a piece missing", "pothole pothole pothole goose")
  expect_told(
    "It has missed",
    "goose goose roundabout goose goose goose goose roundabout goose roundabout "
      + "roundabout goose goose goose",
  )
}

test "a goose doesn't leave a hole in the open sky" {
  expect_told("There is a piece missing from the roof.", "pothole hail goose goose")
  expect_told("There is a piece missing from the roof.", "goose ".repeat(5))
  expect_told("There is a goose-shaped hole in the ", "goose goose goose")
}

test "a goose-shaped hole needs 14 lumps gone, and clay in 15 places around it" {
  expect_told("goose-shaped", "bridge roundabout hail hail goose")  // It has just those.
  expect_told("a piece missing", "goose goose hail roundabout goose")  // 13 lumps have gone.
  expect_told("a piece missing", "goose hail thumb goose")  // One of 15 around it falls off.
}
