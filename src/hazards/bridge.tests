import ../hazard { expect_told }
import ../helpers { after }
import ./evidence { beat_with, covered, lumps_where, nouns_where, spots_of, word_before }

test "a low bridge smears the roof into a quiff" {
  roof = spots_of(after([:bridge]), :roof)
  expect roof.any(spot => spot.x < plan.house_back and spot.y > 17)  // It sweeps back and up.
  expect roof.all(spot => spot.x < 28 or spot.y < 14)  // It's slicked down at the front.
}

// What has to be true of this scene, however bent the house was.
pub fn expect_bridge(before: Clay, action: Scene) {
  underside = covered(action.beats[0].1).map(spot => spot.y).min() else panic("no bridge")
  tops = nouns_where(before, spot => spot.y >= underside)
  if beat_with(action, "nothing left up there") is not none {
    expect tops.is_empty() and action.clay == before
    return
  }

  (smeared, _) = beat_with(action, "Thuuu") else panic("no smear")

  // All that's left in the bridge's way is the string that the rest hangs on by.
  expect smeared.spots().all(spot => spot.y <= underside or spot.x < 18)

  (clay, beat) = beat_with(action, " a quiff.") else panic("no news")
  scraped = Set.of(lumps_where(before, spot => spot.y >= underside).map(lump => lump.id))
  quiff = clay.spots().filter(spot => clay.at(spot) is some(lump) and scraped.has(lump.id))
  expect beat.caption.contains(" is now a quiff.") == (quiff.size >= 10)
  if quiff.size < 10 {
    expect beat.caption.starts_with("There isn't enough left for a quiff.") and tops.size < 20
    return
  }

  expect smeared.spots().any(spot => spot.y >= underside)
  expect nouns_where(clay, spot => quiff.has(spot)).has(word_before(beat, " is now"))
  if quiff.size >= 40 {
    expect quiff.any(spot => spot.x < 20 and spot.y >= underside + 4)
  }
}

test "a bridge owns up when there's little or nothing left to hit" {
  set_time_limit(120s)
  expect_told(
    "nothing left up there",
    "goose ".repeat(4) + "bridge goose goose bridge goose goose goose bridge",
  )
  expect_told(
    "isn't enough left",
    "bridge goose bridge goose goose bridge goose goose bridge goose goose goose bridge",
  )
}

test "one lump isn't a quiff" {
  expect_told("There isn't enough left for a quiff.", "hail hail hail hail bridge hail bridge")
}

test "a quiff needs 10 of the scraped lumps, wherever they are aboard" {
  expect_told("isn't enough left", "bridge hail hail hail hail hail bridge")  // It has 9.
  expect_told("The roof is now a quiff.", "hay hail hail hail bridge hail goose bridge")

  // Two of these 10 are lower than the bridge, and hold the rest on.
  expect_told(
    "The parlor is now a quiff.",
    "hay hail hail goose hail thumb roundabout roundabout bridge",
  )
}
