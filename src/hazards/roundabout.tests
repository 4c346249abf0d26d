import ../clay { Clay }
import ../hazard { expect_told }
import ../helpers { after }
import ./evidence { beat_with, journeys, spots_of }

test "a roundabout carries the door up over the bed" {
  door = spots_of(after([:roundabout]), :door)
  expect door.count(spot => spot.y >= 7) * 2 > door.size
}

// What has to be true of this scene, however bent the house was.
pub fn expect_roundabout(before: Clay, action: Scene) {
  (clay, beat) = beat_with(action, " has gone around") else panic("no news")
  is_stirred = not journeys(before, clay).is_empty()
  changes = house.differences(before, clay)
  expect match beat.caption.cut('\n').0 {
    "Everything has gone around but the bed." => is_stirred and changes >= 20
    "Not much has gone around but the truck." => is_stirred and changes < 20
    "Only the truck has gone around." => not is_stirred
    else => false
  }
}

test "a roundabout owns up when nothing has moved" {
  set_time_limit(120s)
  expect_told(
    "Only the truck",
    """
      toll roundabout goose hay bridge goose bridge goose goose roundabout thumb roundabout
      stop stop toll bridge bridge thumb goose thumb hay goose pothole roundabout stop goose
      hay stop toll hay hay hay stop bridge hay thumb goose stop roundabout
      """,
  )
}

test "not everything has gone around, when 4 places have changed" {
  expect_told(
    "Not much has gone around but the truck.\nInside, the owner dreams of being stirred into tea.",
    "hail hay hail hail hail stop hail hail hail hay stop hail hail roundabout",
  )
}

// Each of these moves 23 lumps. That changes 19 places in the first, and 20 in the second.
test "everything has only gone around if 20 places look different" {
  set_time_limit(120s)
  expect_told("Not much has", "hail hail hail goose hay hail hail hay bridge hail stop roundabout")
  expect_told(
    "Everything has",
    """
      hail stop toll hay roundabout roundabout roundabout hail toll thumb hail hail stop thumb
      roundabout
      """,
  )
}
