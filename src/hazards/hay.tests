import random
import ../clay { Lump }
import ../hazard { Hazard, expect_true_story, route_of }
import ../helpers { after, random_hazard }
import ./evidence { lumps_where, spots_of }

test "a hay cart leaves a yellow streak from end to end" {
  clay = after([:hay])
  for x in 17..37 {
    expect clay.spots().any(spot => spot.x == x and clay.at(spot)?.is_streaked == true)
  }
}

test "a streak goes wherever its clay is sent next" {
  carried_up = after([:hay, :toll])
  painted_on = after([:toll, :hay])
  expect carried_up.spots().any(spot => spot.y > 12 and carried_up.at(spot)?.is_streaked == true)
  expect spots_of(carried_up, :parlor).all(spot => carried_up.at(spot)?.is_streaked == false)
  expect spots_of(painted_on, :parlor).any(spot => painted_on.at(spot)?.is_streaked == true)
}

// A streak doesn't show on the door.
fn is_yellow(lump: Lump) -> Bool { lump.is_streaked and not lump.part.is_door() }

// A cart has one of four loads, and brushes a band that climbs toward the back.
fn is_in_reach_of_a_cart(spot: Spot) -> Bool {
  [4, 8, 12, 16].any(row => (spot.y - row - max(38 - spot.x, 0) / 6).abs() <= 1)
}

// What has to be true of this scene, however bent the house was.
pub fn expect_hay(before: Clay, action: Scene) {
  streak =
    action.clay.spots().filter(spot => action.clay.at(spot) is some(lump) and is_yellow(lump))
  expect Set.of(streak.map(spot => spot.x)).size >= 6

  // A house that's mostly clean gets more of it, though some rows are out of any cart's reach.
  clean = lumps_where(before, _ => true).filter(lump => not lump.is_streaked).map(lump => lump.id)
  is_any_in_reach = lumps_where(before, is_in_reach_of_a_cart).any(lump => not lump.is_streaked)
  if clean.size * 4 > before.spots().size * 3 and is_any_in_reach {
    expect lumps_where(action.clay, _ => true).any(lump => lump.is_streaked and clean.has(lump.id))
  }
}

// In a random route, an early cart has nearly always left a streak already.
test "the first hay cart leaves a streak, however late it comes" (seed: Int) {
  set_time_limit(120s)
  var rng = random.new(seed), clay = Clay.new()
  others = Hazard.all.filter(hazard => hazard != :hay)
  for _ in 0..40 {
    clay = random_hazard(edit rng, others).scene(clay).clay
    expect_hay(clay, Hazard.hay.scene(clay))
  }
}

test "a hay cart leaves a streak, even if what it brushed first comes off" {
  set_time_limit(120s)
  expect_true_story(route_of("""
    bridge stop goose goose stop thumb stop bridge bridge pothole stop stop roundabout toll toll
    roundabout stop stop goose goose roundabout bridge bridge stop pothole thumb roundabout bridge
    roundabout toll stop pothole hay
    """))
}

test "a hay cart leaves some yellow, even on a house that's mostly door" {
  set_time_limit(120s)
  route = route_of("""
    goose stop bridge bridge bridge goose goose stop stop goose bridge goose bridge goose stop
    toll bridge bridge goose roundabout pothole hay
    """)
  expect lumps_where(after(route), _ => true).any(lump => is_yellow(lump))
}

test "a house keeps its streak when hail has left nothing clean within a cart's reach" {
  set_time_limit(120s)
  expect_true_story(route_of("""
    goose hail hail hail hail hail roundabout hail bridge roundabout hail hail goose hay
    hail hail hail thumb hay
    """))
}
