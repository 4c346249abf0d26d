import random
import ./hazards/evidence {
  beat_with, covered, journeys, lumps_where, nouns_where, spots_of, word_before,
}
import ./helpers { after, random_hazard }
import ./house
import ./knead
import ./plan { Spot }

test "any two hazards leave a different house if they come in the other order" {
  first = each(Hazard.all)
  for second in Hazard.all {
    if Int(first) < Int(second) {
      expect after([first, second]).sketch() != after([second, first]).sketch()
    }
  }
}

test "a pothole leaves the house wider, with its door on top" {
  clay = after([:pothole])
  expect clay.spots().any(spot => spot.x < plan.house_back)
  expect clay.at(clay.spots().last() else panic("no house"))?.part == :door
}

test "a roundabout carries the door up over the bed" {
  door = spots_of(after([:roundabout]), :door)
  expect door.count(spot => spot.y >= 7) * 2 > door.size
}

test "a goose leaves a hole with clay all around it" {
  before = Clay.new()
  clay = after([:goose])
  hole = before.spots().filter(spot => clay.at(spot) is none)
  expect hole.size == 21 and clay.roadside.size == 21
  expect hole.all(spot => spot.neighbors().all(next => before.at(next) is not none))
}

test "a thumb presses the chimney down into a dented hollow" {
  clay = after([:thumb])
  expect every y in 9..plan.height { clay.at(Spot { x: 33, y }) is none }
  expect clay.spots().count(spot => clay.at(spot)?.is_dented == true) >= 12
}

fn expect_pothole(before: Clay, action: Scene) {
  is_shuffled = beat_with(action, "not in the same order") is not none
  expect is_shuffled == not journeys(before, action.clay).is_empty()
  expect action.clay.at(plan.footing)?.is_dented == true
  expect nouns_where(action.clay, spot => spot.y >= 7).count(noun => noun == "door") > 14
}

fn expect_roundabout(before: Clay, action: Scene) {
  (clay, beat) = beat_with(action, " has gone around") else panic("no news")
  is_stirred = not journeys(before, clay).is_empty()
  changes = house.differences(before, clay)
  expect match beat.caption.cut('\n').0 {
    "Everything has gone around but the bed." => is_stirred and changes >= 20
    "Not much has gone around but the truck." => is_stirred and changes < 20
    "Only the truck has gone around." => not is_stirred
    else => false
  }
}

fn expect_goose(before: Clay, action: Scene) {
  if beat_with(action, "It has missed") is not none {
    expect action.clay == before
    return
  }

  (_, impact) = beat_with(action, "Pap.") else panic("no impact")
  body = covered(impact)
  hole = body.filter(spot => before.at(spot) is not none and action.clay.at(spot) is none)
  (shown, beat) = beat_with(action, ". The goose is fine") else panic("no news")
  expect nouns_where(before, spot => body.has(spot)).has(word_before(beat, ". The goose"))

  // It takes clay around a hole to give it a shape.
  rim = shown.spots()
    .filter(spot => not body.has(spot) and spot.neighbors().any(next => body.has(next)))
  is_likeness = hole.size * 3 >= body.size * 2 and rim.size >= 15
  expect beat.caption.contains("goose-shaped") == is_likeness
  expect beat.caption.contains("a piece missing") == not is_likeness
  for lump in lumps_where(before, spot => body.has(spot)) {
    expect lump.part.is_door() or action.clay.roadside.any(fallen => fallen.id == lump.id)
  }
}

fn expect_thumb(before: Clay, action: Scene) {
  for (clay, beat) in action.beats[..action.beats.size - 1] {
    // No more is left under the thumb than a string that the rest hangs on by.
    under = covered(beat).filter(spot => clay.at(spot) is not none)
    expect not under.any(
      spot => [(0, 1), (1, 0), (1, 1)].all(((x, y)) => under.has(spot.moved(x, y)))
    )
  }

  (_, beat) = beat_with(action, "another look") else panic("no second look")
  noun = word_before(beat, ", and leaves")
  pad = covered(action.beats[3].1)
  pressed = nouns_where(before, spot => pad.any(tip => tip.x == spot.x and spot.y >= tip.y))
  if pressed.is_empty() {
    expect before.at(before.spots().last() else panic("no house"))?.part.noun == noun
  } else {
    expect pressed.has(noun)
  }
}

// How high the clay reaches in a column, or 0 if there's none.
fn height_at(clay: Clay, x: Int) -> Int {
  clay.spots().filter(spot => spot.x == x).map(spot => spot.y + 1).max() else 0
}

// A slow model of the stones. A lump goes if those above it don't yet make a tenth of its column,
// unless it's door or bedroom. The highest lump that's left in each column is dented.
fn after_stones(before: Clay) -> Clay {
  var clay = copy before
  lumps = before.spots()
  for spot in lumps {
    column = lumps.filter(other => other.x == spot.x)
    is_struck = 10 * column.count(other => other.y > spot.y) < column.size
    if is_struck and not spot.is_in_bedroom() and before.at(spot)?.part.noun != "door" {
      clay.shed(spot)
    }
  }

  left = clay.spots()
  for spot in left {
    if left.all(other => other.x != spot.x or other.y <= spot.y) { clay.dent(spot) }
  }

  clay
}

fn expect_hail(before: Clay, action: Scene) {
  var expected = after_stones(before)
  knead.settle(edit expected)
  expect action.clay.cells == expected.cells
  expect action.clay.roadside.sorted_by(lump => lump.id)
    == expected.roadside.sorted_by(lump => lump.id)

  heights = List.filled_by(plan.width, x => (height_at(before, x), height_at(action.clay, x)))
  is_lower_anywhere = heights.any(((was, now)) => now < was)
  is_lower_everywhere = heights.all(((was, now)) => now == 0 or now < was)
  expect (beat_with(action, "The house is a little shorter all over.") is not none)
    == is_lower_everywhere
  expect (beat_with(action, "shorter in places") is not none)
    == (is_lower_anywhere and not is_lower_everywhere)
  expect (beat_with(action, "no shorter") is not none) == not is_lower_anywhere

  // One stone lands on each column.
  (_, impact) = beat_with(action, "Tock.") else panic("no impact")
  expect covered(impact).map(stone => (stone.x, stone.y))
    == List.filled_by(plan.width, x => (x, heights[x].0)).filter(((_, y)) => y > 0)
}

// Each hazard on the route does what it's meant to, and its captions are true.
pub fn expect_true_story(route: [Hazard]) {
  var clay = Clay.new()
  for hazard in route {
    action = hazard.scene(clay)
    match hazard {
      :bridge => bridge.expect_bridge(clay, action)
      :toll => toll.expect_toll(clay, action)
      :stop => stop.expect_stop(clay, action)
      :hay => hay.expect_hay(clay, action)
      :pothole => expect_pothole(clay, action)
      :roundabout => expect_roundabout(clay, action)
      :goose => expect_goose(clay, action)
      :thumb => expect_thumb(clay, action)
      :hail => expect_hail(clay, action)
    }

    // A hazard isn't told what comes after it, so it can't know how anything will end up.
    for (_, beat) in action.beats { expect not beat.caption.words().has("will") }

    clay = action.clay
  }
}

test "the story is true of any two hazards" {
  set_time_limit(120s)
  expect_true_story([each(Hazard.all), each(Hazard.all)])
}

test "the story is true until the house is worn down" (seed: Int) {
  set_time_limit(120s)
  var rng = random.new(seed)
  expect_true_story(List.filled_by(40, _ => random_hazard(edit rng)))
}

test "the story is true when every other hazard or so is hail" (seed: Int) {
  set_time_limit(120s)
  var rng = random.new(seed)
  expect_true_story(List.filled_by(24, _ => if rng.below(2) == 0 {
    Hazard.hail
  } else {
    random_hazard(edit rng)
  }))
}

// A random route seldom has the right hazard just as the house is running out of clay for it.
test "a caption with a limit is true at each stage of wearing a house down" (seed: Int) {
  set_time_limit(120s)
  var rng = random.new(seed), clay = Clay.new()
  for _ in 0..12 {
    clay = Hazard.hail.work(random_hazard(edit rng).work(clay))
    bridge.expect_bridge(clay, Hazard.bridge.scene(clay))
    toll.expect_toll(clay, Hazard.toll.scene(clay))
    expect_roundabout(clay, Hazard.roundabout.scene(clay))
    expect_goose(clay, Hazard.goose.scene(clay))
  }
}

test "the story is true when a hazard comes again and again" {
  set_time_limit(120s)
  expect_true_story(List.filled(20, each(Hazard.all)))
}

pub fn route_of(names: Str) -> List<Hazard> {
  names.words().map(name => Hazard.from_name(name) else panic("no such hazard"))
}

// One of the captions of the last of these hazards has these words.
pub fn expect_told(words: Str, names: Str) {
  route = route_of(names)
  expect_true_story(route)
  expect beat_with(route[route.size - 1].scene(after(route[..route.size - 1])), words) is not none
}

test "a caption owns up when a bent house doesn't do as the neat one does" {
  set_time_limit(120s)
  expect_told("a piece missing", "pothole pothole pothole goose")
  expect_told("much as it went up", "stop stop pothole pothole pothole pothole")
  expect_told(
    "It has missed",
    "goose goose roundabout goose goose goose goose roundabout goose roundabout "
      + "roundabout goose goose goose",
  )
  expect_told(
    "Only the truck",
    """
      toll roundabout goose hay bridge goose bridge goose goose roundabout thumb roundabout
      stop stop toll bridge bridge thumb goose thumb hay goose pothole roundabout stop goose
      hay stop toll hay hay hay stop bridge hay thumb goose stop roundabout
      """,
  )
}

test "hail only leaves the house shorter all over if it can get at every column" {
  set_time_limit(120s)
  expect_told("The house is a little shorter all over.", "hail")
  expect_told("shorter in places", "pothole hail")
  expect_told("no shorter", "hail ".repeat(20))
}

test "a goose doesn't leave a hole in the open sky" {
  expect_told("There is a piece missing from the roof.", "pothole hail goose goose")
  expect_told("There is a piece missing from the roof.", "goose ".repeat(5))
  expect_told("There is a goose-shaped hole in the ", "goose goose goose")
}

test "a goose-shaped hole needs 14 lumps gone, and clay in 15 places around it" {
  expect_told("goose-shaped", "bridge roundabout hail hail goose")  // It has just those.
  expect_told("a piece missing", "goose goose hail roundabout goose")  // 13 lumps have gone.
  expect_told("a piece missing", "goose hail thumb goose")  // One of 15 around it falls off.
}

test "not everything has gone around, when 4 places have changed" {
  expect_told(
    "Not much has gone around but the truck.\nInside, the owner dreams of being stirred into tea.",
    "hail hay hail hail hail stop hail hail hail hay stop hail hail roundabout",
  )
}

// Each of these moves 23 lumps. That changes 19 places in the first, and 20 in the second.
test "everything has only gone around if 20 places look different" {
  set_time_limit(120s)
  expect_told("Not much has", "hail hail hail goose hay hail hail hay bridge hail stop roundabout")
  expect_told(
    "Everything has",
    """
      hail stop toll hay roundabout roundabout roundabout hail toll thumb hail hail stop thumb
      roundabout
      """,
  )
}
