import random
import ./clay { Lump }
import ./hazards/evidence {
  beat_with, covered, journeys, lumps_where, nouns_where, spots_of, word_before,
}
import ./helpers { after, random_hazard }
import ./house
import ./knead
import ./plan { Spot }

test "a low bridge smears the roof into a quiff" {
  roof = spots_of(after([:bridge]), :roof)
  expect roof.any(spot => spot.x < plan.house_back and spot.y > 17)  // It sweeps back and up.
  expect roof.all(spot => spot.x < 28 or spot.y < 14)  // It's slicked down at the front.
}

test "a toll booth squeezes the parlor upstairs" {
  clay = after([:toll])
  expect clay.roadside.all(lump => lump.part.noun != "parlor")
  expect (spots_of(clay, :parlor) + spots_of(clay, :lamplight)).all(spot => spot.y >= 7)
}

test "a second toll booth takes the door upstairs too" {
  expect spots_of(after([:toll, :toll]), :door).all(spot => spot.y >= 7)
}

test "a hard stop stretches the porch over the whole cab" {
  clay = after([:stop])
  awning = clay.spots().filter(spot => spot.x >= plan.cab_back)
  for x in plan.cab_back..plan.cab_front { expect awning.any(spot => spot.x == x) }

  // It drags a little of the wall along.
  expect awning.count(spot => clay.at(spot)?.part == :porch) * 4 > awning.size * 3
}

test "a hay cart leaves a yellow streak from end to end" {
  clay = after([:hay])
  for x in 17..37 {
    expect clay.spots().any(spot => spot.x == x and clay.at(spot)?.is_streaked == true)
  }
}

test "a streak goes wherever its clay is sent next" {
  carried_up = after([:hay, :toll])
  painted_on = after([:toll, :hay])
  expect carried_up.spots().any(spot => spot.y > 12 and carried_up.at(spot)?.is_streaked == true)
  expect spots_of(carried_up, :parlor).all(spot => carried_up.at(spot)?.is_streaked == false)
  expect spots_of(painted_on, :parlor).any(spot => painted_on.at(spot)?.is_streaked == true)
}

test "any two hazards leave a different house if they come in the other order" {
  first = each(Hazard.all)
  for second in Hazard.all {
    if Int(first) < Int(second) {
      expect after([first, second]).sketch() != after([second, first]).sketch()
    }
  }
}

test "a pothole leaves the house wider, with its door on top" {
  clay = after([:pothole])
  expect clay.spots().any(spot => spot.x < plan.house_back)
  expect clay.at(clay.spots().last() else panic("no house"))?.part == :door
}

test "a roundabout carries the door up over the bed" {
  door = spots_of(after([:roundabout]), :door)
  expect door.count(spot => spot.y >= 7) * 2 > door.size
}

test "a goose leaves a hole with clay all around it" {
  before = Clay.new()
  clay = after([:goose])
  hole = before.spots().filter(spot => clay.at(spot) is none)
  expect hole.size == 21 and clay.roadside.size == 21
  expect hole.all(spot => spot.neighbors().all(next => before.at(next) is not none))
}

test "a thumb presses the chimney down into a dented hollow" {
  clay = after([:thumb])
  expect every y in 9..plan.height { clay.at(Spot { x: 33, y }) is none }
  expect clay.spots().count(spot => clay.at(spot)?.is_dented == true) >= 12
}

fn expect_bridge(before: Clay, action: Scene) {
  underside = covered(action.beats[0].1).map(spot => spot.y).min() else panic("no bridge")
  tops = nouns_where(before, spot => spot.y >= underside)
  if beat_with(action, "nothing left up there") is not none {
    expect tops.is_empty() and action.clay == before
    return
  }

  (smeared, _) = beat_with(action, "Thuuu") else panic("no smear")

  // All that's left in the bridge's way is the string that the rest hangs on by.
  expect smeared.spots().all(spot => spot.y <= underside or spot.x < 18)

  (clay, beat) = beat_with(action, " a quiff.") else panic("no news")
  scraped = Set.of(lumps_where(before, spot => spot.y >= underside).map(lump => lump.id))
  quiff = clay.spots().filter(spot => clay.at(spot) is some(lump) and scraped.has(lump.id))
  expect beat.caption.contains(" is now a quiff.") == (quiff.size >= 10)
  if quiff.size < 10 {
    expect beat.caption.starts_with("There isn't enough left for a quiff.") and tops.size < 20
    return
  }

  expect smeared.spots().any(spot => spot.y >= underside)
  expect nouns_where(clay, spot => quiff.has(spot)).has(word_before(beat, " is now"))
  if quiff.size >= 40 {
    expect quiff.any(spot => spot.x < 20 and spot.y >= underside + 4)
  }
}

fn expect_toll(before: Clay, action: Scene) {
  moved = journeys(before, action.clay)
  is_lighter = action.clay.spots().size < before.spots().size
  expect (beat_with(action, "It was only the mirrors.") is not none)
    == (moved.is_empty() and not is_lighter)
  expect (beat_with(action, "It was mostly the mirrors.") is not none)
    == (moved.is_empty() and is_lighter)
  if moved.is_empty() { return }

  (clay, beat) = beat_with(action, " is now upstairs") else {
    // The house only scrapes through if there was next to nothing on its ground floor, or if the
    // main thing that went upstairs has all come off since.
    (squeezed, _) = beat_with(action, "Ploop.") else panic("no squeeze")
    raised = journeys(before, squeezed).filter(each => each.from.y < 7 <= each.to.y)
    victim = knead.noun_for(squeezed, raised.map(each => each.to))
    lost = action.clay.roadside[squeezed.roadside.size..].count(lump => lump.part.noun == victim)
    expect before.spots().count(spot => spot.y < 7 and spot.is_soft() and spot.x < 39) < 20
      or 0 < raised.count(each => each.noun == victim) <= lost
    return
  }

  noun = word_before(beat, " is now")
  expect moved.any(each => each.noun == noun and each.from.y < 7 <= each.to.y)

  were_up = nouns_where(before, spot => spot.y >= 7).count(each => each == noun)
  were_down = nouns_where(before, spot => spot.y < 7).count(each => each == noun)
  expect beat.caption.starts_with("More of the {noun} is") == (were_up >= were_down)

  // There's always wall downstairs, around the bed.
  if noun != "wall" and were_up < were_down and not beat.caption.starts_with("Some of") {
    upstairs = nouns_where(clay, spot => spot.y >= 7).count(each => each == noun)
    expect upstairs >= nouns_where(clay, spot => spot.y < 7).count(each => each == noun)
  }
}

fn expect_stop(before: Clay, action: Scene) {
  (clay, beat) = beat_with(action, "The truck stops.\n") else panic("no stop")
  forward = journeys(before, clay).filter(each => each.to.x > each.from.x)
  if beat.caption.contains(" does not") {
    expect forward.any(each => each.noun == word_before(beat, " does not"))
  } else {
    expect not forward.any(each => beat.caption.ends_with("does the {each.noun}."))
  }

  // The driver is in the shade.
  for x in 46..50 { expect action.clay.spots().any(spot => spot.x == x) }
}

// A streak doesn't show on the door.
fn is_yellow(lump: Lump) -> Bool { lump.is_streaked and not lump.part.is_door() }

// A cart has one of four loads, and brushes a band that climbs toward the back.
fn is_in_reach_of_a_cart(spot: Spot) -> Bool {
  [4, 8, 12, 16].any(row => (spot.y - row - max(38 - spot.x, 0) / 6).abs() <= 1)
}

fn expect_hay(before: Clay, action: Scene) {
  streak =
    action.clay.spots().filter(spot => action.clay.at(spot) is some(lump) and is_yellow(lump))
  expect Set.of(streak.map(spot => spot.x)).size >= 6

  // A house that's mostly clean gets more of it, though some rows are out of any cart's reach.
  clean = lumps_where(before, _ => true).filter(lump => not lump.is_streaked).map(lump => lump.id)
  is_any_in_reach = lumps_where(before, is_in_reach_of_a_cart).any(lump => not lump.is_streaked)
  if clean.size * 4 > before.spots().size * 3 and is_any_in_reach {
    expect lumps_where(action.clay, _ => true).any(lump => lump.is_streaked and clean.has(lump.id))
  }
}

fn expect_pothole(before: Clay, action: Scene) {
  is_shuffled = beat_with(action, "not in the same order") is not none
  expect is_shuffled == not journeys(before, action.clay).is_empty()
  expect action.clay.at(plan.footing)?.is_dented == true
  expect nouns_where(action.clay, spot => spot.y >= 7).count(noun => noun == "door") > 14
}

fn expect_roundabout(before: Clay, action: Scene) {
  (clay, beat) = beat_with(action, " has gone around") else panic("no news")
  is_stirred = not journeys(before, clay).is_empty()
  changes = house.differences(before, clay)
  expect match beat.caption.cut('\n').0 {
    "Everything has gone around but the bed." => is_stirred and changes >= 20
    "Not much has gone around but the truck." => is_stirred and changes < 20
    "Only the truck has gone around." => not is_stirred
    else => false
  }
}

fn expect_goose(before: Clay, action: Scene) {
  if beat_with(action, "It has missed") is not none {
    expect action.clay == before
    return
  }

  (_, impact) = beat_with(action, "Pap.") else panic("no impact")
  body = covered(impact)
  hole = body.filter(spot => before.at(spot) is not none and action.clay.at(spot) is none)
  (shown, beat) = beat_with(action, ". The goose is fine") else panic("no news")
  expect nouns_where(before, spot => body.has(spot)).has(word_before(beat, ". The goose"))

  // It takes clay around a hole to give it a shape.
  rim = shown.spots()
    .filter(spot => not body.has(spot) and spot.neighbors().any(next => body.has(next)))
  is_likeness = hole.size * 3 >= body.size * 2 and rim.size >= 15
  expect beat.caption.contains("goose-shaped") == is_likeness
  expect beat.caption.contains("a piece missing") == not is_likeness
  for lump in lumps_where(before, spot => body.has(spot)) {
    expect lump.part.is_door() or action.clay.roadside.any(fallen => fallen.id == lump.id)
  }
}

fn expect_thumb(before: Clay, action: Scene) {
  for (clay, beat) in action.beats[..action.beats.size - 1] {
    // No more is left under the thumb than a string that the rest hangs on by.
    under = covered(beat).filter(spot => clay.at(spot) is not none)
    expect not under.any(
      spot => [(0, 1), (1, 0), (1, 1)].all(((x, y)) => under.has(spot.moved(x, y)))
    )
  }

  (_, beat) = beat_with(action, "another look") else panic("no second look")
  noun = word_before(beat, ", and leaves")
  pad = covered(action.beats[3].1)
  pressed = nouns_where(before, spot => pad.any(tip => tip.x == spot.x and spot.y >= tip.y))
  if pressed.is_empty() {
    expect before.at(before.spots().last() else panic("no house"))?.part.noun == noun
  } else {
    expect pressed.has(noun)
  }
}

// How high the clay reaches in a column, or 0 if there's none.
fn height_at(clay: Clay, x: Int) -> Int {
  clay.spots().filter(spot => spot.x == x).map(spot => spot.y + 1).max() else 0
}

// A slow model of the stones. A lump goes if those above it don't yet make a tenth of its column,
// unless it's door or bedroom. The highest lump that's left in each column is dented.
fn after_stones(before: Clay) -> Clay {
  var clay = copy before
  lumps = before.spots()
  for spot in lumps {
    column = lumps.filter(other => other.x == spot.x)
    is_struck = 10 * column.count(other => other.y > spot.y) < column.size
    if is_struck and not spot.is_in_bedroom() and before.at(spot)?.part.noun != "door" {
      clay.shed(spot)
    }
  }

  left = clay.spots()
  for spot in left {
    if left.all(other => other.x != spot.x or other.y <= spot.y) { clay.dent(spot) }
  }

  clay
}

fn expect_hail(before: Clay, action: Scene) {
  var expected = after_stones(before)
  knead.settle(edit expected)
  expect action.clay.cells == expected.cells
  expect action.clay.roadside.sorted_by(lump => lump.id)
    == expected.roadside.sorted_by(lump => lump.id)

  heights = List.filled_by(plan.width, x => (height_at(before, x), height_at(action.clay, x)))
  is_lower_anywhere = heights.any(((was, now)) => now < was)
  is_lower_everywhere = heights.all(((was, now)) => now == 0 or now < was)
  expect (beat_with(action, "The house is a little shorter all over.") is not none)
    == is_lower_everywhere
  expect (beat_with(action, "shorter in places") is not none)
    == (is_lower_anywhere and not is_lower_everywhere)
  expect (beat_with(action, "no shorter") is not none) == not is_lower_anywhere

  // One stone lands on each column.
  (_, impact) = beat_with(action, "Tock.") else panic("no impact")
  expect covered(impact).map(stone => (stone.x, stone.y))
    == List.filled_by(plan.width, x => (x, heights[x].0)).filter(((_, y)) => y > 0)
}

// Each hazard on the route does what it's meant to, and its captions are true.
fn expect_true_story(route: [Hazard]) {
  var clay = Clay.new()
  for hazard in route {
    action = hazard.scene(clay)
    match hazard {
      :bridge => expect_bridge(clay, action)
      :toll => expect_toll(clay, action)
      :stop => expect_stop(clay, action)
      :hay => expect_hay(clay, action)
      :pothole => expect_pothole(clay, action)
      :roundabout => expect_roundabout(clay, action)
      :goose => expect_goose(clay, action)
      :thumb => expect_thumb(clay, action)
      :hail => expect_hail(clay, action)
    }

    // A hazard isn't told what comes after it, so it can't know how anything will end up.
    for (_, beat) in action.beats { expect not beat.caption.words().has("will") }

    clay = action.clay
  }
}

test "the story is true of any two hazards" {
  set_time_limit(120s)
  expect_true_story([each(Hazard.all), each(Hazard.all)])
}

test "the story is true until the house is worn down" (seed: Int) {
  set_time_limit(120s)
  var rng = random.new(seed)
  expect_true_story(List.filled_by(40, _ => random_hazard(edit rng)))
}

test "the story is true when every other hazard or so is hail" (seed: Int) {
  set_time_limit(120s)
  var rng = random.new(seed)
  expect_true_story(List.filled_by(24, _ => if rng.below(2) == 0 {
    Hazard.hail
  } else {
    random_hazard(edit rng)
  }))
}

// In a random route, an early cart has nearly always left a streak already.
test "the first hay cart leaves a streak, however late it comes" (seed: Int) {
  set_time_limit(120s)
  var rng = random.new(seed), clay = Clay.new()
  others = Hazard.all.filter(hazard => hazard != :hay)
  for _ in 0..40 {
    clay = random_hazard(edit rng, others).scene(clay).clay
    expect_hay(clay, Hazard.hay.scene(clay))
  }
}

// A random route seldom has the right hazard just as the house is running out of clay for it.
test "a caption with a limit is true at each stage of wearing a house down" (seed: Int) {
  set_time_limit(120s)
  var rng = random.new(seed), clay = Clay.new()
  for _ in 0..12 {
    clay = Hazard.hail.work(random_hazard(edit rng).work(clay))
    expect_bridge(clay, Hazard.bridge.scene(clay))
    expect_toll(clay, Hazard.toll.scene(clay))
    expect_roundabout(clay, Hazard.roundabout.scene(clay))
    expect_goose(clay, Hazard.goose.scene(clay))
  }
}

test "the story is true when a hazard comes again and again" {
  set_time_limit(120s)
  expect_true_story(List.filled(20, each(Hazard.all)))
}

fn route_of(names: Str) -> List<Hazard> {
  names.words().map(name => Hazard.from_name(name) else panic("no such hazard"))
}

// One of the captions of the last of these hazards has these words.
fn expect_told(words: Str, names: Str) {
  route = route_of(names)
  expect_true_story(route)
  expect beat_with(route[route.size - 1].scene(after(route[..route.size - 1])), words) is not none
}

test "a caption owns up when a bent house doesn't do as the neat one does" {
  set_time_limit(120s)
  expect_told("a piece missing", "pothole pothole pothole goose")
  expect_told(
    "only the mirrors",
    "hail goose goose hay hay hail goose toll hail hail goose pothole hail hail toll",
  )
  expect_told("scrapes through", "stop toll toll toll")
  expect_told("Some of the", "bridge roundabout toll goose thumb pothole pothole toll")
  expect_told("much as it went up", "stop stop pothole pothole pothole pothole")
  expect_told(
    "nothing left up there",
    "goose ".repeat(4) + "bridge goose goose bridge goose goose goose bridge",
  )
  expect_told(
    "isn't enough left",
    "bridge goose bridge goose goose bridge goose goose bridge goose goose goose bridge",
  )
  expect_told(
    "It has missed",
    "goose goose roundabout goose goose goose goose roundabout goose roundabout "
      + "roundabout goose goose goose",
  )
  expect_told(
    "So, for once",
    "goose ".repeat(6)
      + "stop goose goose goose stop stop stop stop goose goose stop goose goose stop",
  )
  expect_told(
    "Only the truck",
    """
      toll roundabout goose hay bridge goose bridge goose goose roundabout thumb roundabout
      stop stop toll bridge bridge thumb goose thumb hay goose pothole roundabout stop goose
      hay stop toll hay hay hay stop bridge hay thumb goose stop roundabout
      """,
  )
}

test "hail only leaves the house shorter all over if it can get at every column" {
  set_time_limit(120s)
  expect_told("The house is a little shorter all over.", "hail")
  expect_told("shorter in places", "pothole hail")
  expect_told("no shorter", "hail ".repeat(20))
}

test "the driver isn't promised shade that a bridge then takes away" {
  expect after([:stop, :bridge, :bridge]).spots().all(spot => spot.x < plan.cab_back)
  expect beat_with(Hazard.stop.scene(Clay.new()), "finish the trip in the shade") is none
}

test "a hay cart leaves a streak, even if what it brushed first comes off" {
  set_time_limit(120s)
  expect_true_story(route_of("""
    bridge stop goose goose stop thumb stop bridge bridge pothole stop stop roundabout toll toll
    roundabout stop stop goose goose roundabout bridge bridge stop pothole thumb roundabout bridge
    roundabout toll stop pothole hay
    """))
}

test "a hay cart leaves some yellow, even on a house that's mostly door" {
  set_time_limit(120s)
  route = route_of("""
    goose stop bridge bridge bridge goose goose stop stop goose bridge goose bridge goose stop
    toll bridge bridge goose roundabout pothole hay
    """)
  expect lumps_where(after(route), _ => true).any(lump => is_yellow(lump))
}

test "a house keeps its streak when hail has left nothing clean within a cart's reach" {
  set_time_limit(120s)
  expect_true_story(route_of("""
    goose hail hail hail hail hail roundabout hail bridge roundabout hail hail goose hay
    hail hail hail thumb hay
    """))
}

test "a toll booth doesn't say that something is upstairs once it has come off" {
  set_time_limit(120s)
  expect_told(
    "scrapes through",
    """
      hail bridge bridge roundabout hay hay stop bridge goose thumb hay roundabout pothole hail
      goose bridge thumb toll toll stop pothole bridge thumb hail pothole thumb toll
      """,
  )
}

test "a goose doesn't leave a hole in the open sky" {
  expect_told("There is a piece missing from the roof.", "pothole hail goose goose")
  expect_told("There is a piece missing from the roof.", "goose ".repeat(5))
  expect_told("There is a goose-shaped hole in the ", "goose goose goose")
}

test "a goose-shaped hole needs 14 lumps gone, and clay in 15 places around it" {
  expect_told("goose-shaped", "bridge roundabout hail hail goose")  // It has just those.
  expect_told("a piece missing", "goose goose hail roundabout goose")  // 13 lumps have gone.
  expect_told("a piece missing", "goose hail thumb goose")  // One of 15 around it falls off.
}

test "it wasn't only the mirrors, if clay came off too" {
  expect_told("It was mostly the mirrors. The attendant keeps the change.", "toll toll toll")
}

test "it's no news that the roof is upstairs, when most of it was already" {
  expect_told(
    "More of the roof is now upstairs. The attendant keeps the change.",
    "roundabout toll",
  )
  expect_told("The parlor is now upstairs.", "toll")
  expect_told("The door is now upstairs.", "toll toll")
}

test "one lump makes it mostly the mirrors, and exactly half upstairs makes it more" {
  set_time_limit(120s)
  expect_told(
    "mostly the mirrors",
    "stop stop stop hail goose toll hail hail toll " + "hail ".repeat(6) + "toll",
  )
  expect_told("More of the parlor", "roundabout pothole stop toll toll")
  expect_told("The roof is now", "hail roundabout pothole toll")  // Just under half was up.
  expect_told("The wall is now", "pothole toll toll")             // The bedroom's walls count.
}

test "one lump isn't a quiff" {
  expect_told("There isn't enough left for a quiff.", "hail hail hail hail bridge hail bridge")
}

test "a quiff needs 10 of the scraped lumps, wherever they are aboard" {
  expect_told("isn't enough left", "bridge hail hail hail hail hail bridge")  // It has 9.
  expect_told("The roof is now a quiff.", "hay hail hail hail bridge hail goose bridge")

  // Two of these 10 are lower than the bridge, and hold the rest on.
  expect_told(
    "The parlor is now a quiff.",
    "hay hail hail goose hail thumb roundabout roundabout bridge",
  )
}

test "not everything has gone around, when 4 places have changed" {
  expect_told(
    "Not much has gone around but the truck.\nInside, the owner dreams of being stirred into tea.",
    "hail hay hail hail hail stop hail hail hail hay stop hail hail roundabout",
  )
}

// Each of these moves 23 lumps. That changes 19 places in the first, and 20 in the second.
test "everything has only gone around if 20 places look different" {
  set_time_limit(120s)
  expect_told("Not much has", "hail hail hail goose hay hail hail hay bridge hail stop roundabout")
  expect_told(
    "Everything has",
    """
      hail stop toll hay roundabout roundabout roundabout hail toll thumb hail hail stop thumb
      roundabout
      """,
  )
}
