import ../hazard { expect_told }
import ../helpers { after }
import ./evidence { beat_with, journeys, nouns_where, spots_of, word_before }

test "a toll booth squeezes the parlor upstairs" {
  clay = after([:toll])
  expect clay.roadside.all(lump => lump.part.noun != "parlor")
  expect (spots_of(clay, :parlor) + spots_of(clay, :lamplight)).all(spot => spot.y >= 7)
}

test "a second toll booth takes the door upstairs too" {
  expect spots_of(after([:toll, :toll]), :door).all(spot => spot.y >= 7)
}

// What has to be true of this scene, however bent the house was.
pub fn expect_toll(before: Clay, action: Scene) {
  moved = journeys(before, action.clay)
  is_lighter = action.clay.spots().size < before.spots().size
  expect (beat_with(action, "It was only the mirrors.") is not none)
    == (moved.is_empty() and not is_lighter)
  expect (beat_with(action, "It was mostly the mirrors.") is not none)
    == (moved.is_empty() and is_lighter)
  if moved.is_empty() { return }

  (clay, beat) = beat_with(action, " is now upstairs") else {
    // The house only scrapes through if there was next to nothing on its ground floor, or if the
    // main thing that went upstairs has all come off since.
    (squeezed, _) = beat_with(action, "Ploop.") else panic("no squeeze")
    raised = journeys(before, squeezed).filter(each => each.from.y < 7 <= each.to.y)
    victim = knead.noun_for(squeezed, raised.map(each => each.to))
    lost = action.clay.roadside[squeezed.roadside.size..].count(lump => lump.part.noun == victim)
    expect before.spots().count(spot => spot.y < 7 and spot.is_soft() and spot.x < 39) < 20
      or 0 < raised.count(each => each.noun == victim) <= lost
    return
  }

  noun = word_before(beat, " is now")
  expect moved.any(each => each.noun == noun and each.from.y < 7 <= each.to.y)

  were_up = nouns_where(before, spot => spot.y >= 7).count(each => each == noun)
  were_down = nouns_where(before, spot => spot.y < 7).count(each => each == noun)
  expect beat.caption.starts_with("More of the {noun} is") == (were_up >= were_down)

  // There's always wall downstairs, around the bed.
  if noun != "wall" and were_up < were_down and not beat.caption.starts_with("Some of") {
    are_up = nouns_where(clay, spot => spot.y >= 7).count(each => each == noun)
    expect are_up >= nouns_where(clay, spot => spot.y < 7).count(each => each == noun)
  }
}

test "a toll booth owns up when it sends little or nothing upstairs" {
  set_time_limit(120s)
  expect_told(
    "only the mirrors",
    "hail goose goose hay hay hail goose toll hail hail goose pothole hail hail toll",
  )
  expect_told("scrapes through", "stop toll toll toll")
  expect_told("Some of the", "bridge roundabout toll goose thumb pothole pothole toll")
}

test "a toll booth doesn't say that something is upstairs once it has come off" {
  set_time_limit(120s)
  expect_told(
    "scrapes through",
    """
      hail bridge bridge roundabout hay hay stop bridge goose thumb hay roundabout pothole hail
      goose bridge thumb toll toll stop pothole bridge thumb hail pothole thumb toll
      """,
  )
}

test "it wasn't only the mirrors, if clay came off too" {
  expect_told("It was mostly the mirrors. The attendant keeps the change.", "toll toll toll")
}

test "it's no news that the roof is upstairs, when most of it was already" {
  expect_told(
    "More of the roof is now upstairs. The attendant keeps the change.",
    "roundabout toll",
  )
  expect_told("The parlor is now upstairs.", "toll")
  expect_told("The door is now upstairs.", "toll toll")
}

test "one lump makes it mostly the mirrors, and exactly half upstairs makes it more" {
  set_time_limit(120s)
  expect_told(
    "mostly the mirrors",
    "stop stop stop hail goose toll hail hail toll " + "hail ".repeat(6) + "toll",
  )
  expect_told("More of the parlor", "roundabout pothole stop toll toll")
  expect_told("The roof is now", "hail roundabout pothole toll")  // Just under half was up.
  expect_told("The wall is now", "pothole toll toll")             // The bedroom's walls count.
}

test "what was mostly upstairs is 'more', even if so much comes off that it would be 'some'" {
  var clay = Clay.new()
  chimney = pick(clay, spot => clay.at(spot)?.part == :chimney)
  for y, spot in chimney[..3] { clay.swap(spot, Spot { x: 16, y }) }

  var scene = Scene.new(clay)
  for spot in chimney[3..] { scene.shed(spot) }
  scene.shove([Spot { x: 16, y: 0 }], spot => spot.moved(0, upstairs))
  expect report(scene, "chimney") == "More of the chimney is now upstairs."
}

test "it's 'the' wall if half is upstairs after the booth, leaving out the bedroom's" {
  (were_up, words) = each((5, "The wall"), (4, "Some of the wall"))
  var clay = Clay.new()
  upper_wall = pick(clay, spot => spot.y >= 7 and clay.at(spot)?.part.noun == "wall")
  for spot in upper_wall[were_up..] { clay.shed(spot) }

  // One lump goes up from beside the door. That leaves six downstairs, apart from the bedroom's.
  var scene = Scene.new(clay)
  scene.shove([Spot { x: 36, y: 0 }], spot => spot.moved(0, 20))
  expect report(scene, "wall") == "{words} is now upstairs."
}
