import ./canvas { Color }
import ./helpers { Screen, after, joined_count }

fn all_lumps(clay: Clay) -> List<Lump> { clay.cells.filter_map(cell => cell) + clay.roadside }

// Each lump is still there, once, with every mark that it had.
fn expect_same_lumps(before: Clay, now: Clay) {
  old_lumps = all_lumps(before).sorted_by(lump => lump.id)
  lumps = all_lumps(now).sorted_by(lump => lump.id)
  expect lumps.size == old_lumps.size
  for at, was in old_lumps {
    expect lumps[at].id == was.id and lumps[at].part == was.part
    expect lumps[at].is_dented or not was.is_dented
    expect lumps[at].is_streaked or not was.is_streaked
  }
}

fn expect_tidy(frame: Frame) {
  lines = frame.text(:plain).split('\n').list()
  expect lines.size == 23 and lines.all(line => line.size <= 78)
  expect frame.caption.lines().size <= 2
}

// The proof that the house stays in one piece starts from this.
test "the neat house is in one piece" {
  expect joined_count(Clay.new().spots(), plan.footing) == 316
}

// Takes a whole trip, and checks the rules after each hazard and in each frame.
fn expect_rules_hold(seed: Int, route: [Hazard]) {
  var trip = Trip.new(seed), frames = trip.set_off()
  for hazard in route {
    (before, warmth) = (trip.clay, trip.shot.warmth)
    frames.append(trip.meet(hazard))
    expect_same_lumps(before, trip.clay)
    expect trip.clay.roadside[..before.roadside.size] == before.roadside
    expect joined_count(trip.clay.spots(), plan.footing) == trip.clay.spots().size
    expect trip.clay.spots().all(spot => not spot.is_in_cab())
    expect trip.shot.warmth > warmth

    fallen = before.spots().size - trip.clay.spots().size
    tally = if fallen == 0 {
      "Nothing "
    } else if fallen == 1 {
      "One lump "
    } else {
      "{fallen} lumps "
    }

    expect frames[frames.size - 1].caption.starts_with(tally)
  }

  // Neither the seed nor the filming has any effect on the shape.
  expect trip.clay == after(route)
  expect frames.all(frame => frame.text(:plain).contains(house.sleeping_face))

  ending = trip.arrive()
  aboard = trip.clay.spots().size
  expect ending[0].caption.contains(
    "Of 316 lumps of clay, {aboard} are aboard and {316 - aboard} stuck"
  )
  expect ending.any(frame => frame.caption.contains("There isn't a mark on him."))
  expect trip.shot.warmth == 1.0
  for frame in frames + ending { expect_tidy(frame) }
}

test "the rules hold on any trip" (seed: Int, route: [Hazard?; 8]) {
  set_time_limit(120s)
  expect_rules_hold(seed, route.filter_map(hazard => hazard))
}

test "the rules hold when one hazard comes again and again" {
  set_time_limit(120s)
  expect_rules_hold(0, List.filled(20, each(Hazard.all)))
}

// Expects at least as many pixels of each look, in the bottom rows, as there are such lumps.
fn expect_heap(screen: Screen, shot: Shot, lumps: [Lump], rows: Int) {
  for color, alike in lumps.group_by(lump => house.color_of(lump, 0.0)) {
    var seen = 0
    for y in 0..rows {
      for x in 0..canvas.width {
        if screen.color(x, y) == shot.lit(color, x, y) { seen += 1 }
      }
    }

    expect seen >= alike.size
  }
}

// Each place by the road where a lump has been seen, and the colors that the lump may have.
data Verge { seen: Map<Spot, List<Color>> = Map() }

// Expects each lump that fell earlier to be where it fell, and each new one in a place of its own.
fn Verge.expect_stuck(edit self, screen: Screen, shot: Shot, fallen: [Lump]) {
  known = @seen.size
  for y in 0..scenery.road_level {
    for x in 0..canvas.width {
      place = Spot { x: x + shot.distance, y }
      colors = @seen.get(place) else fallen.map(lump => house.color_of(lump, 0.0))
      alike = colors.filter(color => screen.color(x, y) == shot.lit(color, x, y))
      if alike.is_empty() { expect not @seen.has(place) } else { @seen[place] = alike }
    }
  }

  expect @seen.size == known + fallen.size
}

// Reads each printed frame back, and compares it with the clay as it should be at that moment.
fn expect_frames_show_clay(seed: Int, route: [Hazard]) {
  var trip = Trip.new(seed), clay = Clay.new(), verge = Verge {}
  var camera = Trip.new(seed)  // It follows a frame behind, to say what the light was.
  for hazard in route {
    action = hazard.scene(clay)
    beats = action.beats + [(action.clay, Beat { pause: 0s, drive: 89 })]
    frames = trip.meet(hazard)
    expect frames.size == beats.size
    for at, (now, beat) in beats {
      screen = Screen.of(frames[at].picture)
      origin = Spot { x: 0, y: deck_level + beat.jump }
      screen.expect_house(camera.shot, now, origin, beat.props)
      screen.expect_sleeper(camera.shot, origin)
      fallen = now.roadside[clay.roadside.size..]
      expect_heap(screen, camera.shot, fallen, scenery.road_level)
      verge.expect_stuck(screen, camera.shot, fallen)
      if at < action.beats.size {
        expect frames[at].caption == beat.caption and frames[at].pause == beat.pause
      }

      clay = now
      camera.drive(beat.drive)
    }
  }

  expect_heap(Screen.of(trip.look_back().picture), trip.shot, clay.roadside, canvas.height)
}

test "each frame shows the clay as it is then, and the whole sleeper" (
  seed: Int,
  route: [Hazard; 3],
) {
  set_time_limit(120s)
  expect_frames_show_clay(seed, route)
}

test "the frames are true of every hazard, on the neat house and on a bent one" {
  set_time_limit(120s)
  expect_frames_show_clay(1, each(Hazard.all, Hazard.all.reversed()) + Hazard.all)
}

test "a smear that reaches the edge of the picture stays in it" {
  expect_frames_show_clay(each(0..4), [:toll, :toll, :bridge])
}

test "a heap doesn't hide the one that fell just before it" {
  var trip = Trip.new(0)
  _ = trip.meet(:stop)
  earlier = trip.clay.roadside.size
  _ = trip.meet(:stop)

  // Back up to where the truck stood for the second duck, and shed clay twice.
  trip.shot.distance -= 100
  shot = trip.shot
  screen = Screen.of(trip.film(Beat { pause: 0s }).picture)
  expect_heap(screen, shot, trip.clay.roadside[earlier..], scenery.road_level)
}

test "what comes off is seen by the roadside, and is counted at the end" {
  var trip = Trip.new(0)
  verge =
    trip.meet(:goose).last()?.picture.lines(:plain).last_items(2).join("\n") else panic("no frames")
  expect verge.contains("###")

  _ = trip.meet(:toll)
  _ = trip.meet(:goose)
  last = trip.look_back().text(:plain)
  expect last.count("goose") == 1 and last.count("toll") == 1
  expect last.contains("Of 316 lumps of clay, 271 are aboard and 45 stuck to the roadside.")
}

// The words under the heaps in the last look back.
fn labels(trip: Trip) -> List<Text> {
  lines = trip.look_back().picture.lines(:plain)
  lines[lines.size - 1].words().map(word => "{word}")
}

test "the two longest labels don't run together" {
  route: List<Hazard> = [:bridge, :toll, :stop, :pothole, :roundabout, :hay, :goose, :thumb]
  var trip = Trip.new(0)
  for hazard in route { _ = trip.meet(hazard) }
  expect labels(trip) == route.map(hazard => "{hazard.name}")
}

test "any two labels can be read side by side, anywhere in a full row of heaps" {
  set_time_limit(120s)
  var trip = Trip.new(0)
  _ = trip.meet(:goose)
  left = each(Hazard.all)
  for right in Hazard.all.filter(hazard => hazard != left) {
    others = Hazard.all.filter(hazard => hazard != left and hazard != right)
    for position in 0..=others.size {
      kinds = [copy others[..position], [left, right], copy others[position..]].join([])

      // Share the blame for the goose's lumps among all of the hazards.
      for at, edit fall in trip.falls { fall.hazard = kinds[at % kinds.size] }
      expect labels(trip) == kinds.map(hazard => "{hazard.name}")
    }
  }
}

test "what hail knocks off has a heap of its own" {
  var trip = Trip.new(0)
  for hazard in [Hazard.hail, Hazard.goose, Hazard.hail] { _ = trip.meet(hazard) }
  expect labels(trip) == ["hail", "goose"]
  expect trip.falls[..46].all(fall => fall.hazard == :hail)
}

test "nine heaps stand apart, and any one has room for nearly all that can come off" {
  var trip = Trip.new(0)
  for _ in 0..20 { _ = trip.meet(:hail) }
  expect trip.falls.size > 200

  for at, edit fall in trip.falls { fall.hazard = Hazard.all[at % 9] }
  lines = trip.look_back().picture.lines(:plain)
  expect lines[lines.size - 2].replace(",", " ").words().map(base => base.size) == List.filled(9, 7)

  for at, edit fall in trip.falls { fall.hazard = Hazard.all[min(at, 8)] }
  expect_heap(Screen.of(trip.look_back().picture), trip.shot, trip.clay.roadside, canvas.height)
}

test "the house wobbles and the clay boils, even while nothing happens" {
  var trip = Trip.new(5)
  pictures = [0, 1, 2].map(_ => trip.film(Beat { pause: 1s }).text(:colored))
  expect Set.of(pictures).size == 3
}

fn top_corner(frame: Frame) -> Color {
  Screen.of(frame.picture).color(0, canvas.height - 1) else panic("no letter is up there")
}

test "the printed sky is plum at first, warmer after a hazard, and apricot at the end" (seed: Int) {
  var trip = Trip.new(seed)
  dawn = top_corner(trip.set_off()[0])
  later = top_corner(trip.meet(:hay).last() else panic("no frames"))
  day = top_corner(trip.arrive().last() else panic("no frames"))
  expect dawn.green < dawn.blue < 110 and dawn.green < dawn.red < 110
  expect dawn.red < later.red < day.red
  expect day.red > 240 and day.red > day.green > day.blue
}

test "the printed roof lags as the truck sets off, and then overshoots" (seed: Int) {
  var trip = Trip.new(seed)
  chimneys = trip.set_off().map(frame => {
    frame.picture.lines(:plain).filter_map(line => line.find('H')).first() else panic("no chimney")
  })

  expect chimneys[1] < 32 < chimneys[2]  // It was built at 32.
}

test "there are thumbprints on the roof and in the sky" (seed: Int) {
  var trip = Trip.new(seed)
  for frame in trip.set_off() {
    screen = Screen.of(frame.picture)
    expect any x in 18..36 { screen.glyph(x, deck_level + 12).letter == '@' }
    expect any y in 22..38, x in 44..canvas.width { screen.glyph(x, y).letter == '@' }
  }
}
