import ./helpers { after }
import ./plan { Spot }

fn all_lumps(clay: Clay) -> List<Lump> { clay.cells.filter_map(cell => cell) + clay.roadside }

// Counts the lumps that can be reached from the bedroom, by spreading until nothing changes.
fn joined_count(clay: Clay) -> Int {
  var joined = Set.of([plan.footing]), size = 0
  while joined.size > size {
    size = joined.size
    for spot in clay.spots() {
      if spot.neighbors().any(next => joined.has(next)) { joined.add(spot) }
    }
  }

  size
}

// Each lump is still there, once, with every mark that it had.
fn expect_same_lumps(before: Clay, now: Clay) {
  old_lumps = all_lumps(before).sorted_by(lump => lump.id)
  lumps = all_lumps(now).sorted_by(lump => lump.id)
  expect lumps.size == old_lumps.size
  for at, was in old_lumps {
    expect lumps[at].id == was.id and lumps[at].part == was.part
    expect lumps[at].is_dented or not was.is_dented
    expect lumps[at].is_streaked or not was.is_streaked
  }
}

fn expect_tidy(frame: Frame) {
  lines = frame.text(:plain).split('\n').list()
  expect lines.size == 23 and lines.all(line => line.size <= 78)
  expect frame.caption.lines().size <= 2
}

// The proof that the house stays in one piece starts from this.
test "the neat house is in one piece" { expect joined_count(Clay.new()) == 316 }

// Takes a whole trip, and checks the rules after each hazard and in each frame.
fn expect_rules_hold(seed: Int, route: [Hazard]) {
  var trip = Trip.new(seed), frames = trip.set_off()
  for hazard in route {
    (before, warmth) = (trip.clay, trip.shot.warmth)
    frames.append(trip.meet(hazard))
    expect_same_lumps(before, trip.clay)
    expect trip.clay.roadside[..before.roadside.size] == before.roadside
    expect joined_count(trip.clay) == trip.clay.spots().size
    expect trip.clay.spots().all(spot => not spot.is_in_cab())
    expect trip.shot.warmth > warmth
  }

  // Neither the seed nor the filming has any effect on the shape.
  expect trip.clay == after(route)
  expect frames.all(frame => frame.text(:plain).contains(house.sleeping_face))

  ending = trip.arrive()
  expect ending.any(frame => frame.caption.contains("There isn't a mark on him."))
  expect trip.shot.warmth == 1.0
  for frame in frames + ending { expect_tidy(frame) }
}

test "the rules hold on any trip" (seed: Int, route: [Hazard?; 8]) {
  set_time_limit(120s)
  expect_rules_hold(seed, route.filter_map(hazard => hazard))
}

test "the rules hold when one hazard comes again and again" {
  set_time_limit(120s)
  expect_rules_hold(0, List.filled(20, each(Hazard.all)))
}

test "what comes off is seen by the roadside, and is counted at the end" {
  var trip = Trip.new(0)
  verge =
    trip.meet(:goose).last()?.picture.lines(:plain).last_items(2).join("\n") else panic("no frames")
  expect verge.contains("###")

  _ = trip.meet(:toll)
  _ = trip.meet(:goose)
  last = trip.look_back().text(:plain)
  expect last.count("goose") == 1 and last.count("toll") == 1
  expect last.contains("Of 316 lumps of clay, 271 are aboard and 45 stuck to the roadside.")
}

test "the house wobbles and the clay boils, even while nothing happens" {
  var trip = Trip.new(5)
  pictures = [0, 1, 2].map(_ => trip.film(Beat { pause: 1s }).text(:colored))
  expect Set.of(pictures).size == 3
}
