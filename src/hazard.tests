// What holds of all the hazards together. Each one's own tests are beside it, in hazards/.
import random
import ./hazards/evidence { beat_with }
import ./helpers { after, random_hazard }
import ./plan { Part }

// Each hazard on the route does what it's meant to, and its captions are true.
pub fn expect_true_story(route: [Hazard]) {
  var clay = Clay.new()
  for hazard in route {
    action = hazard.scene(clay)
    match hazard {
      :bridge => bridge.expect_bridge(clay, action)
      :toll => toll.expect_toll(clay, action)
      :stop => stop.expect_stop(clay, action)
      :hay => hay.expect_hay(clay, action)
      :pothole => pothole.expect_pothole(clay, action)
      :roundabout => roundabout.expect_roundabout(clay, action)
      :goose => goose.expect_goose(clay, action)
      :thumb => thumb.expect_thumb(clay, action)
      :hail => hail.expect_hail(clay, action)
    }

    // A hazard isn't told what comes after it, so it can't know how anything will end up.
    for (_, beat) in action.beats { expect not beat.caption.words().has("will") }

    clay = action.clay
  }
}

pub fn route_of(names: Str) -> List<Hazard> {
  names.words().map(name => Hazard.from_name(name) else panic("no such hazard"))
}

// One of the captions of the last of these hazards has these words.
pub fn expect_told(words: Str, names: Str) {
  route = route_of(names)
  expect_true_story(route)
  expect beat_with(route[route.size - 1].scene(after(route[..route.size - 1])), words) is not none
}

test "the story is true of any two hazards" {
  set_time_limit(120s)
  expect_true_story([each(Hazard.all), each(Hazard.all)])
}

test "the story is true until the house is worn down" (seed: Int) {
  set_time_limit(120s)
  var rng = random.new(seed)
  expect_true_story(List.filled_by(40, _ => random_hazard(edit rng)))
}

test "the story is true when every other hazard or so is hail" (seed: Int) {
  set_time_limit(120s)
  var rng = random.new(seed)
  expect_true_story(List.filled_by(24, _ => if rng.below(2) == 0 {
    Hazard.hail
  } else {
    random_hazard(edit rng)
  }))
}

test "the story is true when a hazard comes again and again" {
  set_time_limit(120s)
  expect_true_story(List.filled(20, each(Hazard.all)))
}

// A random route seldom has the right hazard just as the house is running out of clay for it.
test "a caption with a limit is true at each stage of wearing a house down" (seed: Int) {
  set_time_limit(120s)
  var rng = random.new(seed), clay = Clay.new()
  for _ in 0..12 {
    clay = Hazard.hail.work(random_hazard(edit rng).work(clay))
    bridge.expect_bridge(clay, Hazard.bridge.scene(clay))
    toll.expect_toll(clay, Hazard.toll.scene(clay))
    roundabout.expect_roundabout(clay, Hazard.roundabout.scene(clay))
    goose.expect_goose(clay, Hazard.goose.scene(clay))
  }
}

// Which part is at each spot, whatever dents and streaks it has.
fn parts_of(clay: Clay) -> List<Part?> { clay.cells.map(cell => cell?.part) }

test "any two hazards leave a different house if they come in the other order" {
  first = each(Hazard.all)
  for second in Hazard.all {
    if Int(first) < Int(second) {
      expect parts_of(after([first, second])) != parts_of(after([second, first]))
    }
  }
}
