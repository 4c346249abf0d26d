import ./helpers { after }
import ./plan { Part, Spot }

fn spots_of(clay: Clay, part: Part) -> List<Spot> {
  clay.spots().filter(spot => clay.at(spot)?.part == part)
}

test "a low bridge smears the roof into a quiff" {
  roof = spots_of(after([:bridge]), :roof)
  expect roof.any(spot => spot.x < plan.house_back and spot.y > 17)  // It sweeps back and up.
  expect roof.all(spot => spot.x < 28 or spot.y < 14)  // It's slicked down at the front.
}

test "a toll booth squeezes the parlor upstairs" {
  clay = after([:toll])
  expect clay.roadside.all(lump => lump.part.noun != "parlor")
  expect (spots_of(clay, :parlor) + spots_of(clay, :lamplight)).all(spot => spot.y >= 7)
}

test "a second toll booth takes the door upstairs too" {
  expect spots_of(after([:toll, :toll]), :door).all(spot => spot.y >= 7)
}

test "a hard stop stretches the porch over the whole cab" {
  clay = after([:stop])
  awning = clay.spots().filter(spot => spot.x >= plan.cab_back)
  for x in plan.cab_back..plan.cab_front { expect awning.any(spot => spot.x == x) }

  // It drags a little of the wall along.
  expect awning.count(spot => clay.at(spot)?.part == :porch) * 4 > awning.size * 3
}

test "a hay cart leaves a yellow streak from end to end" {
  clay = after([:hay])
  for x in 17..37 {
    expect clay.spots().any(spot => spot.x == x and clay.at(spot)?.is_streaked == true)
  }
}

test "a streak goes wherever its clay is sent next" {
  carried_up = after([:hay, :toll])
  painted_on = after([:toll, :hay])
  expect carried_up.spots().any(spot => spot.y > 12 and carried_up.at(spot)?.is_streaked == true)
  expect spots_of(carried_up, :parlor).all(spot => carried_up.at(spot)?.is_streaked == false)
  expect spots_of(painted_on, :parlor).any(spot => painted_on.at(spot)?.is_streaked == true)
}

test "any two hazards leave a different house if they come in the other order" {
  first = each(Hazard.all)
  for second in Hazard.all {
    if Int(first) < Int(second) {
      expect after([first, second]).sketch() != after([second, first]).sketch()
    }
  }
}

test "a pothole leaves the house wider, with its door on top" {
  clay = after([:pothole])
  expect clay.spots().any(spot => spot.x < plan.house_back)
  expect clay.at(clay.spots().last() else panic("no house"))?.part == :door
}

test "a roundabout carries the door up over the bed" {
  door = spots_of(after([:roundabout]), :door)
  expect door.count(spot => spot.y >= 7) * 2 > door.size
}

test "a goose leaves a hole with clay all around it" {
  before = Clay.new()
  clay = after([:goose])
  hole = before.spots().filter(spot => clay.at(spot) is none)
  expect hole.size == 21 and clay.roadside.size == 21
  expect hole.all(spot => spot.neighbors().all(next => before.at(next) is not none))
}

test "a thumb presses the chimney down into a dented hollow" {
  clay = after([:thumb])
  expect every y in 9..plan.height { clay.at(Spot { x: 33, y }) is none }
  expect clay.spots().count(spot => clay.at(spot)?.is_dented == true) >= 12
}
