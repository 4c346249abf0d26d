const eave = Spot { x: 16, y: 11 }
const knob = Spot { x: 34, y: 3 }
const air = Spot { x: 3, y: 20 }

test "a dent and a streak travel with their lump, even to the roadside" {
  var clay = Clay.new()
  clay.dent(eave)
  clay.streak(eave)
  clay.swap(eave, air)
  marked = Lump { id: u16(eave.index()), part: :roof, is_dented: true, is_streaked: true }
  expect clay.at(eave) is none
  expect clay.at(air) == marked

  clay.shed(air)
  expect clay.at(air) is none
  expect clay.roadside == [marked]
}

test "the door doesn't come off" {
  var clay = Clay.new()
  clay.shed(knob)
  expect clay.at(knob) == Lump { id: u16(knob.index()), part: :knob }
  expect clay.roadside.is_empty()
}

test "there's nothing to mark or shed in the air" {
  var clay = Clay.new()
  clay.dent(air)
  clay.streak(Spot { x: -1, y: 99 })
  clay.shed(air)
  expect clay == Clay.new()
}
