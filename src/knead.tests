pub fn roof(clay: Clay) -> List<Spot> { pick(clay, spot => spot.y >= 11) }

fn is_one_piece(clay: Clay) -> Bool { piece_at(clay, plan.footing).size == clay.spots().size }

test "a shove moves each lump to its goal, even where another has just been" {
  before = Clay.new()
  var clay = copy before
  shove(edit clay, roof(before), spot => spot.moved(3, 1))
  for spot in roof(before) { expect clay.at(spot.moved(3, 1)) == before.at(spot) }
  expect clay.spots().size == before.spots().size
}

test "what's shoved off the stage comes off, except for the door" {
  var clay = Clay.new()
  shove(edit clay, pick(clay, _ => true), spot => spot.moved(0, 100))
  left = pick(clay, _ => true)
  expect left.size == 28 and left.all(spot => is_door(clay, spot))
}

test "poured clay fills the lowest of the mold" {
  var clay = Clay.new()
  chimney = pick(clay, spot => clay.at(spot)?.part == :chimney)
  pour(edit clay, chimney, spot => F64(spot.y * 100 - spot.x % 17))
  expect chimney.all(spot => clay.at(spot) is none)
  for x in 10..17 { expect clay.at(Spot { x, y: 0 })?.part == :chimney }
}

test "a crumb falls off, and a whole roof hangs on" {
  var clay = Clay.new()
  shove(edit clay, [Spot { x: 16, y: 11 }], spot => spot.moved(-5, 0))
  settle(edit clay)
  expect clay.roadside.size == 1

  shove(edit clay, roof(clay), spot => spot.moved(0, 4))
  settle(edit clay)
  expect clay.roadside.size == 1 and is_one_piece(clay)
}

type Work = shove(i8, i8) | pour(u8, u8) | crumble(u8)

test "however it's worked, the house settles into one piece" (works: [(u8, Work); 4]) {
  var clay = Clay.new()
  for (cut, work) in works {
    lumps = pick(clay, spot => spot.x + 2 * spot.y > cut % 80)
    match work {
      :shove(right, up) => shove(edit clay, lumps, spot => spot.moved(right / 4, up / 8))
      :pour(x, y) => pour(edit clay, lumps, spot => spot.distance(Spot { x: x % 70, y: y % 30 }))
      :crumble(count) => crumble(edit clay, Spot { x: cut, y: 9 }, count)
    }

    settle(edit clay)
    expect is_one_piece(clay)
  }
}
