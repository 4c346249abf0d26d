import ./knead { is_door, pick, roof }

// The neat house, with lumps of its roof moved to these heights in an empty column.
fn with_stack(x: Int, heights: [Int]) -> Clay {
  var clay = Clay.new()
  tiles = roof(clay)
  for at, y in heights { clay.swap(tiles[at], Spot { x, y }) }
  clay
}

// A column from the bottom up, with a dot for a gap and a semicolon for a dent.
fn letters_in(clay: Clay, x: Int) -> Text {
  var letters = ""
  for y in 0..plan.height {
    letters.push(
      clay.at(Spot { x, y }).map(lump => if lump.is_dented { ';' } else { lump.part.letter })
        else ' '
    )
  }

  letters.trim_end().replace(" ", ".")
}

test "pelting takes a tenth of a column from the top, rounded up, and dents what's then highest" {
  (count, left) = each((1, 0), (2, 1), (10, 9), (11, 9), (20, 18), (21, 18), (28, 25))
  var clay = with_stack(3, List.filled_by(count, y => y))
  pelt(edit clay)
  expect letters_in(clay, 3) == if left == 0 { "" } else { "^".repeat(left - 1) + ";" }
}

test "pelting doesn't count gaps, and reaches across them" {
  var clay = with_stack(3, [0, 1, 2, 3, 4, 5, 6, 7, 20, 27])
  pelt(edit clay)
  expect letters_in(clay, 3) == "^^^^^^^^............;"

  clay = with_stack(3, [0, 1, 2, 3, 4, 5, 6, 7, 9, 20, 27])
  pelt(edit clay)
  expect letters_in(clay, 3) == "^^^^^^^^.;"
}

test "pelting leaves a piece of door where it is, and takes nothing in its place" {
  (door_y, left) = each((10, "^^^^^^^^^.;"), (9, "^^^^^^^^^;"))
  var clay = with_stack(3, List.filled_by(11, y => y).filter(y => y != door_y))
  clay.swap(Spot { x: 32, y: 0 }, Spot { x: 3, y: door_y })
  pelt(edit clay)
  expect letters_in(clay, 3) == left
}

test "pelting dents the bedroom's ceiling, and never opens it" {
  var clay = Clay.new()
  for _ in 0..20 { pelt(edit clay) }
  expect letters_in(clay, plan.footing.x) == "##....;"
  expect pick(clay, _ => true).all(spot => is_door(clay, spot))
}
