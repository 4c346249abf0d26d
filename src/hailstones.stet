// What one fall of hail does to the clay, and the proof that no column loses more than a tenth.
import ./clay { Clay }
import ./plan { Spot }

// How many lumps a column has below this height.
spec fn count_below(clay: Clay, x: Int, y: Int) -> Int {
  claim result >= 0

  if y <= 0 {
    0
  } else {
    count_below(clay, x, y - 1) + Int(clay.at(Spot { x, y: y - 1 }) is not none)
  }
}

spec fn count_in(clay: Clay, x: Int) -> Int { count_below(clay, x, plan.height) }

// Where the lumps in one column are, from the bottom up.
pub fn column(clay: Clay, x: Int) -> List<Spot> {
  claim result.size == count_in(clay, x)
  claim if result.last() is some(top) {
    every y in top.y + 1..plan.height { clay.at(Spot { x, y }) is none }
  }

  claim every at, spot in result {
    spot.x == x and clay.at(spot) is not none and count_below(clay, x, spot.y) == at
  }

  claim every y: Int {
    if clay.at(Spot { x, y }) is not none { result.get(count_below(clay, x, y)) == Spot { x, y } }
  }

  var lumps = List<Spot>()
  for y in 0..plan.height {
    if clay.at(Spot { x, y }) is not none { lumps.push(Spot { x, y }) }
  }

  lumps
}

// The lumps above this one don't make a tenth of its column, and it's neither door nor bedroom.
spec fn is_knocked_off(clay: Clay, spot: Spot) -> Bool {
  above = count_in(clay, spot.x) - count_below(clay, spot.x, spot.y) - 1
  clay.at(spot) is some(lump)
    and 10 * above < count_in(clay, spot.x)
    and not lump.part.is_door()
    and not spot.is_in_bedroom()
}

// Just those lumps have gone from this column, and none has come.
spec fn is_chipped(before: Clay, now: Clay, x: Int) -> Bool {
  every y: Int {
    (now.at(Spot { x, y }) is none)
      == (before.at(Spot { x, y }) is none or is_knocked_off(before, Spot { x, y }))
  }
}

spec fn is_dented_on_top(clay: Clay, x: Int) -> Bool {
  every y: Int {
    if clay.at(Spot { x, y }) is some(lump) and not lump.is_dented {
      any higher in y + 1..plan.height { clay.at(Spot { x, y: higher }) is not none }
    }
  }
}

proof fn same_counts(one: Clay, other: Clay, x: Int, y: Int) {
  require every spot: Spot {
    if spot.x == x { one.at(spot) == other.at(spot) }
  }

  claim count_below(one, x, y) == count_below(other, x, y)

  if y > 0 {
    same_counts(one, other, x, y - 1)
    prove one.at(Spot { x, y: y - 1 }) == other.at(Spot { x, y: y - 1 })
  }
}

// Below any height, no more has gone than the part of the top tenth that was there.
proof fn loss_below(before: Clay, now: Clay, x: Int, y: Int) {
  require is_chipped(before, now, x)
  claim count_below(now, x, y) >= min(count_below(before, x, y), 9 * count_in(before, x) / 10)

  if y > 0 { loss_below(before, now, x, y - 1) }
}

// Knocks the top tenth off a column, rounded up, and dents the highest lump that's left. Any of
// that tenth that's door or bedroom stays, and nothing is taken in its place.
fn chip(edit clay: Clay, x: Int) {
  claim clay.comes_from(old clay)
  claim is_chipped(old clay, clay, x)
  claim is_dented_on_top(clay, x)
  claim every spot: Spot {
    if spot.x != x { clay.at(spot) == (old clay).at(spot) }
  }

  lumps = column(clay, x)
  kept = lumps.size - lumps.size.ceil_div(10)
  for at in kept..lumps.size {
    invariant every spot: Spot {
      is_done = spot.x == x and count_below(old clay, x, spot.y) < at
      clay.at(spot)
        == if is_done and is_knocked_off(old clay, spot) { none } else { (old clay).at(spot) }
    }

    if lumps[at].is_soft() { clay.shed(lumps[at]) }
  }

  if column(clay, x).last() is some(top) { clay.dent(top) }
}

// Chips every column. Nothing settles in between, so it's as if they were all struck at once.
pub fn pelt(edit clay: Clay) {
  claim clay.comes_from(old clay)
  claim every x: Int { is_chipped(old clay, clay, x) and is_dented_on_top(clay, x) }

  // No column loses more than a tenth, rounded up.
  claim every x: Int {
    count_in(old clay, x) - count_in(clay, x) <= (count_in(old clay, x) + 9) / 10
  } by {
    loss_below(old clay, clay, x, plan.height)
  }

  for x in 0..plan.width {
    invariant every done in 0..x {
      is_chipped(old clay, clay, done) and is_dented_on_top(clay, done)
    }

    invariant every spot: Spot {
      if not (0 <= spot.x < x) { clay.at(spot) == (old clay).at(spot) }
    }

    prove every y: Int { count_below(clay, x, y) == count_below(old clay, x, y) } by {
      same_counts(clay, old clay, x, y)
    }

    chip(edit clay, x)
  }
}
