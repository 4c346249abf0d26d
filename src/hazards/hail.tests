import ../hazard { expect_told }
import ../knead
import ./evidence { beat_with, covered }

// How high the clay reaches in a column, or 0 if there's none.
fn height_at(clay: Clay, x: Int) -> Int {
  clay.spots().filter(spot => spot.x == x).map(spot => spot.y + 1).max() else 0
}

// A slow model of the stones. A lump goes if those above it don't yet make a tenth of its column,
// unless it's door or bedroom. The highest lump that's left in each column is dented.
fn after_stones(before: Clay) -> Clay {
  var clay = copy before
  lumps = before.spots()
  for spot in lumps {
    column = lumps.filter(other => other.x == spot.x)
    is_struck = 10 * column.count(other => other.y > spot.y) < column.size
    if is_struck and not spot.is_in_bedroom() and before.at(spot)?.part.noun != "door" {
      clay.shed(spot)
    }
  }

  left = clay.spots()
  for spot in left {
    if left.all(other => other.x != spot.x or other.y <= spot.y) { clay.dent(spot) }
  }

  clay
}

// What has to be true of this scene, however bent the house was.
pub fn expect_hail(before: Clay, action: Scene) {
  var expected = after_stones(before)
  knead.settle(edit expected)
  expect action.clay.cells == expected.cells
  expect action.clay.roadside.sorted_by(lump => lump.id)
    == expected.roadside.sorted_by(lump => lump.id)

  heights = List.filled_by(plan.width, x => (height_at(before, x), height_at(action.clay, x)))
  is_lower_anywhere = heights.any(((was, now)) => now < was)
  is_lower_everywhere = heights.all(((was, now)) => now == 0 or now < was)
  expect (beat_with(action, "The house is a little shorter all over.") is not none)
    == is_lower_everywhere
  expect (beat_with(action, "shorter in places") is not none)
    == (is_lower_anywhere and not is_lower_everywhere)
  expect (beat_with(action, "no shorter") is not none) == not is_lower_anywhere

  // One stone lands on each column.
  (_, impact) = beat_with(action, "Tock.") else panic("no impact")
  expect covered(impact).map(stone => (stone.x, stone.y))
    == List.filled_by(plan.width, x => (x, heights[x].0)).filter(((_, y)) => y > 0)
}

test "hail only leaves the house shorter all over if it can get at every column" {
  set_time_limit(120s)
  expect_told("The house is a little shorter all over.", "hail")
  expect_told("shorter in places", "pothole hail")
  expect_told("no shorter", "hail ".repeat(20))
}
