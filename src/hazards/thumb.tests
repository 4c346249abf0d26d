import ../clay { Clay }
import ../helpers { after }
import ./evidence { beat_with, covered, nouns_where, word_before }

test "a thumb presses the chimney down into a dented hollow" {
  clay = after([:thumb])
  expect every y in 9..plan.height { clay.at(Spot { x: 33, y }) is none }
  expect clay.spots().count(spot => clay.at(spot)?.is_dented == true) >= 12
}

// What has to be true of this scene, however bent the house was.
pub fn expect_thumb(before: Clay, action: Scene) {
  for (clay, beat) in action.beats[..action.beats.size - 1] {
    // No more is left under the thumb than a string that the rest hangs on by.
    under = covered(beat).filter(spot => clay.at(spot) is not none)
    expect not under.any(
      spot => [(0, 1), (1, 0), (1, 1)].all(((x, y)) => under.has(spot.moved(x, y)))
    )
  }

  (_, beat) = beat_with(action, "another look") else panic("no second look")
  noun = word_before(beat, ", and leaves")
  pad = covered(action.beats[3].1)
  pressed = nouns_where(before, spot => pad.any(tip => tip.x == spot.x and spot.y >= tip.y))
  if pressed.is_empty() {
    expect before.at(before.spots().last() else panic("no house"))?.part.noun == noun
  } else {
    expect pressed.has(noun)
  }
}
