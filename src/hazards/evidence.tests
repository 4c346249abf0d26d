// Helpers for the hazards' tests, which judge a scene by where its lumps went and what it showed.
// They don't use the code that they check, such as Scene.moves, so that one slip can't change both.
import ../clay { Clay, Lump }
import ../plan { Part, Spot }
import ../scene { Beat, Scene }
import ../scenery { deck_level }

pub fn spots_of(clay: Clay, part: Part) -> List<Spot> {
  clay.spots().filter(spot => clay.at(spot)?.part == part)
}

pub data Journey { noun: Text, from: Spot, to: Spot }

// Each lump that's still aboard, and is somewhere else now.
pub fn journeys(before: Clay, now: Clay) -> List<Journey> {
  origins = Map.of(before.spots(), spot => (before.at(spot)?.id, spot))
  now.spots().filter_map(to => {
    lump = try now.at(to)
    from = try origins.get(lump.id)
    if from == to { none } else { Journey { noun: lump.part.noun, from, to } }
  })
}

pub fn lumps_where(clay: Clay, test: fn(Spot) -> Bool) -> List<Lump> {
  clay.spots().filter(test).filter_map(spot => clay.at(spot))
}

pub fn nouns_where(clay: Clay, test: fn(Spot) -> Bool) -> List<Text> {
  lumps_where(clay, test).map(lump => "{lump.part.noun}")
}

// The first beat whose caption has these words, and the clay that's shown with it.
pub fn beat_with(action: Scene, words: Str) -> (Clay, Beat)? {
  action.beats.first_where(((_, beat)) => beat.caption.contains(words))
}

// The word that comes just before these ones in a caption.
pub fn word_before(beat: Beat, words: Str) -> Text {
  beat.caption.cut_text(words).0.words().last() else panic("no word comes first")
}

// The spots on the stage that a beat's sprites cover.
pub fn covered(beat: Beat) -> List<Spot> {
  var spots = List<Spot>()
  for prop in beat.props {
    :sprite(x, y, sprite) = prop else continue
    for up, row in sprite.lines().reversed() {
      for right, key in row.bytes {
        if key != '.' { spots.push(Spot { x: x + right, y: y + up - deck_level }) }
      }
    }
  }

  spots
}
