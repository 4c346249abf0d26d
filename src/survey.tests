import ./helpers { after }
import ./plan

fn delivered(hazards: [Hazard]) -> Delivery { Delivery { hazards, clay: after(hazards) } }

test "an entry counts the lumps, finds the door, and compares later houses with the first" {
  houses = [delivered([:bridge, :hay]), delivered([]), delivered([:bridge, :hay])]
  expect entry(houses, 0) == [
    "  House 1: bridge hay",
    "    Lumps: 308 aboard (19 dented, 65 streaked), 8 by the road.",
    "    The door is on the ground floor, of all places.",
    "    Places that differ: 166 from the neat house.",
  ]
  expect entry(houses, 1) == [
    "  House 2: home",
    "    Lumps: 316 aboard (0 dented, 0 streaked), 0 by the road.",
    "    The door is on the ground floor, of all places.",
    "    Places that differ: 0 from the neat house, 166 from house 1.",
  ]
  expect entry(houses, 2)[3] == "    Places that differ: 166 from the neat house, 0 from house 1."
}

test "a lump may be both dented and streaked, and marks by the road aren't counted" {
  var clay = Clay.new()
  for spot in [plan.Spot { x: 17, y: 0 }, plan.Spot { x: 18, y: 0 }, plan.Spot { x: 32, y: 0 }] {
    clay.dent(spot)
    clay.streak(spot)
  }

  clay.shed(plan.Spot { x: 17, y: 0 })
  lines = entry([Delivery { hazards: [], clay }], 0)
  expect lines[1] == "    Lumps: 315 aboard (2 dented, 2 streaked), 1 by the road."

  // The third lump is a piece of the door, which keeps its letter.
  expect lines[3] == "    Places that differ: 2 from the neat house."
}

// Reads the pictures back by their labels. Each is a map from a lump's spot to its letter.
fn pictures_in(lines: [Text], houses: [Delivery], columns: Int) -> List<Map<plan.Spot, u8>> {
  var pictures = List<Map<plan.Spot, u8>>(), room_left = -1
  for row in lines[1 + 5 * houses.size..lines.size - 1].split_where(line => line.is_empty()) {
    labels = row[row.size - 1]
    var left = 2
    while left < labels.size {
      expect labels[left - 2..].starts_with("  House {pictures.size + 1}")
      across = houses[pictures.size].clay.spots().map(spot => spot.x).sorted()
      width = across[across.size - 1] + 1 - across[0]

      // It starts a row only if it wouldn't have fitted in the last, and otherwise it fits.
      expect if left == 2 { 2 + width > room_left } else { left + width <= columns }
      var picture = Map<plan.Spot, u8>()
      for y, line in row[..row.size - 1].reversed() {
        for x in -2..width {
          if line.get(left + x) is some(letter) and letter != ' ' {
            picture[plan.Spot { x: across[0] + x, y }] = letter
          }
        }
      }

      pictures.push(picture)
      left += width + 2
    }

    room_left = columns - (left - 2)
    expect row.all(line => line.size <= left - 2 and not line.ends_with(" "))
  }

  pictures
}

fn letters_of(clay: Clay) -> Map<plan.Spot, u8> {
  var letters = Map.of(clay.spots(), spot => (spot, house.letter_at(clay, spot)))
  for at, letter in "-.-".bytes { letters[plan.Spot { x: 26 + at, y: 4 }] = letter }
  letters
}

fn places_apart(one: Map<plan.Spot, u8>, other: Map<plan.Spot, u8>) -> Int {
  Set.of(one.keys() + other.keys()).count(spot => one.get(spot) != other.get(spot))
}

test "every lump shows, at any width, and the differences are those of the pictures" (
  routes: [[Hazard?; 7]; 4],
  columns: u8,
) {
  set_time_limit(120s)
  houses = routes.map(route => delivered(route.filter_map(hazard => hazard)))
  printed = lines(houses, :plain, 0, columns)
  pictures = pictures_in(printed, houses, columns)
  expect pictures == houses.map(delivery => letters_of(delivery.clay))
  for at, picture in pictures {
    neat = "{places_apart(picture, letters_of(Clay.new()))} from the neat house"
    first = if at == 0 { "" } else { ", {places_apart(picture, pictures[0])} from house 1" }
    expect printed[4 + 5 * at] == "    Places that differ: {neat}{first}."
  }
}

test "a label that's wider than its house doesn't run into the next" {
  hut = Portrait { width: 9, lines: ["#########"] }
  expect side_by_side([exhibit(hut, "House 10000"), exhibit(hut, "House 10001")])
    == ["  #########    #########", "  House 10000  House 10001"]
}

test "colored pictures of different heights stand on one level, above the same words" {
  houses = [delivered([]), delivered([:bridge, :toll]), delivered([:stop])]
  plain = lines(houses, :plain, 1, 78)
  colored = lines(houses, :colored, 1, 78)
  expect colored.filter(line => not line.contains("\u{1b}")) == plain.filter(
    line => not (line.has('#') or line.has('^') or line.has('H')) or line.contains("House")
  )

  // The first row has 13 lines, for a house of 25 rows of clay. The neat house has only 18.
  row = colored[16..29].map(
    line => line.split('\u{1b}').map(run => run.cut('m').1 else run).join("")
  )
  expect row.all(line => line.char_count() == 2 + 26 + 2 + 27)
  for down, line in row {
    expect line.starts_with(" ".repeat(30)) == (down < 4)
    expect line.starts_with("  ") and line.char_list()[28..30] == [' ', ' ']
    expect line.count("-.-") == if down == 10 { 2 } else { 0 }
  }

  expect colored[29] == "  {"House 1".pad_end(26)}  House 2"
}
