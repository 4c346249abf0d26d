// The ways that clay can be worked. Hazards are made of these, and none touches the bedroom.
import graph
import ./clay { Clay }
import ./plan { Spot, area, spot_at }

// The lumps that can be moved and that pass the test.
pub fn pick(clay: Clay, test: fn(Spot) -> Bool) -> List<Spot> {
  clay.spots().filter(spot => spot.is_soft() and test(spot))
}

pub fn is_door(clay: Clay, spot: Spot) -> Bool {
  clay.at(spot) is some(lump) and lump.part.is_door()
}

// The highest lump, which may be the bedroom's ceiling.
pub fn summit(clay: Clay) -> Spot {
  clay.spots().last() else panic("the bedroom is always there")
}

// What these lumps mostly used to be, for a caption. There's so much wall that it counts for less.
pub fn noun_for(clay: Clay, lumps: [Spot]) -> Text {
  var votes = Map.of_pairs([("wall", 0)])
  for spot in lumps {
    if clay.at(spot) is some(lump) {
      votes.get_or_insert(lump.part.noun, 0) += if lump.part.noun == "wall" { 1 } else { 3 }
    }
  }

  votes.entry_list().max_by(entry => entry.value)?.key else panic("there's always an entry")
}

// Moves each lump in `from` to the matching spot in `to`, which is empty or is itself in `from`.
fn carry(edit clay: Clay, from: [Spot], to: [Spot]) {
  claim clay.comes_from(old clay)

  var now = copy from
  for lump, goal in to {
    if now.find(goal) is some(in_the_way) { now[in_the_way] = now[lump] }
    clay.swap(now[lump], goal)
    now[lump] = goal
  }
}

// Gives each lump its place in a shape. The total squared distance is the least that it can be,
// which keeps neighbors together, so that colors smear and don't mix.
fn places_in(shape: [Spot], lumps: [Spot]) -> List<Spot> {
  costs =
    lumps.flat_map(from => shape.map(to => u32((from.x - to.x).pow(2) + (from.y - to.y).pow(2))))
  graph.min_cost_assignment(lumps.size, shape.size, costs)
    .map(place => shape[place else panic("there are as many places as lumps")])
}

// Presses these lumps into a new shape. `mold` is lowest where the clay most wants to be. The shape
// grows outward from the rest of the house, so it's always stuck to it.
pub fn pour(edit clay: Clay, lumps: [Spot], mold: fn(Spot) -> F64) {
  claim clay.comes_from(old clay)

  moving = Set.of(lumps)
  var shape = List<Spot>(), seen = Set.of([plan.footing]), edge = Heap<(F64, Spot)>()
  edge.push((0.0, plan.footing), (a, b) => a.0 < b.0)
  while shape.size < lumps.size {
    (_, spot) = edge.pop((a, b) => a.0 < b.0) else panic("the stage has room for all of the clay")
    if clay.at(spot) is none or moving.has(spot) { shape.push(spot) }
    for next in spot.neighbors() {
      stays = clay.at(next) is not none and not moving.has(next)
      if seen.has(next) or not (stays or next.is_soft()) { continue }
      seen.add(next)
      edge.push((if stays { -F64.infinity() } else { mold(next) }, next), (a, b) => a.0 < b.0)
    }
  }

  carry(edit clay, lumps, places_in(shape, lumps))
}

// Sends each of these lumps to its own goal, or to the nearest free spot if that's taken. What's
// pushed off the stage comes off.
pub fn shove(edit clay: Clay, lumps: [Spot], goal: fn(Spot) -> Spot) {
  claim clay.comes_from(old clay)

  for spot in lumps {
    if not goal(spot).is_on_stage() { clay.shed(spot) }
  }

  moving = lumps.filter(spot => clay.at(spot) is not none)
  var free = List.filled_by(area, index => spot_at(index).is_soft() and clay.cells[index] is none)
  for spot in moving { free[spot.index()] = true }

  var from = List<Spot>(), to = List<Spot>(), crowded = List<Spot>()
  for spot in moving {
    wanted = goal(spot)
    if wanted.is_on_stage() and free[wanted.index()] {
      free[wanted.index()] = false
      from.push(spot)
      to.push(wanted)
    } else {
      crowded.push(spot)
    }
  }

  for spot in crowded {
    wanted = goal(spot)
    nearest = plan.stage
        .filter(place => free[place.index()])
        .min_by(place => place.distance(wanted))
      else panic("the stage has room for all of the clay")
    free[nearest.index()] = false
    from.push(spot)
    to.push(nearest)
  }

  carry(edit clay, from, to)
}

// Knocks off the lumps that are nearest to a spot.
pub fn crumble(edit clay: Clay, near: Spot, count: Size) {
  claim clay.comes_from(old clay)

  lumps = pick(clay, spot => not is_door(clay, spot)).sorted_by(spot => spot.distance(near))
  for spot in lumps.first_items(count) { clay.shed(spot) }
}

pub fn bruise(edit clay: Clay, test: fn(Spot) -> Bool) {
  claim clay.comes_from(old clay)

  for spot in clay.spots() {
    if test(spot) { clay.dent(spot) }
  }
}

// All of the lumps that are joined to this one, side to side.
fn piece_at(clay: Clay, start: Spot) -> Set<Spot> {
  claim every group: Set<Spot> {
    if group.has(start) and clay.is_cut_off(group) {
      every spot in result { group.has(spot) }
    }
  }

  var piece = Set.of([start]), waiting: List<Spot> = [start]
  while waiting.pop() is some(spot) {
    invariant every each in waiting { piece.has(each) }
    invariant every group: Set<Spot> {
      if group.has(start) and clay.is_cut_off(group) {
        every each in piece { group.has(each) }
      }
    }

    for next in spot.neighbors() {
      if clay.at(next) is not none and not piece.has(next) {
        piece.add(next)
        waiting.push(next)
      }
    }
  }

  piece
}

const largest_crumb = 8

// Leaves the house in one piece. Loose crumbs fall off, and anything larger hangs on by a string.
pub fn settle(edit clay: Clay) {
  claim clay.is_one_piece()
  claim clay.comes_from(old clay)

  loop {
    house = piece_at(clay, plan.footing)
    loose = clay.spots().first_where(spot => not house.has(spot)) else return
    piece = piece_at(clay, loose).keys()
    if piece.size <= largest_crumb and not piece.any(spot => is_door(clay, spot)) {
      for spot in piece { clay.shed(spot) }
    } else {
      pour(edit clay, piece, spot => distance_to(piece, spot))
    }
  }
}

fn distance_to(piece: [Spot], spot: Spot) -> F64 {
  piece.map(lump => lump.distance(spot)).min_by(distance => distance)
    else panic("a piece has lumps")
}
