// All of the clay, on the truck and off it. Only this module can change it, so the rules here hold
// whatever a hazard does.
import ./plan { Part, Spot, area, as_built, spot_at }

// `id` tells a lump from all of the others. It's the index of the spot where the lump was built.
pub data Lump { id: u16, part: Part, is_dented: Bool = false, is_streaked: Bool = false }

pub type Clay { pub readonly cells: List<Lump?>, pub readonly roadside: List<Lump> }
  claim @cells.size == area
  // No clay is created or lost, and none turns into clay of another color.
  claim every part: Part {
    @cells.count(cell => is_of(cell, part)) + @roadside.count(lump => lump.part == part)
      == as_built.count(built => built == part)
  }
  // Each lump that set off is in exactly one place, in its own color, and there are no others.
  claim every id: u16, part: Part {
    @cells.count(cell => is_lump(cell, id, part)) + @roadside.count(lump => is_lump(lump, id, part))
      == Int(id < area and as_built[id] == part)
  }
  // No clay gets into the bed, and the walls around it never open.
  claim every index in 0..area {
    if spot_at(index).is_in_bedroom() { (@cells[index] is none) == spot_at(index).is_in_bed() }
  }
  // No clay gets into the driver's cab.
  claim every index in 0..area {
    if spot_at(index).is_in_cab() { @cells[index] is none }
  }
  // The whole door stays on the house.
  claim every lump in @roadside { lump.part is not :door and lump.part is not :knob }
  claim every method { @comes_from(old self) }

// What had come off is still where it fell, and each lump has every mark that it had.
pub spec fn Clay.comes_from(self, earlier: Clay) -> Bool {
  earlier.roadside.is_prefix_of(@roadside)
    and (every id: u16 {
      if earlier.has_dent_on(id) { @has_dent_on(id) }
    })
    and (every id: u16 {
      if earlier.has_streak_on(id) { @has_streak_on(id) }
    })
}

// Any group that has the footing, and each lump that's beside one of its own, is the whole house.
pub spec fn Clay.is_one_piece(self) -> Bool {
  every group: Set<Spot> {
    if group.has(plan.footing) and @is_cut_off(group) {
      every spot: Spot {
        if @at(spot) is not none { group.has(spot) }
      }
    }
  }
}

// No lump outside the group shares a side with a spot in it.
pub spec fn Clay.is_cut_off(self, group: Set<Spot>) -> Bool {
  every inside: Spot, other: Spot {
    if group.has(inside)
        and @at(other) is not none
        and (inside.x - other.x).abs() + (inside.y - other.y).abs() == 1 {
      group.has(other)
    }
  }
}

spec fn is_of(cell: Lump?, part: Part) -> Bool { cell is some(lump) and lump.part == part }

spec fn is_lump(cell: Lump?, id: u16, part: Part) -> Bool {
  cell is some(lump) and lump.id == id and lump.part == part
}

spec fn Clay.has_dent_on(self, id: u16) -> Bool {
  @cells.count(cell => cell is some(lump) and lump.id == id and lump.is_dented)
      + @roadside.count(lump => lump.id == id and lump.is_dented)
    > 0
}

spec fn Clay.has_streak_on(self, id: u16) -> Bool {
  @cells.count(cell => cell is some(lump) and lump.id == id and lump.is_streaked)
      + @roadside.count(lump => lump.id == id and lump.is_streaked)
    > 0
}

fn fresh_lumps(parts: [Part?]) -> List<Lump?> {
  require parts.size <= area
  claim result.size == parts.size
  claim every index, cell in result {
    cell == parts[index].map(part => Lump { id: u16(index), part })
  }

  claim every part: Part {
    result.count(cell => is_of(cell, part)) == parts.count(built => built == part)
  }

  claim every id: u16, part: Part {
    result.count(cell => is_lump(cell, id, part)) == Int(id < parts.size and parts[id] == part)
  }

  var cells = List<Lump?>()
  for index, built in parts { cells.push(built.map(part => Lump { id: u16(index), part })) }

  cells
}

// The neat house, before the trip.
pub fn Clay.new() -> Clay {
  claim result.roadside.is_empty()
  claim every index, cell in result.cells {
    cell == as_built[index].map(part => Lump { id: u16(index), part })
  }

  Clay { cells: fresh_lumps(as_built), roadside: [] }
}

// The same rule from the sleeper's side: his bed is clear, and no gap touches it, even at a corner.
pub proof fn sleeper_is_walled_in(clay: Clay, spot: Spot, right: Int, up: Int) {
  require spot.is_in_bed(), -1 <= right <= 1, -1 <= up <= 1
  claim clay.at(spot) is none
  claim spot.moved(right, up).is_in_bed() or clay.at(spot.moved(right, up)) is not none
}

pub fn Clay.at(self, spot: Spot) -> Lump? {
  if spot.is_on_stage() { @cells[spot.index()] } else { none }
}

// Where the house's lumps are, from the bottom row up.
pub fn Clay.spots(self) -> List<Spot> {
  claim every spot: Spot { result.has(spot) == (@at(spot) is not none) }

  var spots = List<Spot>()
  for index, cell in @cells {
    if cell is not none { spots.push(spot_at(index)) }
  }

  spots
}

// Exchanges what's at two spots, either of which may be empty.
pub fn Clay.swap(edit self, a: Spot, b: Spot) {
  require a.is_soft(), b.is_soft()
  claim @at(a) == (old self).at(b) and @at(b) == (old self).at(a)
  claim every other: Spot {
    if other != a and other != b { @at(other) == (old self).at(other) }
  }

  claim @roadside == old @roadside

  @cells.swap(a.index(), b.index())
}

// Moves the lump at this spot to the roadside, unless it's a piece of the door.
pub fn Clay.shed(edit self, spot: Spot) {
  require spot.is_soft()
  claim if (old self).at(spot) is some(lump) and not lump.part.is_door() {
    @cells == (old @cells).with_item_at(spot.index(), none) and @roadside == old @roadside + [lump]
  } else {
    self == old self
  }

  lump = @cells[spot.index()] else return
  if lump.part.is_door() { return }
  @cells[spot.index()] = none
  @roadside.push(lump)
}

// Dents the lump at this spot, if there is one.
pub fn Clay.dent(edit self, spot: Spot) {
  claim @at(spot) == (old self).at(spot).map(lump => Lump { ..lump, is_dented: true })
  claim every other: Spot {
    if other != spot { @at(other) == (old self).at(other) }
  }

  claim @roadside == old @roadside

  lump = @at(spot) else return
  @cells[spot.index()] = Lump { ..lump, is_dented: true }
}

// Stains the lump at this spot yellow, if there is one.
pub fn Clay.streak(edit self, spot: Spot) {
  claim @at(spot) == (old self).at(spot).map(lump => Lump { ..lump, is_streaked: true })
  claim every other: Spot {
    if other != spot { @at(other) == (old self).at(other) }
  }

  claim @roadside == old @roadside

  lump = @at(spot) else return
  @cells[spot.index()] = Lump { ..lump, is_streaked: true }
}
