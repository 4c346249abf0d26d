// All of the clay, on the truck and off it. Only this module can change it, so the rules here hold
// whatever a hazard does.
import ./plan { Part, Spot, area, as_built, spot_at }

pub data Lump { part: Part, is_dented: Bool = false, is_streaked: Bool = false }

pub type Clay { pub readonly cells: List<Lump?>, pub readonly roadside: List<Lump> }
  claim @cells.size == area
  // No clay is created or lost, and none turns into clay of another color.
  claim every part: Part {
    @cells.count(cell => is_of(cell, part)) + @roadside.count(lump => lump.part == part)
      == as_built.count(built => built == part)
  }
  // No clay gets into the bed, and the walls around it never open.
  claim every index in 0..area {
    if spot_at(index).is_in_bedroom() { (@cells[index] is none) == spot_at(index).is_in_bed() }
  }
  // The whole door stays on the house.
  claim every lump in @roadside { not lump.part.is_door() }
  // What has come off stays where it is.
  claim every method { @roadside.size >= (old @roadside).size }
  claim every method { @roadside[..(old @roadside).size] == old @roadside }
  // No dent or streak is ever smoothed away.
  claim every method { @dent_count() >= (old self).dent_count() }
  claim every method { @streak_count() >= (old self).streak_count() }

spec fn is_of(cell: Lump?, part: Part) -> Bool { cell is some(lump) and lump.part == part }

spec fn Clay.dent_count(self) -> Int {
  @cells.count(cell => cell is some(lump) and lump.is_dented)
    + @roadside.count(lump => lump.is_dented)
}

spec fn Clay.streak_count(self) -> Int {
  @cells.count(cell => cell is some(lump) and lump.is_streaked)
    + @roadside.count(lump => lump.is_streaked)
}

fn fresh_lumps(parts: [Part?]) -> List<Lump?> {
  claim every part: Part {
    result.count(cell => is_of(cell, part)) == parts.count(built => built == part)
  }

  parts.map(built => built.map(part => Lump { part }))
}

fn has_bedroom(cells: [Lump?]) -> Bool {
  cells.size == area and every index in 0..area {
    not spot_at(index).is_in_bedroom() or (cells[index] is none) == spot_at(index).is_in_bed()
  }
}

// The neat house, before the trip.
pub fn Clay.new() -> Clay {
  cells = fresh_lumps(as_built)
  if not has_bedroom(cells) { panic("the drawing's bedroom isn't where the plan says") }
  Clay { cells, roadside: [] }
}

pub fn Clay.at(self, spot: Spot) -> Lump? {
  if spot.is_on_stage() { @cells[spot.index()] } else { none }
}

// Where the house's lumps are, from the bottom row up.
pub fn Clay.spots(self) -> List<Spot> {
  var spots = List<Spot>()
  for index, cell in @cells {
    if cell is not none { spots.push(spot_at(index)) }
  }

  spots
}

// Exchanges what's at two spots, either of which may be empty.
pub fn Clay.swap(edit self, a: Spot, b: Spot) {
  require a.is_soft(), b.is_soft()

  @cells.swap(a.index(), b.index())
}

// Moves the lump at this spot to the roadside, unless it's a piece of the door.
pub fn Clay.shed(edit self, spot: Spot) {
  require spot.is_soft()

  lump = @cells[spot.index()] else return
  if lump.part.is_door() { return }
  @cells[spot.index()] = none
  @roadside.push(lump)
}

// Dents the lump at this spot, if there is one.
pub fn Clay.dent(edit self, spot: Spot) {
  lump = @at(spot) else return
  @cells[spot.index()] = Lump { ..lump, is_dented: true }
}

// Stains the lump at this spot yellow, if there is one.
pub fn Clay.streak(edit self, spot: Spot) {
  lump = @at(spot) else return
  @cells[spot.index()] = Lump { ..lump, is_streaked: true }
}

// The house in letters, with no blank rows above it.
pub fn Clay.sketch(self) -> Text {
  var rows = List<Text>()
  for y in reverse 0..plan.height {
    var row = ""
    for x in 0..plan.width {
      row.push_char(Char(@at(Spot { x, y })?.part.letter else ' '))
    }

    if not (rows.is_empty() and row.is_blank()) { rows.push(row.trim_end()) }
  }

  rows.join("\n")
}
