// The house as it was built, and the space above the truck that its clay can move in.

// x grows toward the front of the truck, and y grows upward from the flatbed.
pub data Spot { x: Int, y: Int }

pub fn Spot.moved(self, right: Int, up: Int) -> Spot { Spot { x: @x + right, y: @y + up } }

pub fn Spot.distance(self, other: Spot) -> F64 { F64(@x - other.x).hypot(F64(@y - other.y)) }

pub fn Spot.neighbors(self) -> [Spot; 4] {
  [@moved(0, -1), @moved(-1, 0), @moved(1, 0), @moved(0, 1)]
}

// What a lump of clay was when the house was built. It keeps that color wherever it goes.
pub table Part | letter: u8 | noun: Str {
  wall         | '#'        | "wall"
  roof         | '^'        | "roof"
  chimney      | 'H'        | "chimney"
  pane         | '+'        | "wall"
  parlor       | '%'        | "parlor"
  lamplight    | 'o'        | "parlor"
  door         | 'D'        | "door"
  knob         | '*'        | "door"
  porch        | '='        | "porch"
}

pub fn Part.is_door(self) -> Bool { self is :door | :knob }

// The gap in the ground floor is the bed.
const drawing = `
  ..........^^....HH........
  ........^^^^^^..HH........
  .......^^^^^^^^.HH........
  .....^^^^^^^^^^^^H........
  ...^^^^^^^^^^^^^^^^.......
  .^^^^^^^^^^^^^^^^^^^^.....
  ^^^^^^^^^^^^^^^^^^^^^^....
  .####################.....
  .###++####++####++###.....
  .###++####++####++###===..
  .####################====.
  .%%%%%%#########DDDD#=====
  .%oooo%#.......#DDDD#=..=.
  .%oooo%#.......#DDDD#=..=.
  .%oooo%#.......#DD*D#=..=.
  .%oooo%#.......#DDDD#=====
  .%%%%%%#########DDDD#=.=.=
  .%%%%%%#########DDDD#=====
  `

pub const width = 64
pub const height = 28
pub const area = width * height
pub const house_back = 16
pub const house_width = 26
pub const cab_back = 43
pub const cab_front = 57
pub const cab_height = 8

// The corner of the bed that's lowest and furthest back. The landmarks below follow from the bed,
// which has to match the gap in the drawing.
pub const bed = Spot { x: 24, y: 2 }
const bed_width = 7
const bed_height = 4

// The bedroom's walls are one lump thick. As with the cab, its back is its first column, and its
// front is the first column beyond it.
pub const bedroom_back = bed.x - 1
pub const bedroom_front = bed.x + bed_width + 1

// The first row above the bedroom's ceiling. Anything lower is the ground floor.
pub const upstairs = bed.y + bed_height + 1

// A lump of the bedroom's floor, which never moves. The house is whatever is joined to it.
pub const footing = Spot { x: bed.x + bed_width / 2, y: 0 }

pub fn Spot.is_on_stage(self) -> Bool { 0 <= @x < width and 0 <= @y < height }

pub fn Spot.is_in_bed(self) -> Bool {
  bed.x <= @x < bed.x + bed_width and bed.y <= @y < bed.y + bed_height
}

// The bed, and the floor, walls and ceiling around it.
pub fn Spot.is_in_bedroom(self) -> Bool {
  bedroom_back <= @x < bedroom_front and 0 <= @y < upstairs
}

// The last test is the slope of the windshield.
pub fn Spot.is_in_cab(self) -> Bool {
  cab_back <= @x < cab_front and @y < cab_height and @x + @y < cab_front + 2
}

// Whether clay may move into or out of this spot.
pub fn Spot.is_soft(self) -> Bool { @is_on_stage() and not @is_in_bedroom() and not @is_in_cab() }

pub fn Spot.index(self) -> Int {
  require @is_on_stage()

  @y * width + @x
}

pub fn spot_at(index: Int) -> Spot { Spot { x: index % width, y: index / width } }

pub const stage: List<Spot> = List.filled_by(area, index => spot_at(index))

fn drawn_at(spot: Spot) -> Part? {
  rows = drawing.lines()
  row = try rows.get(rows.size - 1 - spot.y)
  letter = try row.get(spot.x - house_back)
  Part.all.first_where(part => part.letter == letter)
}

// A house that has its bedroom where the plan says, and that stays out of the cab.
pub type Drawing = List<Part?>
  where it.size == area and every index, part in it { may_hold(spot_at(index), part) }

fn may_hold(spot: Spot, part: Part?) -> Bool {
  if spot.is_in_bedroom() {
    (part is none) == spot.is_in_bed()
  } else {
    part is none or not spot.is_in_cab()
  }
}

// What was at each spot, by its index, before the trip. A drawing that doesn't fit stops the build.
pub const as_built: Drawing = List.filled_by(area, index => drawn_at(spot_at(index)))
