// A hazard is written as a scene: it works the clay, shows a beat, and works the clay some more.
import ./clay { Clay }
import ./hailstones
import ./knead
import ./paints { Prop }
import ./plan { Spot }

// All that goes into a frame on the road, apart from the clay.
pub data Beat {
  caption: Text = "",
  pause: Duration,
  behind: List<Prop> = [],  // beyond the truck
  props: List<Prop> = [],   // in front of it
  sway: F64 = 0.0,          // how far the top of the house wobbles forward
  jump: Int = 0,            // how far the house is off the truck, which is an even number
  drive: Int = 0,           // how far the truck goes before the next frame
}

// Each beat is kept with the clay as it was then. A hazard can only change the clay by the methods
// below, so it keeps these rules with no proof of its own.
pub type Scene {
  pub readonly start: Clay,
  pub readonly clay: Clay,
  pub readonly beats: List<(Clay, Beat)>,
}
  claim @clay.comes_from(@start)
  claim every at in 0..@beats.size {
    @beats[at].0.comes_from(@start) and @clay.comes_from(@beats[at].0)
  }
  claim every at in 1..@beats.size { @beats[at].0.comes_from(@beats[at - 1].0) }
  claim every at in 0..@beats.size { @beats[at].0.is_one_piece() }

pub fn Scene.new(clay: Clay) -> Scene { Scene { start: clay, clay, beats: [] } }

// The clay as it was last seen, after this many beats.
pub spec fn Scene.clay_after(self, count: Int) -> Clay {
  if 0 < count <= @beats.size { @beats[count - 1].0 } else { @start }
}

pub fn Scene.show(edit self, beat: Beat) {
  knead.settle(edit @clay)
  @beats.push((@clay, beat))
}

// `noun` is what the lump used to be.
pub data Move { noun: Str, from: Spot, to: Spot }

// The lumps that are still aboard, and aren't where the hazard found them. A bent house may not do
// as the neat one does, so a caption asks this before it says that something has moved.
pub fn Scene.moves(self) -> List<Move> {
  origins = Map.of(@start.spots(), spot => (@start.at(spot)?.id, spot))
  @clay.spots().filter_map(to => {
    lump = @clay.at(to) else panic("spots() lists only lumps")
    from = origins.get(lump.id) else panic("no lump comes back from the roadside")
    if from == to { none } else { Move { noun: lump.part.noun, from, to } }
  })
}

// Each of these is described where it's defined, in knead, hailstones or clay.

pub fn Scene.pour(edit self, lumps: [Spot], mold: fn(Spot) -> F64) {
  knead.pour(edit @clay, lumps, mold)
}

pub fn Scene.shove(edit self, lumps: [Spot], goal: fn(Spot) -> Spot) {
  knead.shove(edit @clay, lumps, goal)
}

pub fn Scene.crumble(edit self, near: Spot, count: Size) { knead.crumble(edit @clay, near, count) }

pub fn Scene.pelt(edit self) { hailstones.pelt(edit @clay) }

pub fn Scene.bruise(edit self, test: fn(Spot) -> Bool) { knead.bruise(edit @clay, test) }

pub fn Scene.settle(edit self) { knead.settle(edit @clay) }

pub fn Scene.shed(edit self, spot: Spot) { @clay.shed(spot) }

pub fn Scene.streak(edit self, spot: Spot) { @clay.streak(spot) }
