// A hazard is written as a scene: it works the clay, shows a beat, and works the clay some more.
import ./clay { Clay }
import ./knead
import ./paints { Prop }

// All that goes into a frame on the road, apart from the clay.
pub data Beat {
  caption: Text = "",
  pause: Duration,
  behind: List<Prop> = [],  // beyond the truck
  props: List<Prop> = [],   // in front of it
  sway: F64 = 0.0,          // how far the top of the house wobbles forward
  jump: Int = 0,            // how far the house is off the truck, which is an even number
  drive: Int = 0,           // how far the truck goes before the next frame
}

// Each beat is kept with the clay as it was then.
pub type Scene { pub clay: Clay, pub readonly beats: List<(Clay, Beat)> }

pub fn Scene.new(clay: Clay) -> Scene { Scene { clay, beats: [] } }

pub fn Scene.show(edit self, beat: Beat) {
  knead.settle(edit @clay)
  @beats.push((@clay, beat))
}
