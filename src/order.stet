// Other orders in which to meet the same hazards.
import parallel
import ./clay { Clay }
import ./hazard { Hazard }
import ./house

pub type Order = backwards | mildest | wildest

// The mildest and the wildest are found by trying every order, and six hazards have 720.
pub const longest_search = 6

pub fn Order.can_arrange(self, count: Int) -> Bool { self is :backwards or count <= longest_search }

pub fn Order.arrange(self, hazards: [Hazard]) -> List<Hazard> {
  require @can_arrange(hazards.size)

  match self {
    :backwards => hazards.reversed()
    :mildest => cheapest(Clay.new(), hazards, 1).hazards
    :wildest => cheapest(Clay.new(), hazards, -1).hazards
  }
}

const neat = Clay.new()
const alphabetical: List<Hazard> = Hazard.all.sorted_by(hazard => hazard.name)

data Candidate { hazards: List<Hazard>, cost: Int }

// The cheapest order for these hazards to work on this clay in, if each place that then differs
// from the neat house costs `price`. Orders that begin alike share that much of the work.
fn cheapest(clay: Clay, hazards: [Hazard], price: Int) -> Candidate {
  if hazards.is_empty() {
    return Candidate { hazards: [], cost: price * house.differences(clay, neat) }
  }

  candidates = parallel.map(alphabetical.filter(first => hazards.has(first)), first => {
    rest = cheapest(first.work(clay), without(hazards, first), price)
    Candidate { hazards: [first] + rest.hazards, cost: rest.cost }
  })

  // This takes the earliest of a tie, which is the first alphabetically.
  candidates.min_by(candidate => candidate.cost) else panic("some hazard comes first")
}

// Leaves out just one, since a hazard may come more than once.
fn without(hazards: [Hazard], hazard: Hazard) -> List<Hazard> {
  at = hazards.find(hazard) else panic("it's one of them")
  hazards[..at] + hazards[at + 1..]
}
