// Other orders in which to meet the same hazards.
import parallel
import ./clay { Clay }
import ./hazard { Hazard, worked }
import ./house

pub type Order = backwards | mildest | wildest

// The mildest and the wildest are found by trying every order, and six hazards have 720.
pub const longest_search = 6

pub fn Order.can_arrange(self, count: Int) -> Bool { self is :backwards or count <= longest_search }

// In how many places the house that these hazards leave differs from the neat one.
spec fn damage(clay: Clay, hazards: [Hazard]) -> Int {
  house.differences(worked(clay, hazards), neat)
}

pub fn Order.arrange(self, hazards: [Hazard]) -> List<Hazard> {
  require @can_arrange(hazards.size)
  claim is_permutation(result, hazards)
  claim if self is :backwards { result == hazards.reversed() }

  // No order of the same hazards is milder than the mildest, or wilder than the wildest.
  claim every other: List<Hazard> {
    if is_permutation(other, hazards) {
      match self {
        :backwards => true
        :mildest => damage(Clay.new(), result) <= damage(Clay.new(), other)
        :wildest => damage(Clay.new(), result) >= damage(Clay.new(), other)
      }
    }
  }

  match self {
    :backwards => hazards.reversed()
    :mildest => cheapest(Clay.new(), hazards, 1).hazards
    :wildest => cheapest(Clay.new(), hazards, -1).hazards
  }
}

const neat = Clay.new()
const alphabetical: List<Hazard> = Hazard.all.sorted_by(hazard => hazard.name)

data Candidate { hazards: List<Hazard>, cost: Int }

// The cheapest order for these hazards to work on this clay in, if each place that then differs
// from the neat house costs `price`. Orders that begin alike share that much of the work.
fn cheapest(clay: Clay, hazards: [Hazard], price: Int) -> Candidate {
  claim is_permutation(result.hazards, hazards)
  claim result.cost == price * damage(clay, result.hazards)
  claim every other: List<Hazard> {
    if is_permutation(other, hazards) { result.cost <= price * damage(clay, other) }
  }

  if hazards.is_empty() {
    return Candidate { hazards: [], cost: price * house.differences(clay, neat) }
  }

  firsts = alphabetical.filter(first => hazards.has(first))
  candidates = parallel.map(firsts, first => cheapest_from(first, clay, hazards, price))
  prove every at, first in firsts { candidates[at] == cheapest_from(first, clay, hazards, price) }
  prove every at in 0..firsts.size { is_permutation(candidates[at].hazards, hazards) }

  // This takes the earliest of a tie, which is the first alphabetically.
  candidates.min_by(candidate => candidate.cost) else panic("some hazard comes first")
}

// The same, among the orders that begin with `first`.
fn cheapest_from(first: Hazard, clay: Clay, hazards: [Hazard], price: Int) -> Candidate {
  claim is_permutation(result.hazards, hazards)
  claim result.cost == price * damage(clay, result.hazards)
  claim every other: List<Hazard> {
    if is_permutation(other, hazards) and other.first() == first {
      result.cost <= price * damage(clay, other)
    }
  }

  left = without(hazards, first)
  rest = cheapest(first.work(clay), left, price)
  prove every other: List<Hazard> {
    if is_permutation(other, hazards) and other.first() == first {
      rest.cost <= price * damage(clay, other)
    }
  } by {
    if is_permutation(other, hazards) and other.first() == first {
      prove is_permutation(other[1..], left)
      prove damage(clay, other) == damage(first.work(clay), other[1..])
    }
  }

  Candidate { hazards: [first] + rest.hazards, cost: rest.cost }
}

// Leaves out just one, since a hazard may come more than once.
fn without(hazards: [Hazard], hazard: Hazard) -> List<Hazard> {
  claim is_permutation([hazard] + result, hazards)

  at = hazards.find(hazard) else panic("it's one of them")
  hazards[..at] + hazards[at + 1..]
}
