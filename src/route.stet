// Which hazards the truck meets: the ones that are named, and the ones that the seed chooses.
import random
import ./hazard { Hazard }
import ./order { Order, longest_search }

// What a word can ask for.
pub type Step =
  | meet(Hazard)
  | any             // The seed chooses one hazard.
  | auto            // The seed chooses the rest of the trip.
  | home            // The trip ends.
  | reorder(Order)  // The whole trip is the previous route's hazards, in this order.
  | versus          // The trip ends, if it hasn't yet, and another truck sets off.

fn Step.ends_trip(self) -> Bool { self is :auto | :home | :reorder(_) }

pub type BadWord =
  | unknown(Text)
  | too_late(Text)
  | nothing_before_versus
  | nothing_after_versus
  | misplaced(Order)
  | follows(Text, Order)
  | too_many(Order, Int)

pub BadWord is Shown {
  fn text(self) -> LogLine {
    match self {
      :unknown(word) => "there's no hazard called {word}"
      :too_late(word) => "{word} comes after the end of the trip"
      :nothing_before_versus => "versus needs a route before it"
      :nothing_after_versus => "versus needs a route after it"
      :misplaced(order) => "{order.name} has to come straight after versus"
      :follows(word, order) => "{word} can't follow {order.name}, which is a whole route"
      :too_many(order, count) =>
        "{order.name} can reorder up to {longest_search} hazards, and not {count}"
    }
  }
}

// These are skipped, so that "a low bridge, then the toll booth" is a route.
fn is_filler(word: Str) -> Bool { word is "a" | "the" | "and" | "then" | "passing" }

// Whether this word is the rest of a title whose name is beside it, as "low" is in "low bridge".
fn is_rest_of_title(words: [Str], at: Int) -> Bool {
  Hazard.all.any(hazard => {
    title = hazard.title.words().list()
    offset = title.find(words[at]) else return false
    words[at] != hazard.name
      and offset <= at
      and words[at - offset..].first_items(title.size) == title
  })
}

table step_named(word: Str) -> Step? {
  "any"    => :any
  "auto"   => :auto
  "home"   => :home
  "versus" => :versus
  else     => Hazard.from_name(word).map(hazard => Step.meet(hazard))
    else Order.from_name(word).map(order => Step.reorder(order))
}

pub fn parse(line: Str) -> List<Step> {
  var steps = List<Step>()
  spaced = line.lower_ascii().replace(",", " ").replace("-", " ")
  words = spaced.words().list()
  for at, word in words {
    if is_filler(word) or is_rest_of_title(words, at) { continue }
    if word != "versus" and steps.last() is some(last) {
      if last is :reorder(order) { fail BadWord.follows(word, order) }
      if last.ends_trip() { fail BadWord.too_late(word) }
    }

    steps.push(step_named(word) else fail BadWord.unknown(word))
  }

  steps
}

// Unlike a typed line, the command line has nothing before it or after it.
pub fn parse_command_line(line: Str) -> List<Step> {
  steps = parse(line)
  Route.new(0).check(steps)
  if steps.last() == :versus { fail BadWord.nothing_after_versus }
  steps
}

// The words that ask for these hazards again.
pub fn spell(hazards: [Hazard]) -> Text {
  if hazards.is_empty() { "home" } else { hazards.map(hazard => hazard.name).join(" ") }
}

// How many hazards there are in a trip that the seed finishes.
const full_trip = 5

pub type Route {
  pub readonly met: List<Hazard>,
  pub readonly is_over: Bool,
  previous: List<Hazard>?,  // what the route before this one met, if there was one
  rng: random.Rng,
}

pub fn Route.new(seed: Int, take previous: List<Hazard>? = none) -> Route {
  Route { met: [], is_over: false, previous, rng: random.new(seed) }
}

// Refuses a line of steps that can't all be taken from here, before any of them is. It only counts
// the hazards, so that a refusal never waits for a search.
pub fn Route.check(self, steps: [Step]) {
  var is_empty = @met.is_empty(), count = @met.size, previous_count: Int? = @previous?.size
  for step in steps {
    match step {
      :meet(_) | :any => count += 1
      :auto => count = max(count, full_trip)
      :home => {}
      :reorder(order) => {
        if not is_empty { fail BadWord.misplaced(order) }
        count = previous_count else fail BadWord.misplaced(order)
        if not order.can_arrange(count) { fail BadWord.too_many(order, count) }
      }
      :versus => {
        if is_empty { fail BadWord.nothing_before_versus }
        previous_count = count
        count = 0
      }
    }

    is_empty = step is :versus
  }
}

// What the seed chooses from. Viewers keep their seeds, so this list and its order mustn't change.
const seeded: List<Hazard> = [:bridge, :toll, :stop, :hay, :pothole, :roundabout, :goose, :thumb]

// It isn't hail, and no hazard but hail has come up less often.
spec fn is_rarest(hazard: Hazard, among: [Hazard]) -> Bool {
  hazard != :hail
    and (every other: Hazard {
      other == :hail or among.count(met => met == hazard) <= among.count(met => met == other)
    })
}

// None of the seed's hazards comes up again until all of the others have come up as often.
fn Route.choose(edit self) -> Hazard {
  claim is_rarest(result, @met)
  claim @met == old @met

  counts = seeded.map(hazard => @met.count(met => met == hazard))
  rarest = seeded.filter(hazard => @met.count(met => met == hazard) == counts.min())
  @rng.choice(rarest) else panic("some hazard is the rarest")
}

// Returns the hazards that this step leads to.
pub fn Route.follow(edit self, step: Step) -> List<Hazard> {
  require step is not :versus  // That comes between routes.
  claim @met == old @met + result
  claim match step {
    :meet(hazard) => result == [hazard]
    :any => result.size == 1
    :auto => @met.size == max((old @met).size, 5)
    :reorder(order) => @previous is some(previous) and result == order.arrange(previous)
    :home | :versus => result.is_empty()
  }

  // Whatever the seed adds isn't hail, and had come up no more often than any other of its eight.
  claim if step is :any | :auto {
    every at in (old @met).size..@met.size { is_rarest(@met[at], @met[..at]) }
  }

  before = @met.size
  match step {
    :meet(hazard) => @met.push(hazard)
    :any => @met.push(@choose())
    :auto => while @met.size < full_trip { @met.push(@choose()) }
    :reorder(order) => @met.append(order.arrange(@previous else panic("it's a later route")))
    :home | :versus => {}
  }

  @is_over = step.ends_trip()
  copy @met[before..]
}
