test "hazards are named as in a sentence, or by one word" {
  expect parse("A low bridge, then the TOLL booth and a hard-stop\thay cart")
    == [:meet(:bridge), :meet(:toll), :meet(:stop), :meet(:hay)]
  expect parse("any auto") == [:any, :auto]
  expect parse("bridge moat") fails :unknown("moat")
  expect parse("home bridge") fails :too_late("bridge")
}

test "a hazard that's named by the wrong half of its title isn't dropped in silence" {
  expect parse("bridge, then the booth and the cart") fails :unknown("booth")
}

test "the hazards can be named as the spec names them" {
  expect parse("A low bridge, a toll booth, a hard stop, and a passing hay cart")
    == [:meet(:bridge), :meet(:toll), :meet(:stop), :meet(:hay)]
}

test "each hazard goes by its name and its title" {
  hazard = each(Hazard.all)
  expect parse(hazard.name) == [:meet(hazard)]
  expect parse(hazard.title) == [:meet(hazard)]
}

test "a line that mentions a hazard either meets it or is refused" (picks: [u8; 3]) {
  known = Hazard.all.flat_map(hazard => hazard.title.words().list()) + ["the", "any"]
  words = picks.map(pick => known[Int(pick) % known.size])
  steps = parse(words.join(" ")) catch _ { return }
  for hazard in Hazard.all {
    if hazard.title.words().any(word => words.has(word)) { expect steps.has(:meet(hazard)) }
  }
}

test "any list of names and titles is that list of hazards" (said: List<(Hazard, Bool)>) {
  line = said.map(((hazard, in_full)) => if in_full { hazard.title } else { hazard.name }).join(" ")
  expect parse(line) == said.map(((hazard, _)) => Step.meet(hazard))
}

test "the seed finishes a trip without repeating a hazard" (seed: Int, named: Hazard) {
  var route = Route.new(seed)
  expect route.follow(:meet(named)) == [named]
  expect route.follow(:auto).size == 4
  expect Set.of(route.met).size == 5 and route.is_over
}

test "the seed gets through every hazard but hail before it starts again" (seed: Int) {
  var route = Route.new(seed)
  eight = Set.of(Hazard.all.filter(hazard => hazard != :hail))
  for _ in 0..16 { _ = route.follow(:any) }
  for round in route.met.chunks(8) { expect Set.of(round) == eight }
}

test "the seed picks as if any hail weren't there" (seed: Int, named: List<Hazard?>) {
  var stormy = Route.new(seed), dry = Route.new(seed)
  for hazard in named {
    step = hazard.map(it => Step.meet(it)) else :any
    met = stormy.follow(step)
    if hazard != :hail { expect dry.follow(step) == met }
  }
}

test "hail takes the place of the last hazards that auto would meet" (seed: Int) {
  storms = List.filled(each(0..=6), Hazard.hail)
  var route = Route.new(seed)
  for hazard in storms { _ = route.follow(:meet(hazard)) }
  expect route.follow(:auto) == chosen(seed).first_items(max(5 - storms.size, 0))
}

fn chosen(seed: Int) -> List<Hazard> {
  var route = Route.new(seed)
  route.follow(:auto)
}

test "seeds choose what they did before there was hail" {
  expect spell(chosen(0)) == "pothole goose bridge hay roundabout"
  expect spell(chosen(99999)) == "thumb roundabout pothole bridge stop"
}

test "a seed always chooses the same trip, and other seeds choose others" {
  expect chosen(7) == chosen(7)
  expect Set.of(List.filled_by(20, seed => chosen(seed))).size == 20
}

test "versus may end any route that isn't empty" {
  expect parse_command_line("Bridge, VERSUS the goose") == [:meet(:bridge), :versus, :meet(:goose)]
  expect parse_command_line("auto versus home versus any") == [:auto, :versus, :home, :versus, :any]
  expect parse_command_line(
    each("versus", "the versus hay", "hay versus a versus hay")
  ) fails :nothing_before_versus
  expect parse_command_line(each("hay versus", "home versus the")) fails :nothing_after_versus
  expect parse_command_line("hay versus home hay") fails :too_late("hay")
}

test "a typed line may begin with versus once the truck has met a hazard, and may end with it" {
  var route = Route.new(0)
  expect route.check([:versus]) fails :nothing_before_versus
  _ = route.follow(:any)
  route.check([:versus])
  expect route.check([:versus, :versus]) fails :nothing_before_versus
}

test "a reordering is a whole route, and never the first" {
  order = each(Order.all)
  word = order.name
  expect parse_command_line("home versus the {word} versus {word.upper_ascii()}")
    == [:home, :versus, :reorder(order), :versus, :reorder(order)]
  for line in ["{word}", "{word} versus hay", "hay {word}", "hay versus any {word}"] {
    expect parse_command_line(line) fails :misplaced(order)
  }

  expect parse_command_line("hay versus auto {word}") fails :too_late(word)
  for next in ["hay", "any", "auto", "home", "backwards"] {
    expect parse_command_line("hay versus {word} {next}") fails :follows(next, order)
  }
}

test "a typed line may begin with a reordering until the next truck has met a hazard" {
  var route = Route.new(0, previous: [:hay, :toll, :toll])
  route.check([:reorder(:backwards)])
  _ = route.follow(:any)
  expect route.check([:reorder(:backwards)]) fails :misplaced(:backwards)
  route.check([:versus, :reorder(:backwards)])
}

test "mildest and wildest take up to six hazards, counting the seed's, and backwards any number" {
  order = each(Order.mildest, Order.wildest)
  six = each("hay hay hay hay hay hay", "any any any any any toll auto")
  ending = "versus backwards versus {order.name}"
  expect parse_command_line("{six} {ending}").last() == :reorder(order)
  expect parse_command_line("any {six} {ending}") fails :too_many(order, 7)

  // Only the route just before it counts.
  expect parse_command_line("any {six} versus auto {ending}").last() == :reorder(order)
}

test "hazards from earlier lines count toward the six" {
  var route = Route.new(0)
  for _ in 0..6 { _ = route.follow(:any) }
  route.check([:auto, :versus, :reorder(:mildest)])
  expect route.check([:any, :versus, :reorder(:mildest)]) fails :too_many(:mildest, 7)
  _ = route.follow(:any)
  expect Route.new(0, previous: route.met).check([:reorder(:wildest)]) fails :too_many(:wildest, 7)
}
