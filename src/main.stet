import cli
import io
import system
import tasks
import ./canvas { Style }
import ./frame { Frame }
import ./clay { Clay }
import ./hazard { Hazard, one_more_hazard, worked }
import ./route { Route, Step }
import ./survey { Delivery }
import ./trip { Trip }

// A clay house rides down the highway, and keeps every dent that it collects.
// The hazards are bridge, toll, stop, hay, pothole, roundabout, goose, thumb and hail.
// Say "any" to let the seed choose one, or "auto" to let it choose the rest.
// Hail knocks up to a tenth off the top of each column, and the seed never chooses it.
// If you name none, you're asked as the truck goes along, and may type the same words.
//
// To compare routes, put "versus" between them: bridge toll versus toll bridge.
// Each starts with a neat house and the same seed, and "home" is one with no hazards.
// After the first, a whole route may be one word that reorders the route before it:
//   backwards  reverses its hazards
//   mildest    takes the order that differs from the neat house in the fewest places
//   wildest    takes the order that differs in the most
// Those last two take up to six hazards, and a tie goes to the first alphabetically.
// Each trip plays in turn. A survey then counts each house's lumps, dents and streaks,
// says where its door is and in how many places it differs, and draws them side by side.
data Options {
  hazards: List<Text>,
  seed: Int?,    // repeat a trip
  pauses: u16?,  // their length, as a percentage (default: 100 on a terminal, or else 0)
  plain: Bool,   // draw in ASCII, with no color
  survey: Bool,  // skip the frames and pauses, and print the survey, even of one route
}

Options is cli.Cli {
  hazards as "HAZARD", seed as "--seed N", pauses as "--pauses PERCENT"
}

data Projector { style: Style, pause_percent: Int, is_survey_only: Bool }

fn Projector.show(self, frames: [Frame]) {
  if @is_survey_only { return }
  for frame in frames {
    Console.print(frame.text(@style))
    if @pause_percent > 0 { _ = tasks.sleep(frame.pause * @pause_percent / 100) }
  }
}

fn Projector.new(options: Options) -> Projector {
  is_plain = options.plain or (Env.get("NO_COLOR") is some(value) and not value.is_empty())
  Projector {
    style: if is_plain { :plain } else { :colored },
    pause_percent: options.pauses else if Terminal.is_terminal(:output) { 100 } else { 0 },
    is_survey_only: options.survey,
  }
}

// A pipe is taken to be as wide as a frame, and so is a terminal that doesn't know its size.
fn output_columns() -> Int {
  if Terminal.is_terminal(:output) and Terminal.size(:output) is :ok(columns, _) and columns > 0 {
    columns
  } else {
    canvas.width
  }
}

fn prompt() -> Text {
  "  What's next?  {Hazard.all.map(hazard => hazard.name).join(" ")}\n"
    + "  (Enter: the seed chooses one.  auto: it chooses the rest.  home: arrive.)"
}

// Reads a line of steps. A line with a mistake in it is reported, and none of it happens.
fn ask(edit input: io.Reader, way: Route) -> List<Step> {
  Console.print(prompt())
  line = input.read_line() else return [if way.met.is_empty() { :auto } else { :home }]
  if line.trim().is_empty() { return [:any] }
  {
    steps = route.parse(line.utf8_lossy())
    way.check(steps)
    steps
  } catch e {
    Log.line("wide-load: {e}")
    []
  }
}

// The steps that are still to be taken, and where to ask for more, unless the command line had
// them.
data Script { waiting: Deque<Step>, input: io.Reader? }

fn Script.new(steps: [Step]) -> Script {
  Script { waiting: Deque.of(steps), input: if steps.is_empty() { io.stdin() } else { none } }
}

// The next step of this route. A `versus` sends the truck home, and is left for
// `has_another_route`.
fn Script.next(edit self, way: Route) -> Step {
  if edit @input is some(input) {
    while @waiting.is_empty() { @waiting = Deque.of(ask(edit input, way)) }
  }

  if @waiting.first() == :versus { :home } else { @waiting.pop_front() else :home }
}

fn Script.has_another_route(edit self) -> Bool { @waiting.pop_front() == :versus }

// Plays one trip, from dawn to the morning paper.
fn drive(
  projector: Projector,
  seed: Int,
  take previous: List<Hazard>?,
  edit script: Script,
) -> Delivery {
  // A route has one trip, so its house is never swapped for a fresh one.
  claim Trip.new.calls.size <= 1
  claim if succeeds { result.clay == worked(Clay.new(), result.hazards) }

  var journey = Trip.new(seed), way = Route.new(seed, previous)
  projector.show(journey.set_off())
  while not way.is_over {
    invariant journey.clay == worked(Clay.new(), way.met)

    step = script.next(way)
    spec before = way.met
    hazards = way.follow(step)
    for at, hazard in hazards {
      invariant journey.clay == worked(Clay.new(), before + hazards[..at])

      projector.show(journey.meet(hazard))
      proof one_more_hazard(Clay.new(), before + hazards[..at], hazard)
    }
  }

  projector.show(journey.arrive())
  Delivery { hazards: way.met, clay: journey.clay }
}

// If no steps are given, they're read from standard input as the trips go on.
fn run(projector: Projector, seed: Int, steps: [Step]) {
  // Each surveyed house is what its own hazards make of a neat one, whatever the others met.
  claim before survey.lines(surveyed, _, _, _) {
    every house in surveyed { house.clay == worked(Clay.new(), house.hazards) }
  }

  var script = Script.new(steps), deliveries = List<Delivery>()
  loop {
    deliveries.push(drive(projector, seed, deliveries.last()?.hazards, edit script))
    if not script.has_another_route() { break }
  }

  if projector.is_survey_only or deliveries.size > 1 {
    lines = survey.lines(deliveries, projector.style, seed, output_columns())
    for line in lines { Console.print(line) }
  }

  names = deliveries.map(delivery => route.spell(delivery.hazards))
  Console.print("  The end. To see it again: --seed {seed} {names.join(" versus ")}")
}

fn main() -> u8 {
  options = cli.read<Options>("wide-load") catch e { return cli.report(e) }
  steps = route.parse_command_line(options.hazards.join(" ")) catch e {
    return cli.report(cli.invalid("wide-load", e.text()))
  }

  run(Projector(options), options.seed else Random.below(100_000), steps) catch e {
    return io.report(1, "wide-load: can't read the input: {e}")
  }

  0
}
