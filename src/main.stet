import cli
import io
import system
import tasks
import ./canvas { Style }
import ./frame { Frame }
import ./hazard { Hazard }
import ./route { Route, Step }
import ./trip { Trip }

// A clay house rides down the highway, and keeps every dent that it collects.
// The hazards are bridge, toll, stop, hay, pothole, roundabout, goose and thumb.
// Say "any" to let the seed choose one, or "auto" to let it choose the rest.
// If you name none, you're asked as the truck goes along.
data Options {
  hazards: List<Text>,
  seed: Int?,    // repeat a trip
  pauses: u16?,  // their length, as a percentage (default: 100 on a terminal, or else 0)
  plain: Bool,   // draw in ASCII, with no color
}

Options is cli.Cli {
  hazards as "HAZARD", seed as "--seed N", pauses as "--pauses PERCENT"
}

data Projector { style: Style, pause_percent: Int }

fn Projector.show(self, frames: [Frame]) {
  for frame in frames {
    Console.print(frame.text(@style))
    if @pause_percent > 0 { _ = tasks.sleep(frame.pause * @pause_percent / 100) }
  }
}

fn Projector.new(options: Options) -> Projector {
  is_plain = options.plain or (Env.get("NO_COLOR") is some(value) and not value.is_empty())
  Projector {
    style: if is_plain { :plain } else { :colored },
    pause_percent: options.pauses else if Terminal.is_terminal(:output) { 100 } else { 0 },
  }
}

fn prompt() -> Text {
  "  What's next?  {Hazard.all.map(hazard => hazard.name).join(" ")}\n"
    + "  (Enter: the seed chooses one.  auto: it chooses the rest.  home: arrive.)"
}

// Reads a line of steps. A line with a mistake in it is reported, and none of it happens.
fn ask(edit input: io.Reader, is_first: Bool) -> List<Step> {
  Console.print(prompt())
  line = input.read_line() else return [if is_first { :auto } else { :home }]
  if line.trim().is_empty() { return [:any] }
  route.parse(line.utf8_lossy()) catch e {
    Log.line("wide-load: {e}")
    []
  }
}

fn drive(projector: Projector, edit journey: Trip, edit way: Route, steps: [Step]) {
  for step in steps {
    for hazard in way.follow(step) { projector.show(journey.meet(hazard)) }
  }
}

// If no steps are given, they're read from standard input as the trip goes on.
fn run(projector: Projector, seed: Int, steps: [Step]) {
  var journey = Trip.new(seed), way = Route.new(seed)
  projector.show(journey.set_off())
  if steps.is_empty() {
    var input = io.stdin()
    while not way.is_over {
      answer = ask(edit input, is_first: way.met.is_empty())
      drive(projector, edit journey, edit way, answer)
    }
  } else {
    drive(projector, edit journey, edit way, steps)
  }

  projector.show(journey.arrive())
  names = if way.met.is_empty() { "home" } else { way.met.map(hazard => hazard.name).join(" ") }
  Console.print("  The end. To see it again: --seed {seed} {names}")
}

fn main() -> u8 {
  // There's one trip, so its house is never swapped for a fresh one.
  claim Trip.new.calls.size <= 1

  options = cli.read<Options>("wide-load") catch e { return cli.report(e) }
  steps = route.parse(options.hazards.join(" ")) catch e {
    return cli.report(cli.invalid("wide-load", e.text()))
  }

  run(Projector(options), options.seed else Random.below(100_000), steps) catch e {
    return io.report(1, "wide-load: can't read the input: {e}")
  }

  0
}
