import cli
import system
import tasks
import ./canvas { Style }
import ./frame { Frame }
import ./route { Route, Step }
import ./trip { Trip }

// A clay house rides down the highway, and keeps every dent that it collects.
// The hazards are bridge, toll, stop, hay, pothole, roundabout, goose and thumb.
// Say "any" to let the seed choose one, or "auto" to let it choose the rest.
data Options {
  hazards: List<Text>,
  seed: Int?,    // repeat a trip
  pauses: u16?,  // their length, as a percentage (default: 100 on a terminal, or else 0)
  plain: Bool,   // draw in ASCII, with no color
}

Options is cli.Cli {
  hazards as "HAZARD", seed as "--seed N", pauses as "--pauses PERCENT"
}

data Projector { style: Style, pause_percent: Int }

fn Projector.show(self, frames: [Frame]) {
  for frame in frames {
    Console.print(frame.text(@style))
    if @pause_percent > 0 { _ = tasks.sleep(frame.pause * @pause_percent / 100) }
  }
}

fn Projector.new(options: Options) -> Projector {
  is_plain = options.plain or (Env.get("NO_COLOR") is some(value) and not value.is_empty())
  Projector {
    style: if is_plain { :plain } else { :colored },
    pause_percent: options.pauses else if Terminal.is_terminal(:output) { 100 } else { 0 },
  }
}

fn run(projector: Projector, seed: Int, steps: [Step]) {
  var journey = Trip.new(seed), way = Route.new(seed)
  projector.show(journey.set_off())
  for step in steps {
    for hazard in way.follow(step) { projector.show(journey.meet(hazard)) }
  }

  projector.show(journey.arrive())
  names = if way.met.is_empty() { "home" } else { way.met.map(hazard => hazard.name).join(" ") }
  Console.print("  The end. To see it again: --seed {seed} {names}")
}

fn main() -> u8 {
  options = cli.read<Options>("wide-load") catch e { return cli.report(e) }
  steps = route.parse(options.hazards.join(" ")) catch e {
    return cli.report(cli.invalid("wide-load", e.text()))
  }

  run(Projector(options), options.seed else Random.below(100_000), steps)
  0
}
