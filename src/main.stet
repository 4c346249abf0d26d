import cli
import ./frame { Frame }
import ./hazard { Hazard }
import ./trip { Trip }

// A clay house rides down the highway, and keeps every dent that it collects.
data Options { hazards: List<Text> }

Options is cli.Cli { hazards as "HAZARD" }

fn show(frames: [Frame]) {
  for frame in frames { Console.print(frame.text(:colored)) }
}

fn main() -> u8 {
  options = cli.read<Options>("wide-load") catch e { return cli.report(e) }
  var route = List<Hazard>()
  for name in options.hazards {
    route.push(
      Hazard.from_name(name)
        else return cli.report(cli.invalid("wide-load", "no hazard is called {name}"))
    )
  }

  var journey = Trip.new(0)
  show(journey.set_off())
  for hazard in route { show(journey.meet(hazard)) }
  show(journey.arrive())
  0
}
