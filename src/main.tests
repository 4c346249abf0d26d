// These tests run the real main on a simulated machine. Whole surveys are in golden.tests.
import codec
import sha256
import server/scenarios { becomes_true, run_command, start_command }
import ./hazard { Hazard }

pub fn with_tool(scene: fn()) { scenarios.run(main, autostart: false, scene) }

fn is_in_order(output: Str, phrases: [Str]) -> Bool {
  var rest = output
  for phrase in phrases { rest = rest.cut_text(phrase).1 else return false }
  true
}

fn named(route: Str) -> Text { run_command("--plain --seed 9 {route}").stdout }

// What's printed for this input, apart from the prompts.
fn typed(input: [u8]) -> Text {
  result = run_command("--plain --seed 9", input: input)
  expect result.exit_code == 0
  result.stdout.replace(prompt() + "\n", "")
}

fn time_of(arguments: Str, has_terminal: Bool) -> Duration {
  start = Clock.monotonic()
  expect run_command(arguments, has_terminal: has_terminal).exit_code == 0
  Clock.monotonic() - start
}

// One trip

test "hazards come in the order that they're named" with scenarios {
  with_tool(() => {
    result = run_command("--plain --seed 3 hay 'low bridge' stop toll")
    expect result.exit_code == 0 and result.stderr == ""
    expect is_in_order(result.stdout, [
      "The truck sets off.",
      "The house has a yellow streak.",
      "The roof is now a quiff.",
      "The porch does not.",
      "The parlor is now upstairs.",
      "The owner opens his front door.",
      "To see it again: --seed 3 hay bridge stop toll\n",
    ])
  })
}

test "what's printed is each frame of the trip, in order" (seed: u16, route: [Hazard; 2])
    with scenarios {
  set_time_limit(120s)
  var journey = Trip.new(seed), frames = journey.set_off()
  for hazard in route { frames.append(journey.meet(hazard)) }
  frames.append(journey.arrive())
  arguments = "--seed {seed} {route[0].name} {route[1].name}"
  with_tool(() => {
    expect run_command(arguments).stdout
      == frames.map(frame => frame.text(:colored) + "\n").join("")
        + "  The end. To see it again: {arguments}\n"
  })
}

fn digest(output: Str) -> Text { codec.hex(sha256.sha256(output)[..8]) }

// Viewers keep their seeds, so the frames behind these digests mustn't change. The second digest
// covers the prompts too.
test "a single trip prints exactly as it always has" with scenarios {
  with_tool(() => {
    in_color = run_command("--seed 4 bridge toll stop hay pothole roundabout goose thumb")
    expect digest(in_color.stdout) == "33b62f4e11c89fe1"
    prompted = run_command("--plain --seed 4", input: "goose\nmoat\n\nauto\n")
    expect digest(prompted.stdout) == "79856859c02b8296"
  })
}

test "the last line repeats a trip that the seed chose" with scenarios {
  with_tool(() => {
    first = run_command("auto").stdout
    arguments = first.cut_text("To see it again: ").1 else panic("no last line")
    expect arguments.words().count() == 7
    expect run_command(arguments.trim()).stdout == first
  })
}

test "frames are in color unless that's turned off" with scenarios {
  with_tool(() => {
    expect run_command("home").stdout.contains("\u{1b}[38;2;")
    plain = run_command("--seed 1 --plain home").stdout
    expect plain.is_ascii() and not plain.contains("\u{1b}")
    expect run_command("NO_COLOR=1 --seed 1 home").stdout == plain
  })
}

test "it takes its time on a terminal, and not in a pipe" with scenarios {
  with_tool(() => {
    expect 50s < time_of("--plain bridge", true) < 65s
    expect time_of("--plain bridge", false) < 1s
    expect time_of("--plain --pauses 0 bridge", true) < 1s
    expect 25s < time_of("--plain --pauses 50 bridge", false) < 33s
  })
}

// Several routes

fn frames_of(output: Str) -> Str { output.cut_text("  The end.").0 }

test "each trip plays in turn, as it would alone, and then the survey follows" with scenarios {
  with_tool(() => {
    routes = ["bridge any", "auto", "home", "any", "bridge any"]
    alone = routes.map(route => run_command("--seed 9 {route}").stdout)
    together = run_command("--seed 9 {routes.join(" versus ")}").stdout
    surveyed = run_command("--survey --seed 9 {routes.join(" versus ")}").stdout
    expect together == alone.map(output => frames_of(output)).join("") + surveyed
    expect surveyed.starts_with("\n  House 1: bridge ")

    names = alone.map(output => output.cut_text("--seed 9 ").1?.trim() else panic("no last line"))
    expect together.ends_with("\n  The end. To see it again: --seed 9 {names.join(" versus ")}\n")
  })
}

test "backwards reverses the route just before it" with scenarios {
  with_tool(() => {
    expect named("goose versus hay toll toll versus backwards versus backwards")
      == named("goose versus hay toll toll versus toll toll hay versus hay toll toll")
    expect named("home versus backwards") == named("home versus home")
    expect typed("hay toll versus backwards versus\ngoose\n")
      == named("hay toll versus toll hay versus goose")
  })
}

test "--survey leaves out the frames and pauses, and keeps the prompts" with scenarios {
  with_tool(() => {
    expect time_of("--survey --pauses 100 bridge versus toll", true) < 1s
    surveyed = named("--survey hay")
    expect surveyed.starts_with("\n  House 1: hay\n") and not surveyed.contains("WIDE LOAD")
    expect run_command("--plain --survey --seed 9", input: "hay\n").stdout
      == (prompt() + "\n").repeat(2) + surveyed
  })
}

// The lines that label the rows of pictures.
fn labels_in(output: Str) -> List<Text> {
  output.lines()
    .filter(line => line.starts_with("  House") and not line.has(':'))
    .map(line => line.words().filter(word => word != "House").join(" "))
}

// The rows for four neat houses, if the terminal is given this width while the last is on its way.
fn rows_on_terminal(columns: Int, has_piped_output: Bool = false) -> List<Text> {
  process =
    start_command("--plain --survey", has_piped_output: has_piped_output, has_terminal: true)
  process.type_text("home versus home versus home versus\r")
  expect becomes_true(10s, () => process.stdout().count("What's next?") == 2)
  process.resize(columns, 24)
  process.type_text("home\r")
  expect process.wait_for_exit(1m) == 0
  labels_in(process.stdout())
}

test "a row of pictures fits the terminal, or 78 columns in a pipe" with scenarios {
  with_tool(() => {
    // The neat house takes 28 columns, with the two before it.
    expect rows_on_terminal(112) == ["1 2 3 4"]
    expect rows_on_terminal(111) == ["1 2 3", "4"]
    expect rows_on_terminal(10) == ["1", "2", "3", "4"]
    expect rows_on_terminal(0) == ["1 2", "3 4"]
    expect rows_on_terminal(112, has_piped_output: true) == ["1 2", "3 4"]
  })
}

// Typed lines

test "typed lines make the same trip as the command line" with scenarios {
  with_tool(() => {
    expect typed("toll booth\r\ngoose, hay") == named("toll goose hay")
    expect typed("\n \nhome\nbridge\n") == named("any any")
    expect typed("thumb\nauto\n") == named("thumb auto")
    expect typed("home\n") == named("home")
  })
}

test "typed lines make the same trips as the command line" with scenarios {
  with_tool(() => {
    expect typed("toll\nversus\nhay") == named("toll versus hay")
    expect typed("toll versus hay\n\n") == named("toll versus hay any")
    expect typed("auto versus\nhay home\ngoose\n") == named("auto versus hay")
    expect typed("home versus home\ngoose\n") == named("home versus home")
    expect typed("toll versus\n") == named("toll versus auto")
  })
}

test "with no input at all, the seed chooses the trip" with scenarios {
  with_tool(() => { expect typed("") == named("auto") })
}

test "each line is played before the next is asked for" with scenarios {
  with_tool(() => {
    process = start_command("--plain", has_terminal: true)
    expect becomes_true(10s, () => process.stdout().count("What's next?") == 1)
    process.type_text("bridge\r")
    expect becomes_true(20s, () => process.stdout().count("What's next?") == 2)
    expect process.stdout().contains("quiff") and not process.stdout().contains("The paper.")
    process.type_text("home\r")
    expect process.wait_for_exit(1m) == 0
  })
}

test "versus brings the house home, and the next truck sets off before the next prompt"
    with scenarios {
  with_tool(() => {
    output = run_command("--plain", input: "hay versus\nhome\n").stdout
    expect output.count("What's next?") == 2
    expect is_in_order(output, ["What's next?", "The paper.", "so does the roof.", "What's next?"])
  })
}

// Refusals

fn expect_refused(route: Str, word: Str) {
  result = run_command("--plain --seed 1 {route}")
  expect result.exit_code == 2 and result.stdout == "" and result.stderr.contains(word)
}

test "an unknown hazard is refused before the truck sets off" with scenarios {
  with_tool(() => expect_refused("bridge moat", "there's no hazard called moat"))
}

test "half of a title is refused, and so is a hazard after the end of the trip" with scenarios {
  with_tool(() => {
    expect_refused("--survey bridge cart", "cart")
    expect_refused("--survey auto goose", "goose")
  })
}

test "a line with a mistake is reported and left out" with scenarios {
  with_tool(() => {
    input = concat(["bridge moat\n", [0xff, 0x1b, '\n'], "hay\n"])
    expect typed(input) == named("hay")
    errors = run_command("", input: input).stderr
    expect errors.starts_with("wide-load: there's no hazard called moat\n")
    expect errors.lines().size == 2 and not errors.contains("\u{1b}")
  })
}

test "a misplaced versus is refused before the first truck sets off" with scenarios {
  with_tool(() => {
    expect_refused("bridge toll versus", "versus")
    expect_refused("versus bridge", "versus")
    expect_refused("bridge versus versus toll", "versus")
  })
}

test "a typed line whose versus is refused doesn't happen" with scenarios {
  with_tool(() => {
    input = "versus\nhay versus versus goose\ntoll versus\nversus\nhome\n"
    expect typed(input) == named("toll versus home")
    expect run_command("", input: input).stderr
      == "wide-load: versus needs a route before it\n".repeat(3)
  })
}

test "a misplaced reordering is refused" with scenarios {
  with_tool(() => {
    expect_refused("bridge versus toll backwards", "backwards")
    expect_refused("backwards", "backwards")
    expect_refused("bridge versus backwards toll", "\"toll\" can't follow backwards")
    expect typed("backwards\nhay versus toll\nbackwards\n") == named("hay versus toll")
  })
}

test "a search of more than six hazards is refused, and none of its typed line happens"
    with scenarios {
  with_tool(() => {
    expect_refused("bridge toll stop hay goose any any versus wildest", "wildest")
    input = "hay hay hay\nhay hay hay hay versus mildest\nversus mildest\n"
    expect typed(input) == named("hay hay hay versus hay hay hay")
    expect run_command("--survey", input: input).stderr
      == "wide-load: \"mildest\" can reorder up to 6 hazards, and not 7\n"
  })
}

test "hail counts toward the six of a search" with scenarios {
  with_tool(() => {
    expect_refused("--survey hail hail hail bridge toll hay goose versus mildest", "mildest")
  })
}

// The help

test "the help names every hazard" with scenarios {
  with_tool(() => {
    help = run_command("--help").stdout
    for hazard in Hazard.all { expect help.contains(hazard.name) }
  })
}

test "the help describes hail" with scenarios {
  with_tool(() => {
    help = run_command("--help").stdout
    expect help.contains("a tenth off the top") and help.contains("the seed never chooses it")
  })
}

test "the help explains how to compare routes" with scenarios {
  with_tool(() => {
    help = run_command("--help").stdout
    for word in ["versus", "backwards", "mildest", "wildest", "--survey"] {
      expect help.contains(word)
    }
  })
}
