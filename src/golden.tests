// Whole surveys, which main has to print to the byte. Each is a file in golden/, and holds what
// `tmp/main --plain --survey ARGUMENTS` prints after any prompts.
import server/scenarios { run_command }
import ./main { with_tool }

const files = embed "golden/"

fn golden(name: Str) -> Text {
  (_, contents) = files.first_where(file => file.0 == name) else panic("golden/ has no such file")
  contents.utf8() else panic("a survey is text")
}

fn expect_survey(name: Str, arguments: Str) {
  with_tool(() => {
    result = run_command("--plain --survey {arguments}")
    expect result.exit_code == 0 and result.stderr == ""
    expect result.stdout == golden(name)
  })
}

// Routes, and their reorderings

test "the survey of one route" with scenarios {
  expect_survey("one-route.txt", "--seed 1 a low bridge, then a hay cart")
}

test "the survey of three routes, in two rows" with scenarios {
  expect_survey("three-routes.txt", "--seed 1 bridge toll versus toll bridge versus home")
}

test "backwards reverses the seed's choices" with scenarios {
  expect_survey("auto-backwards.txt", "--seed 7 auto versus backwards")
}

test "mildest and wildest reorder the route before them" with scenarios {
  expect_survey(
    "mildest-wildest.txt",
    "--seed 1 hay stop toll bridge versus mildest versus wildest",
  )
}

test "a tie for wildest goes to the first alphabetically" with scenarios {
  expect_survey("wildest-tie.txt", "--seed 1 toll hay versus wildest")
}

test "the mildest order of home is home" with scenarios {
  expect_survey("home-mildest.txt", "--seed 1 home versus mildest")
}

// Hail

test "hail leaves the house shorter, and dented on top" with scenarios {
  expect_survey("hail.txt", "--seed 1 hail")
}

test "hail may come again" with scenarios {
  expect_survey("hail-twice.txt", "--seed 1 Hail, then hail")
}

test "hail is reversed like any other hazard" with scenarios {
  expect_survey("hail-backwards.txt", "--seed 1 goose hail versus backwards")
}

test "mildest and wildest reorder hail" with scenarios {
  expect_survey("hail-mildest-wildest.txt", "--seed 1 hail toll hay versus mildest versus wildest")
}

test "hail counts toward the five of auto, and the seed chooses as it would without it"
    with scenarios {
  expect_survey("hail-auto.txt", "--seed 7 hail auto")
}

test "the seed starts its eight again before it would choose hail" with scenarios {
  expect_survey(
    "hail-never-chosen.txt",
    "--seed 2 bridge toll stop hay pothole roundabout goose thumb any",
  )
}

// Where the door is

test "a door far out in front isn't halfway up the wall" with scenarios {
  expect_survey(
    "door-not-halfway-up.txt",
    "--seed 1 hail stop roundabout hail roundabout hail stop",
  )
}

test "a door far out in front isn't upstairs" with scenarios {
  expect_survey("door-not-upstairs.txt", "--seed 1 toll stop hail stop stop")
}

test "a door far out in front isn't on top of the house" with scenarios {
  expect_survey("door-not-on-top.txt", "--seed 1 bridge stop bridge stop stop")
}

test "a door with no wall below it is in midair, even within the porch's reach" with scenarios {
  expect_survey("door-over-no-wall.txt", "--seed 2276 auto")
}

test "a door that hangs over the cab is in midair, though there's clay just beneath it"
    with scenarios {
  expect_survey("door-over-cab.txt", "--seed 1 hay stop bridge roundabout thumb stop bridge")
}

test "a door above the eaves, or in the thumb's pit, is on top of the house" with scenarios {
  expect_survey("door-on-top.txt", "--seed 1 pothole pothole bridge toll versus roundabout thumb")
}

test "two stops leave the door in midair, and two tolls leave it upstairs" with scenarios {
  expect_survey("door-midair-or-upstairs.txt", "--seed 1 stop stop versus toll toll")
}

test "a roundabout may leave the door around the back, or halfway up the wall" with scenarios {
  expect_survey(
    "door-around-back-or-halfway-up.txt",
    "--seed 1 roundabout roundabout versus bridge pothole roundabout",
  )
}

test "a door may hang out at the back, in midair" with scenarios {
  expect_survey("door-out-at-back.txt", "--seed 1 goose hay roundabout bridge")
}

// Typed routes

const prompt = """
    What's next?  bridge toll stop hay pothole roundabout goose thumb hail
    (Enter: the seed chooses one.  auto: it chooses the rest.  home: arrive.)

  """

fn expect_typed_survey(name: Str, arguments: Str, input: Str, prompts: Size) {
  with_tool(() => {
    result = run_command("--plain --survey {arguments}", input: input)
    expect result.exit_code == 0 and result.stderr == ""
    expect result.stdout == prompt.repeat(prompts) + golden(name)
  })
}

test "the prompt lists hail last, and it may be typed" with scenarios {
  expect_typed_survey("typed-hail.txt", "--seed 3", input: "bridge\nhail\n\nhome\n", prompts: 4)
}

test "a negative seed chooses the whole trip, if nothing is typed" with scenarios {
  expect_typed_survey("typed-nothing.txt", "--seed -3", input: "", prompts: 1)
}

test "the seed chooses the last trip, if the input ends after versus" with scenarios {
  expect_typed_survey("typed-versus-last.txt", "--seed 5", input: "Hard-stop versus\n", prompts: 2)
}

test "a typed run ends with a line whose last step is a reordering" with scenarios {
  with_tool(() => {
    result = run_command(
      "--plain --survey --seed 3",
      input: "goose\nthumb versus moat\n\nversus\nbackwards\nhay\n",
    )
    expect result.exit_code == 0 and result.stderr.contains("moat")
    expect result.stdout == prompt.repeat(5) + golden("typed-backwards.txt")
  })
}
