// These tests run the real main on a simulated machine.
import codec
import sha256
import server/scenarios { becomes_true, run_command, start_command }
import ./hazard { Hazard }

fn with_tool(scene: fn()) { scenarios.run(main, autostart: false, scene) }

fn is_in_order(output: Str, phrases: [Str]) -> Bool {
  var rest = output
  for phrase in phrases { rest = rest.cut_text(phrase).1 else return false }
  true
}

test "hazards come in the order that they're named" with scenarios {
  with_tool(() => {
    result = run_command("--plain --seed 3 hay 'low bridge' stop toll")
    expect result.exit_code == 0 and result.stderr == ""
    expect is_in_order(result.stdout, [
      "The truck sets off.",
      "The house has a yellow streak.",
      "The roof is now a quiff.",
      "The porch does not.",
      "The parlor is now upstairs.",
      "The owner opens his front door.",
      "To see it again: --seed 3 hay bridge stop toll\n",
    ])
  })
}

test "what's printed is each frame of the trip, in order" (seed: u16, route: [Hazard; 2])
    with scenarios {
  set_time_limit(120s)
  var journey = Trip.new(seed), frames = journey.set_off()
  for hazard in route { frames.append(journey.meet(hazard)) }
  frames.append(journey.arrive())
  arguments = "--seed {seed} {route[0].name} {route[1].name}"
  with_tool(() => {
    expect run_command(arguments).stdout
      == frames.map(frame => frame.text(:colored) + "\n").join("")
        + "  The end. To see it again: {arguments}\n"
  })
}

fn digest(output: Str) -> Text { codec.hex(sha256.sha256(output)[..8]) }

// The digests were taken before there was a survey, or hail, which is now last in the prompt.
test "a single trip prints exactly as it always has" with scenarios {
  with_tool(() => {
    in_color = run_command("--seed 4 bridge toll stop hay pothole roundabout goose thumb")
    expect digest(in_color.stdout) == "33b62f4e11c89fe1"
    prompted = run_command("--plain --seed 4", input: "goose\nmoat\n\nauto\n")
    expect digest(prompted.stdout.replace(" thumb hail\n", " thumb\n")) == "7c9ee1a37e93798a"
  })
}

test "the last line repeats a trip that the seed chose" with scenarios {
  with_tool(() => {
    first = run_command("auto").stdout
    arguments = first.cut_text("To see it again: ").1 else panic("no last line")
    expect arguments.words().count() == 7
    expect run_command(arguments.trim()).stdout == first
  })
}

test "an unknown hazard is refused before the truck sets off" with scenarios {
  with_tool(() => {
    result = run_command("bridge moat")
    expect result.exit_code == 2 and result.stdout == ""
    expect result.stderr.contains("there's no hazard called moat")
  })
}

test "the help names every hazard" with scenarios {
  with_tool(() => {
    help = run_command("--help").stdout
    for hazard in Hazard.all { expect help.contains(hazard.name) }
  })
}

test "the help describes hail" with scenarios {
  with_tool(() => {
    help = run_command("--help").stdout
    expect help.contains("a tenth off the top") and help.contains("the seed never chooses it")
  })
}

test "the help explains how to compare routes" with scenarios {
  with_tool(() => {
    help = run_command("--help").stdout
    for word in ["versus", "backwards", "mildest", "wildest", "--survey"] {
      expect help.contains(word)
    }
  })
}

test "frames are in color unless that's turned off" with scenarios {
  with_tool(() => {
    expect run_command("home").stdout.contains("\u{1b}[38;2;")
    plain = run_command("--seed 1 --plain home").stdout
    expect plain.is_ascii() and not plain.contains("\u{1b}")
    expect run_command("NO_COLOR=1 --seed 1 home").stdout == plain
  })
}

fn time_of(arguments: Str, has_terminal: Bool) -> Duration {
  start = Clock.monotonic()
  expect run_command(arguments, has_terminal: has_terminal).exit_code == 0
  Clock.monotonic() - start
}

test "it takes its time on a terminal, and not in a pipe" with scenarios {
  with_tool(() => {
    expect 50s < time_of("--plain bridge", true) < 65s
    expect time_of("--plain bridge", false) < 1s
    expect time_of("--plain --pauses 0 bridge", true) < 1s
    expect 25s < time_of("--plain --pauses 50 bridge", false) < 33s
  })
}

// What's printed for this input, apart from the prompts.
fn typed(input: [u8]) -> Text {
  result = run_command("--plain --seed 9", input: input)
  expect result.exit_code == 0
  result.stdout.replace(prompt() + "\n", "")
}

fn named(route: Str) -> Text { run_command("--plain --seed 9 {route}").stdout }

test "typed lines make the same trip as the command line" with scenarios {
  with_tool(() => {
    expect typed("toll booth\r\ngoose, hay") == named("toll goose hay")
    expect typed("\n \nhome\nbridge\n") == named("any any")
    expect typed("thumb\nauto\n") == named("thumb auto")
    expect typed("home\n") == named("home")
  })
}

test "with no input at all, the seed chooses the trip" with scenarios {
  with_tool(() => { expect typed("") == named("auto") })
}

test "a line with a mistake is reported and left out" with scenarios {
  with_tool(() => {
    input = concat(["bridge moat\n", [0xff, 0x1b, '\n'], "hay\n"])
    expect typed(input) == named("hay")
    errors = run_command("", input: input).stderr
    expect errors.starts_with("wide-load: there's no hazard called moat\n")
    expect errors.lines().size == 2 and not errors.contains("\u{1b}")
  })
}

test "each line is played before the next is asked for" with scenarios {
  with_tool(() => {
    process = start_command("--plain", has_terminal: true)
    expect becomes_true(10s, () => process.stdout().count("What's next?") == 1)
    process.type_text("bridge\r")
    expect becomes_true(20s, () => process.stdout().count("What's next?") == 2)
    expect process.stdout().contains("quiff") and not process.stdout().contains("The paper.")
    process.type_text("home\r")
    expect process.wait_for_exit(1m) == 0
  })
}

fn frames_of(output: Str) -> Str { output.cut_text("  The end.").0 }

test "each trip plays in turn, as it would alone, and then the survey follows" with scenarios {
  with_tool(() => {
    routes = ["bridge any", "auto", "home", "any", "bridge any"]
    alone = routes.map(route => run_command("--seed 9 {route}").stdout)
    together = run_command("--seed 9 {routes.join(" versus ")}").stdout
    surveyed = run_command("--survey --seed 9 {routes.join(" versus ")}").stdout
    expect together == alone.map(output => frames_of(output)).join("") + surveyed
    expect surveyed.starts_with("\n  House 1: bridge ")

    names = alone.map(output => output.cut_text("--seed 9 ").1?.trim() else panic("no last line"))
    expect together.ends_with("\n  The end. To see it again: --seed 9 {names.join(" versus ")}\n")
  })
}

test "typed lines make the same trips as the command line" with scenarios {
  with_tool(() => {
    expect typed("toll\nversus\nhay") == named("toll versus hay")
    expect typed("toll versus hay\n\n") == named("toll versus hay any")
    expect typed("auto versus\nhay home\ngoose\n") == named("auto versus hay")
    expect typed("home versus home\ngoose\n") == named("home versus home")
    expect typed("toll versus\n") == named("toll versus auto")
  })
}

test "a typed line whose versus is refused doesn't happen" with scenarios {
  with_tool(() => {
    input = "versus\nhay versus versus goose\ntoll versus\nversus\nhome\n"
    expect typed(input) == named("toll versus home")
    expect run_command("", input: input).stderr
      == "wide-load: versus needs a route before it\n".repeat(3)
  })
}

test "versus brings the house home, and the next truck sets off before the next prompt"
    with scenarios {
  with_tool(() => {
    output = run_command("--plain", input: "hay versus\nhome\n").stdout
    expect output.count("What's next?") == 2
    expect is_in_order(output, ["What's next?", "The paper.", "so does the roof.", "What's next?"])
  })
}

fn expect_refused(route: Str, word: Str) {
  result = run_command("--plain --seed 1 {route}")
  expect result.exit_code == 2 and result.stdout == "" and result.stderr.contains(word)
}

test "a misplaced versus is refused before the first truck sets off" with scenarios {
  with_tool(() => {
    expect_refused("bridge toll versus", "versus")
    expect_refused("versus bridge", "versus")
    expect_refused("bridge versus versus toll", "versus")
  })
}

test "--survey leaves out the frames and pauses, and keeps the prompts" with scenarios {
  with_tool(() => {
    expect time_of("--survey --pauses 100 bridge versus toll", true) < 1s
    surveyed = named("--survey hay")
    expect surveyed.starts_with("\n  House 1: hay\n") and not surveyed.contains("WIDE LOAD")
    expect run_command("--plain --survey --seed 9", input: "hay\n").stdout
      == (prompt() + "\n").repeat(2) + surveyed
  })
}

// The lines that label the rows of pictures.
fn labels_in(output: Str) -> List<Text> {
  output.lines()
    .filter(line => line.starts_with("  House") and not line.has(':'))
    .map(line => line.words().filter(word => word != "House").join(" "))
}

// The rows for four neat houses, if the terminal is given this width while the last is on its way.
fn rows_on_terminal(columns: Int, has_piped_output: Bool = false) -> List<Text> {
  process =
    start_command("--plain --survey", has_piped_output: has_piped_output, has_terminal: true)
  process.type_text("home versus home versus home versus\r")
  expect becomes_true(10s, () => process.stdout().count("What's next?") == 2)
  process.resize(columns, 24)
  process.type_text("home\r")
  expect process.wait_for_exit(1m) == 0
  labels_in(process.stdout())
}

test "a row of pictures fits the terminal, or 78 columns in a pipe" with scenarios {
  with_tool(() => {
    // The neat house takes 28 columns, with the two before it.
    expect rows_on_terminal(112) == ["1 2 3 4"]
    expect rows_on_terminal(111) == ["1 2 3", "4"]
    expect rows_on_terminal(10) == ["1", "2", "3", "4"]
    expect rows_on_terminal(0) == ["1 2", "3 4"]
    expect rows_on_terminal(112, has_piped_output: true) == ["1 2", "3 4"]
  })
}

fn expect_output(arguments: Str, expected: Str) {
  with_tool(() => {
    result = run_command(arguments)
    expect result.exit_code == 0 and result.stderr == "" and result.stdout == expected
  })
}

test "the survey of one route" with scenarios {
  expect_output(
    "--plain --survey --seed 1 a low bridge, then a hay cart",
    `

        House 1: bridge hay
          Lumps: 308 aboard (19 dented, 65 streaked), 8 by the road.
          The door is on the ground floor, of all places.
          Places that differ: 166 from the neat house.

          ^^^HHH
          ^^^HHH
         ^^^^
         ^^^^
        ^^^^^^
        ^^^^^^^^
         ^^^^^^^^^
          ^^^^^^^^^^^
          """"^^^^^^^^^^H
          """"""""^^^^^^^^
          """""""""""""""";;;;
           ###+""""""""""""""""
           ###++####+"""""""""""""
           ################""""""""
           %%%%%%#########DDDD#=====
           %oooo%#       #DDDD#=  =
           %oooo%#  -.-  #DDDD#=  =
           %oooo%#       #DD*D#=  =
           %oooo%#       #DDDD#=====
           %%%%%%#########DDDD#= = =
           %%%%%%#########DDDD#=====
        House 1

        The end. To see it again: --seed 1 bridge hay

      `,
  )
}

test "the survey of three routes, in two rows" with scenarios {
  expect_output(
    "--plain --survey --seed 1 bridge toll versus toll bridge versus home",
    `

        House 1: bridge toll
          Lumps: 306 aboard (30 dented, 0 streaked), 10 by the road.
          The door is on the ground floor, of all places.
          Places that differ: 258 from the neat house.

        House 2: toll bridge
          Lumps: 302 aboard (32 dented, 0 streaked), 14 by the road.
          The door is on the ground floor, of all places.
          Places that differ: 260 from the neat house, 117 from house 1.

        House 3: home
          Lumps: 316 aboard (0 dented, 0 streaked), 0 by the road.
          The door is on the ground floor, of all places.
          Places that differ: 0 from the neat house, 258 from house 1.

              HH
            ^HHH
            ^H
            ^                           ^^HHHH
          ^^^                          ^^H^HH^=
          ^^^^^^ ^                     ^^^^^^^
         ^^^^^^^^^                    ^^^^^^^
         ^^^^^^^^^^^^                ^^^^^^^^
        ^^^^^^^^^^^^^                ^^^^^^^^^^
        ^^^^^^^^^;^^^^^              ^^^^^^^^^^^^
         ^^^^^;;;#;;;^^               #^##^^^^^^^^^
          ^^;;++####+;;               #++######^^^^^^^=
           ^##++####++#^^H     =       ##+#####+^#^^^^^^^=
           ;#####%###+#^^^^^^ ===       #+##%####+#+##+#^#^
           ###o%oo%%%##;;;;;;;;===       #;;;;;;;;;;;;;;;;;;;;;;
           #;;ooooooo%%###++###===       #;;ooooooo%%###++###===
           #;;oooo%oo%%###++###===       #;;ooooooo%%###++###====
           #;;%%%%%%%%%########====     ;#;%%%%%%%%%%########====
                 #########DDDD#=;              #########DDDD#=;
                 #       #DDDD#=;              #       #DDDD#=;
                 #  -.-  #DDDD#=;              #  -.-  #DDDD#=;
                 #       #DD*D#=;              #       #DD*D#=;
                 #       #DDDD#=               #       #DDDD#=
                 #########DDDD#=               #########DDDD#=
                 #########DDDD#=               #########DDDD#=
        House 1                      House 2

                  ^^    HH
                ^^^^^^  HH
               ^^^^^^^^ HH
             ^^^^^^^^^^^^H
           ^^^^^^^^^^^^^^^^
         ^^^^^^^^^^^^^^^^^^^^
        ^^^^^^^^^^^^^^^^^^^^^^
         ####################
         ###++####++####++###
         ###++####++####++###===
         ####################====
         %%%%%%#########DDDD#=====
         %oooo%#       #DDDD#=  =
         %oooo%#  -.-  #DDDD#=  =
         %oooo%#       #DD*D#=  =
         %oooo%#       #DDDD#=====
         %%%%%%#########DDDD#= = =
         %%%%%%#########DDDD#=====
        House 3

        The end. To see it again: --seed 1 bridge toll versus toll bridge versus home

      `,
  )
}

test "backwards reverses the route just before it" with scenarios {
  with_tool(() => {
    expect named("goose versus hay toll toll versus backwards versus backwards")
      == named("goose versus hay toll toll versus toll toll hay versus hay toll toll")
    expect named("home versus backwards") == named("home versus home")
    expect typed("hay toll versus backwards versus\ngoose\n")
      == named("hay toll versus toll hay versus goose")
  })
}

test "a misplaced reordering is refused" with scenarios {
  with_tool(() => {
    expect_refused("bridge versus toll backwards", "backwards")
    expect_refused("backwards", "backwards")
    expect_refused("bridge versus backwards toll", "\"toll\" can't follow backwards")
    expect typed("backwards\nhay versus toll\nbackwards\n") == named("hay versus toll")
  })
}

test "backwards reverses the seed's choices" with scenarios {
  expect_output(
    "--plain --survey --seed 7 auto versus backwards",
    `

        House 1: roundabout toll thumb goose pothole
          Lumps: 277 aboard (63 dented, 0 streaked), 39 by the road.
          The door is on top of the house.
          Places that differ: 328 from the neat house.

        House 2: pothole goose thumb toll roundabout
          Lumps: 272 aboard (70 dented, 0 streaked), 44 by the road.
          The door is on top of the house.
          Places that differ: 322 from the neat house, 311 from house 1.

                                      DD
                                    DDD
                                     DD
                                      DD
            ^       DD^                DDDD
           ^^D        ^^                 ^^         D
         D^#^DD       ^^^                ^^^^       D
         D^^^D*       ^#^              ^^^^^;       D
         D^#^DD       ^^^           ^^^;;;;      DDDD
          ^^DDDDDDD    =^^         ;;   ^;      DD
         ^#^DD DDDD   ##=H         %   ;^     D*D
         ^#^D  DD     ##==         ;%%% ;^     DH
         #^^^         H+ H        ;;%o=^^      ;DH
         #^^^;       ;+# ^        ;;##H^^^^# #===;D ===
          ^#^;       ;H##   =      #;;;;^### ###==; ##==#
          ;^#^      ;^^^^  === =     %;;^^^### +###=;;====
          ##^+;     ;===%^^^^===    %;^^^^### #+#;;=+;;#==
         ^^####     ####=%##^^^=  ;^^^^^### +##+;;;#^;;;
        ^;;;#;    ;;% %oooo%^===  ;;^^##;## +###;+#;#===
             ;;;;;#####%ooo%^;        ;;;;#####;;#%##;
             ##       #ooo%#%;        #       #;;%%o##
          ;#%%#  -.-  #%ooo##;        #  -.-  ##;%oo%o
        ;^;#%##       #%o%%+#;        #       #+%%oooo
        ^^%%o##       #%%##++#        #       #;%oooo
        ;;%%%##########%%#+##=        #########;%oo%o
         ;;;;;;;;;;;;;;;;;;;;;;       ;;;;;;;;;;;%%;%
        House 1                   House 2

        The end. To see it again: --seed 7 roundabout toll thumb goose pothole versus pothole goose thumb toll roundabout

      `,
  )
}

test "a typed run ends with a line whose last step is a reordering" with scenarios {
  expected = `

      House 1: goose pothole
        Lumps: 290 aboard (45 dented, 0 streaked), 26 by the road.
        The door is on top of the house.
        Places that differ: 226 from the neat house.

      House 2: pothole goose
        Lumps: 290 aboard (52 dented, 0 streaked), 26 by the road.
        The door is on top of the house.
        Places that differ: 243 from the neat house, 69 from house 1.

                   DDDD                           DDDD
                   DDDD                           DDDD
                   DDDD                           DDDD
                   DD*D                           DD*D
                   DDDD                           DDDD
                   DDDD                           DDDD
                   DDDD                           DDDD
                  ^^    HH                       ^^    HH
                ^^^^^^  HH                     ^^^^^^  HH
               ^^^^^^^^ HH                    ^^^^^^^^ HH
             ^^^^^^^^^^^^H                  ^^^^;;^^^^^^H
           ^^^^^^^^^^^^^^^^               ^;;^^;  ;^^^^^^^
         ^^^^^^^^^^^^^^^^^^^^           ^^;  ;;   ;;^^^^^^^^
        ^^^^^^^^;;^^^^^^^^^^^^         ^^;          ;^^^^^^^^
         #;;;;    ;;#########====       ##;;;;    ;;########====
         %%%%%;;;;########  #=====      %%%%%%;;;;##########=====
         %oooo%#       ######=  =      #%oooo%#       ######=# =
        ;%oooo%#  -.-  ######=# =    ###%oooo%#  -.-  ####+#=##=
      ;;;%oooo%#       ##+###=#==   ####%oooo%#       #++#+#=##=#
       ##%oooo%#       ###+##=====  #+##%oooo%#       ######======
       ;;%%%%%%###########+##=====  #+##%%%%%%#########+##+#=#=#==
       ;;;;;;;;;;;;;;;;;;;;;;;;;;;   ;;;;;;;;;;;;;;;;;;;;;;;;;;;;;
      House 1                       House 2

      The end. To see it again: --seed 3 goose pothole versus pothole goose

    `
  with_tool(() => {
    result = run_command(
      "--plain --survey --seed 3",
      input: "goose\nthumb versus moat\n\nversus\nbackwards\nhay\n",
    )
    expect result.exit_code == 0 and result.stderr.contains("moat")
    expect result.stdout == (prompt() + "\n").repeat(5) + expected
  })
}

test "mildest and wildest reorder the route before them" with scenarios {
  expect_output(
    "--plain --survey --seed 1 hay stop toll bridge versus mildest versus wildest",
    `

        House 1: hay stop toll bridge
          Lumps: 299 aboard (29 dented, 60 streaked), 17 by the road.
          The door is out in front, in midair.
          Places that differ: 367 from the neat house.

        House 2: stop hay toll bridge
          Lumps: 296 aboard (43 dented, 73 streaked), 20 by the road.
          The door is on the ground floor, of all places.
          Places that differ: 319 from the neat house, 235 from house 1.

        House 3: hay toll stop bridge
          Lumps: 299 aboard (32 dented, 57 streaked), 17 by the road.
          The door is out in front, in midair.
          Places that differ: 373 from the neat house, 78 from house 1.

            ^^^^H
          ^^^^^^HH
          ^^^^^^H
         ^^^^^^
        ^^^^^^^^
        ^^""^^^^^^
        """"^"^^^^^^
         "+""""^^^^^^H
          ##+"""""^^^^^HH
          ###"##"""^"^^^^^^^^
           #+##%####+#"""""^"^
            ";;;;;;;;;;;"""";;;;
            ;;oooooooo%%""""""""D   DDDDDD""#""""
            #;;oooo%oo%%"""""""DDDDDDDD ;;#=#=#==""""
            #;;%%%%%%%%%####"" DDDD*D          =======
                  #########   DDDD                =====
                  #       #    DD                  ====
                  #  -.-  #     D                   =
                  #       #
                  #       #
                  #########
                  #########
        House 1

           ^^^^^^^H
           ^^^^^^HH
          ^^^^^^^HH
         ^^^^"^^^
        ^^^###^^#^^
        ^^^^^^^^^^"^^
        ^"""""^^"^^^^HH
         ""#"""""^^^^^^^^
         ###++""#""^""^^^^"^
          ####"#%###""+^""^^^^^
           o#%#%o#o#oo#%%##"%"""
           ;o#;;;;;;;;;;;""""""""""""""""""""""""""""
            ;#;;%%%%%%%%%####""""""  ""         """"""
              oooo%#########DDDD#                   ===
                   #       #DDDD                     ==
                   #  -.-  #DDDD
                   #       #DD*D
                   #       #DDDD
                   #########DDDD
                   #########DDDD
        House 2

            ^^^^^
          ^^^^^^HH
          ^^^^^^H
         ^^^^^^
        ^^^^^^^^
        ^^^"^^^^^^
        ^^^^^"^^^^H^
         ^#"""^^"^^^^H
          """+""""^"^^^HH
          "#"++""#""""^^^"^^^
           ######%#####"#"+^"^
            "";;;;;;;;;;;""";;;;
             #;;ooooooo%%""""""DD   DDDD"""#"="==
            #;;ooooooo%%"""""""DDDD*DDD;;D##=#=""===
           ;#;%%%%%%%%%%####""DDDDDDD#         ==="===
                  #########   DDDDD               =;""=
                  #       #     D                  =;"
                  #  -.-  #                         ;
                  #       #
                  #       #
                  #########
                  #########
        House 3

        The end. To see it again: --seed 1 hay stop toll bridge versus stop hay toll bridge versus hay toll stop bridge

      `,
  )
}

test "a search of more than six hazards is refused, and none of its typed line happens"
    with scenarios {
  with_tool(() => {
    expect_refused("bridge toll stop hay goose any any versus wildest", "wildest")
    input = "hay hay hay\nhay hay hay hay versus mildest\nversus mildest\n"
    expect typed(input) == named("hay hay hay versus hay hay hay")
    expect run_command("--survey", input: input).stderr
      == "wide-load: \"mildest\" can reorder up to 6 hazards, and not 7\n"
  })
}

test "hail leaves the house shorter, and dented on top" with scenarios {
  expect_output(
    "--plain --survey --seed 1 hail",
    `

        House 1: hail
          Lumps: 270 aboard (25 dented, 0 streaked), 46 by the road.
          The door is on the ground floor, of all places.
          Places that differ: 71 from the neat house.

                 ;;    ;;
               ;;^^;;  ^H
              ;^^^^^^; ^^
            ;;^^^^^^^^;^^
          ;;^^^^^^^^^^^^^;
        ;;################;;
        ###++####++####++###
        ###++####++####++###;
        ####################=;;
        %%%%%%#########DDDD#===;
        %oooo%#       #DDDD#=  =
        %oooo%#  -.-  #DDDD#=  =
        %oooo%#       #DD*D#=  =
        %oooo%#       #DDDD#====;
        %%%%%%#########DDDD#= = =
        %%%%%%#########DDDD#=====
        House 1

        The end. To see it again: --seed 1 hail

      `,
  )
}

test "hail may come again" with scenarios {
  expect_output(
    "--plain --survey --seed 1 Hail, then hail",
    `

        House 1: hail hail
          Lumps: 226 aboard (25 dented, 0 streaked), 90 by the road.
          The door is on the ground floor, of all places.
          Places that differ: 115 from the neat house.

                 ;;    ;;
               ;;^^;;; ^^
              ;^^^^^^^ ^^
            ;;########;##
          ;;+####++####++;
        ;;#++####++####++#;;
        ####################;
        %%%%%%#########DDDD#=;;
        %oooo%#       #DDDD#=  ;
        %oooo%#  -.-  #DDDD#=  =
        %oooo%#       #DD*D#=  =
        %oooo%#       #DDDD#====
        %%%%%%#########DDDD#= = ;
        %%%%%%#########DDDD#=====
        House 1

        The end. To see it again: --seed 1 hail hail

      `,
  )
}

test "hail is reversed like any other hazard" with scenarios {
  expect_output(
    "--plain --survey --seed 1 goose hail versus backwards",
    `

        House 1: goose hail
          Lumps: 251 aboard (48 dented, 0 streaked), 65 by the road.
          The door is on the ground floor, of all places.
          Places that differ: 113 from the neat house.

        House 2: hail goose
          Lumps: 249 aboard (48 dented, 0 streaked), 67 by the road.
          The door is on the ground floor, of all places.
          Places that differ: 115 from the neat house, 4 from house 1.

               ;;;;    ;;                   ;;    ;;
               ^^^^;;  ^H                 ;;^^;;  ^H
              ;^^^^^^; ^^                ;^^^^^^; ^^
            ;;^^^^^^^^;^^              ;;^^^^^^^^;^^
          ;;^^^;;^^^^^^^^;           ;;^^^;;^^^^^^^^;
        ;;;;##;  ;########;;       ;;;;##;  ;########;;
        #;  ;;   ;;####++###       #;  ;;   ;;####++###
        ;          ;###++###;      ;          ;###++###;
        #;;;;    ;;#########=;;    #;;;;    ;;#########=;;
        %%%%%;;;;######DDDD#===;   %%%%%;;;;######DDDD#===;
        %oooo%#       #DDDD#=  =   %oooo%#       #DDDD#=  =
        %oooo%#  -.-  #DDDD#=  =   %oooo%#  -.-  #DDDD#=  =
        %oooo%#       #DD*D#=  =   %oooo%#       #DD*D#=  =
        %oooo%#       #DDDD#====;  %oooo%#       #DDDD#====;
        %%%%%%#########DDDD#= = =  %%%%%%#########DDDD#= = =
        %%%%%%#########DDDD#=====  %%%%%%#########DDDD#=====
        House 1                    House 2

        The end. To see it again: --seed 1 goose hail versus hail goose

      `,
  )
}

test "mildest and wildest reorder hail" with scenarios {
  expect_output(
    "--plain --survey --seed 1 hail toll hay versus mildest versus wildest",
    `

        House 1: hail toll hay
          Lumps: 266 aboard (35 dented, 67 streaked), 50 by the road.
          The door is on the ground floor, of all places.
          Places that differ: 230 from the neat house.

        House 2: hay hail toll
          Lumps: 265 aboard (37 dented, 54 streaked), 51 by the road.
          The door is on the ground floor, of all places.
          Places that differ: 222 from the neat house, 79 from house 1.

        House 3: toll hail hay
          Lumps: 268 aboard (34 dented, 68 streaked), 48 by the road.
          The door is on the ground floor, of all places.
          Places that differ: 232 from the neat house, 14 from house 1.

                   ;                         ;
                ;;;^;                     ;;;^;
                ^^^^^;                    ^^^^^;
              ;;^^^^^^                  ;;"^^^^^
             ;^^#^^^^^   ;;            """"^^^^^   ;;
            ;#######^^;  ^H           """"""""^^;  ^H
           ;#++####+##^; ^^          ""+""#"""""^; ^^
          """+####++#^^;^^           ##++####+""^^;^^
        """""""""+#^^^^^; =;       ";#####%###""^^^^^;
         """"""""""""""""##;;==    ""##o%%oo%%##"""### =;=
          #;;o"""""""""""""""""""   #;;ooooooo%%"""""""===
          #;;oooo%oo"""""""""""""   #;;oooo%oo%%""""""""==;
          #;;%%%%%%%%%####"""""""   #;;%%%%%%%%%####"""""""
                #########DDDD#=;          #########DDDD#=;
                #       #DDDD#=;          #       #DDDD#=;
                #  -.-  #DDDD#=;          #  -.-  #DDDD#=;
                #       #DD*D#=;          #       #DD*D#=;
                #       #DDDD#=           #       #DDDD#=
                #########DDDD#=           #########DDDD#=
                #########DDDD#=           #########DDDD#=
        House 1                    House 2

                   ;
                 ;;^;
                ;^^^^;
              ;;^^^^^^
            ;;^^#^^^^^   ;;
           ;^#######^^;  ^H
           ##++####+##^; ^^
          """+####++#^^;^^
        """""""""+#^^^^^;   ;
         """"""""""""""""##;;;=
          #;;o"""""""""""""""""""
          #;;ooooooo"""""""""""""
         ;#;%%%%%%%%%%####""""""""
                #########DDDD#=;
                #       #DDDD#=;
                #  -.-  #DDDD#=;
                #       #DD*D#=;
                #       #DDDD#=
                #########DDDD#=
                #########DDDD#=
        House 3

        The end. To see it again: --seed 1 hail toll hay versus hay hail toll versus toll hail hay

      `,
  )
}

test "hail counts toward the five of auto, and the seed chooses as it would without it"
    with scenarios {
  expect_output(
    "--plain --survey --seed 7 hail auto",
    `

        House 1: hail roundabout toll thumb goose
          Lumps: 234 aboard (57 dented, 0 streaked), 82 by the road.
          The door is upstairs.
          Places that differ: 318 from the neat house.

                     ;
          ^          ;#
          ;;         ^#
         ;#;         #=#
         ^;;         ;#=
         ^;           #=
        ;;#          ##D
        ;;;+         ;;#=
         ^#+         D^H
         +^D;       D=D^^
         #DDD       D====%^ =;=
         #^^#;;   DD*####=%##==
          ;;#;;;  ;DDDDDD##%%##;
          ;  ;;   D;DDDDDD%o%##;
              ;     ;D%%%%o%;;==
              ;   ;;#%D%oooo%^;;=
              D;;;######%ooo%;;
               #       #ooo%#%;
               #  -.-  #%ooo##;
               #       #%o%%+#;
               #       #%%##++
               #########%%#+##
               ##############^
        House 1

        The end. To see it again: --seed 7 hail roundabout toll thumb goose

      `,
  )
}

test "the seed starts its eight again before it would choose hail" with scenarios {
  expect_output(
    "--plain --survey --seed 2 bridge toll stop hay pothole roundabout goose thumb any",
    `

        House 1: bridge toll stop hay pothole roundabout goose thumb bridge
          Lumps: 250 aboard (77 dented, 86 streaked), 66 by the road.
          The door is on top of the house.
          Places that differ: 348 from the neat house.

              DD
          ;DDDD*D
         ^^^DDD#
         ^^"^D
        ^^^^;"
        ^^^^^^;
        ^^^^^^""D
         ^^^^^^^D;D
         "^^^D"^^DDDDD
          ""^;^"^"^DD""D"""
           ^;;;^^;#;"""^D"DD"
          "";;;o^;;^;;"""""         """"""";";";"";
           ^^;;;;;;D;" ;";""%       "         =;=;
                 ##;;;;###          "
                 #       #         ""
              #^"#  -.-  #o%"     ""
            ##+^##       #"""%"  ""
            ;#+#%#       #""%"+;;"
            ###+%#########""""+;^
            +##%%;;;;;;;;;%%##+;^
        House 1

        The end. To see it again: --seed 2 bridge toll stop hay pothole roundabout goose thumb bridge

      `,
  )
}

test "the prompt lists hail last, and it may be typed" with scenarios {
  question = "  What's next?  bridge toll stop hay pothole roundabout goose thumb hail\n"
    + "  (Enter: the seed chooses one.  auto: it chooses the rest.  home: arrive.)\n"
  expected = `

      House 1: bridge hail roundabout
        Lumps: 263 aboard (40 dented, 0 streaked), 53 by the road.
        The door is upstairs.
        Places that differ: 271 from the neat house.

            ;
           ^;
        ;^^;
       ^^^;
       ^^^;;
      ^^^^^^^
        ^^^^^^
           ^^^^^=%===
             ^^====DD#####
             #;;;=###DDDDD#%
            #;;#;;+#D*DDDDD%o%
          #^#;#+DDDDDDD%%%%o%#
          ^;;;###DDDDD%D%oooo%#;;
          ;;;;###########%ooo%#==;
          ;;;;###       #ooo%#%  =
          ;^;##D#  -.-  #%ooo#%  =
          ;^;#+##       #%o%%+%  =
          ^^;++##       #%%##+##==;
          ^;#+###########%%#+## = =
          ;;#################;+;===
      House 1

      The end. To see it again: --seed 3 bridge hail roundabout

    `
  with_tool(() => {
    result = run_command("--plain --survey --seed 3", input: "bridge\nhail\n\nhome\n")
    expect result.exit_code == 0 and result.stderr == ""
    expect result.stdout == question.repeat(4) + expected
  })
}

test "hail counts toward the six of a search" with scenarios {
  with_tool(() => {
    expect_refused("--survey hail hail hail bridge toll hay goose versus mildest", "mildest")
  })
}

test "a door far out in front isn't halfway up the wall" with scenarios {
  expect_output(
    "--plain --survey --seed 1 hail stop roundabout hail roundabout hail stop",
    `

        House 1: hail stop roundabout hail roundabout hail stop
          Lumps: 179 aboard (61 dented, 0 streaked), 137 by the road.
          The door is out in front, in midair.
          Places that differ: 319 from the neat house.

                  o;;;
                  oo#;;
                   o%#+;;
                 oooo%##    #  ;;^#;;;;DD;;D;
               ;%%######DDDD##;#^;DDDDD;D;D;D;*D;
            ;;;o%%###++   D#^#;DD;         ==;;DDD
           ;#o#########   ^D#^;               ;DDD#
          ##+%#       #                        ;;D;
          ##%%#  -.-  #                         =
         ;###%#       #
         ^;##%#       #
         ;#+###########
        #;;+###########
        House 1

        The end. To see it again: --seed 1 hail stop roundabout hail roundabout hail stop

      `,
  )
}

test "a door far out in front isn't upstairs" with scenarios {
  expect_output(
    "--plain --survey --seed 1 toll stop hail stop stop",
    `

        House 1: toll stop hail stop stop
          Lumps: 253 aboard (52 dented, 0 streaked), 63 by the road.
          The door is out in front, in midair.
          Places that differ: 344 from the neat house.

                          ;;;;;
                        ^^^^^
                      ;;^^^^^;
                   ;;;^#^^^^
                ;#######^^^
               ;#++####+##
               ##++####++
            ;####%###+#^^
           ;##;%oo%%%###
           #;;ooooooo%%#+#^^#^^;^D^;D^DD^^^;D*;D
        ;;;ooooooo%%###  ^###^+^^#;D;DD;D^D;;DDDD
        #;%%%%%%%%%%###  #++###D#^         ==;;;;#
              #########  ###D#DDDD          DD=;=;;
              #       #   #DD                  =;=;D
              #  -.-  #                         ;D
              #       #
              #       #
              #########
              #########
        House 1

        The end. To see it again: --seed 1 toll stop hail stop stop

      `,
  )
}

test "a door far out in front isn't on top of the house" with scenarios {
  expect_output(
    "--plain --survey --seed 1 bridge stop bridge stop stop",
    `

        House 1: bridge stop bridge stop stop
          Lumps: 290 aboard (57 dented, 0 streaked), 26 by the road.
          The door is out in front, in midair.
          Places that differ: 287 from the neat house.

                ^^H^H^^
               ^^^HH^^#
             ^^^^HHH
            ^^^^^^^
           ^^^^^;##
         ^^^^^^^;;;
         ^^^^^^^^++^;
          ^^^^^^^^^#
        #^;^^^^^^#^
         ;^^;;^^^;^^
          #;++##;##        #^;#D^#D^;#D=+#;#D*DDD
        ##;;;;;;;;;       =;^;D+;#;DDD;D;DDD;;;;;;D
         ##########       ^D;;D;#;^         =======
         %%%%%%##########;^#;D#;DDD          ;#=====
         %oooo%#       #   D##                  ===D
         %oooo%#  -.-  #                        D=DD
         %oooo%#       #
         %oooo%#       #
         %%%%%%#########
         %%%%%%#########
        House 1

        The end. To see it again: --seed 1 bridge stop bridge stop stop

      `,
  )
}

test "a door with no wall below it is in midair, even within the porch's reach" with scenarios {
  expect_output(
    "--plain --survey --seed 2276 auto",
    `

        House 1: hay goose stop thumb bridge
          Lumps: 282 aboard (55 dented, 55 streaked), 34 by the road.
          The door is out in front, in midair.
          Places that differ: 299 from the neat house.

          H^H^^
         ^^^^H
        ^^^^
        ^^^^
        ^^^^
        "^^^^^
         "^^^^;H
          "^^;^^^^^
          ""^^^^^^^^^HHH
           "^""^;^^^^^^^^^^^
          """"""""^;""""""       ;;D
          ^#;  ""   """"""""   ;;DDDDD"D##"""""
          ;          """"""""DDDD*DDD;D;#=#=#==""""
          #;;;;    ;;#####"""DDDDD#D         =======
          %%%%%;;;;###### ^^DDDDD               =====
          %oooo%#       #  ##"D"                 ====
          %oooo%#  -.-  #                         =
          %oooo%#       #
          %oooo%#       #
          %%%%%%#########
          %%%%%%#########
        House 1

        The end. To see it again: --seed 2276 hay goose stop thumb bridge

      `,
  )
}

test "a door that hangs over the cab is in midair, though there's clay just beneath it"
    with scenarios {
  expect_output(
    "--plain --survey --seed 1 hay stop bridge roundabout thumb stop bridge",
    `

        House 1: hay stop bridge roundabout thumb stop bridge
          Lumps: 280 aboard (78 dented, 57 streaked), 36 by the road.
          The door is out in front, in midair.
          Places that differ: 359 from the neat house.

              ^H
          ^^"^^%D
         ^^;";^%
         ^^";%
        ^^^;;
        ^^^;""%
        ^^^^;%%%D
         ^^"%%oD%D#
          #"";;oDD##D"
          ^"";o;;;%%D"D#"";
           ^H^;"""";""""""""#
           #;;;"""";;;;;;;; ;;D;;;;DDDD;DD;DD*;;""""D
           ^^^^"""##%%%%o%oDDD%%o"D";         =======#
           ^^^"""#########  #%##"#DD;          =D=====
           ^^^"""#       #   +#+#                D===="
           ^^""+##  -.-  #                        #="
           ^""####       #
           ^""####       #
           ^"#############
           ""+%%%#########
        House 1

        The end. To see it again: --seed 1 hay stop bridge roundabout thumb stop bridge

      `,
  )
}

test "a door above the eaves, or in the thumb's pit, is on top of the house" with scenarios {
  expect_output(
    "--plain --survey --seed 1 pothole pothole bridge toll versus roundabout thumb",
    `

        House 1: pothole pothole bridge toll
          Lumps: 298 aboard (63 dented, 0 streaked), 18 by the road.
          The door is on top of the house.
          Places that differ: 345 from the neat house.

        House 2: roundabout thumb
          Lumps: 307 aboard (18 dented, 0 streaked), 9 by the road.
          The door is on top of the house.
          Places that differ: 283 from the neat house, 348 from house 1.

              D
              ^
              D
              *                             ^         H
             DDDD^H^                       ^^         ^^
              DD^^^H%                     ^=^         ^^^
             DD^^^^^H^                    ^#^         H=H
             D^^^;;;^^                   ^#^^         ^H=^
             D^;;^^%;;H                  ###^         H==^
           DDD^^^^^%%%^                  ###^         ^D==
           DD^;^^^^#o%;                  #^^           #D=
          DDD ^^^^#%oo%^                ^#^^          ^DD##
          DDD;^^###%ooo;        ==      #^^^^         ^^*DD
           DD ^^^##%ooo        =^^      +^^^^         =%^^^^
           DD ^^^+#%ooo%      ^==^^     #^^^^;       ;#=%##^^^
            ^;^^^###ooo%      ##=#^      ###^;       DD##%%###
             ;^^^+##o%%%     ======^     #^^^#;;   DDDDD%o%##
             ^^^#;;%%;%%H^H^H^;#;;=;   #^^##+DDDDDDD;%%%o%^===
        ^^^^#;;;;;;;;;;;;;;;;;;;;;;;;  ^^^####DDDDD%D%oooo%^===
                  ##############=;     ^^^############%ooo%^====
                  #       ######=;     ^^^####       #ooo%#%  =
                  #  -.-  ####+#=;     ^^###D#  -.-  #%ooo##  =
                  #       #++#+#=;     ^^##+##       #%o%%+#  =
                  #       ######=      ^^#++##       #%%##++^===
                  #########+##+#=      ^##+###########%%#+## = =
                  ;;;;;;;;;;;;;;;      ^###################^^===
        House 1                        House 2

        The end. To see it again: --seed 1 pothole pothole bridge toll versus roundabout thumb

      `,
  )
}

test "two stops leave the door in midair, and two tolls leave it upstairs" with scenarios {
  expect_output(
    "--plain --survey --seed 1 stop stop versus toll toll",
    `

        House 1: stop stop
          Lumps: 306 aboard (6 dented, 0 streaked), 10 by the road.
          The door is out in front, in midair.
          Places that differ: 197 from the neat house.

        House 2: toll toll
          Lumps: 310 aboard (18 dented, 0 streaked), 6 by the road.
          The door is upstairs.
          Places that differ: 360 from the neat house, 377 from house 1.

                                                                ^^
                                                                ^^   HH
                                                               ^^^   HH
                                                            ^^^^^^^^ HH
                                                            ^^^^^^^^^^H
                                                          ^^^^^^^^^^^^^^
                       ^^                                ^^^^^^^^#^^^^^^
                     ^^^^^^                             ^^^^^^^^##^^^^^^^^
                    ^^^^^^^^                           ^^^^^#^^^+#^#####^^=
                ^^^^^^^^^^^^H                          ^^#######+####++###^
              ^^^^^^^^^^^^^^^                          ##++####+#%###++###=
            ^^^^^^^^^^^^^^^^                          ^##++####+%%########==
         ^^^^^^^^^^^^^^^^^^                          ^^#####%###%%#DDD#=##==
          ################                            ###;%oo%%%%DDDDDD#=;===
          ###++####++####+D#D+######^#^#^^^=^^#^      #;;ooooooo DDDDD##=;;==
        ###++####++####++#DDDDDDD#;;;;##;#===^===     #;;oooooooDDD*DDD#==;===
        #################DDDDD*DD;         =======   ;#;%%%%%%%%DDDDDDD##==
        %%%%%%#########  DDDDDDDD           ======#         ;########
        %oooo%#       #   DDD                  ====         ;       #
        %oooo%#  -.-  #                         =           ;  -.-  #
        %oooo%#       #                                     ;       #
        %oooo%#       #                                     ;       #
        %%%%%%#########                                     ;########
        %%%%%%#########                                     ;########
        House 1                                      House 2

        The end. To see it again: --seed 1 stop stop versus toll toll

      `,
  )
}
