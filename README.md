# Wide Load, Soft House

This is a short cartoon that plays in your terminal. A clay house rides down the highway on a truck,
keeping every dent it collects, while its owner sleeps on inside. You choose the hazards that it
meets, or let a seed choose them. At the end it's lowered into a row of houses exactly like the one
it used to be, and he steps out for the paper from wherever the door has ended up.

## Running a trip
Build the program, and then send the house under a low bridge and through a toll booth:

    stet build
    tmp/main --plain --seed 1 bridge toll

The trip prints a frame at a time, with a pause after each. This one comes just after the bridge:

                    ^^^HHH
                   ^^^^HHH
    ::            ^^^^^^
    BB            ^^^^^^^^^^
    BB              ^^^^^^^^^^^^^^^H
    O"               #^^^^^^^^^^^^^^^^^;;
                     ###++####++####++###===
                     ##############z#####===== MMM     MM
                     %oooo%#:x-.-~z#DDDD#=  =  MMM oo    M
                     %oooo%#~~~~~~~#DD*D#===== MMMMMMMMMMMMMM
                     %%%%%%#########DDDD#===== MMMMMMMMMMMMM"
               ==OOO===OOO==== WIDE LOAD ======MMMMMMMOOOMMM-
                OO-OO OO-OO                    ------OO-OO---
                OOOOO OOOOO                          OOOOO
     ,     ,     ,     ,     ,     ,     ,     ,     ,     ,     ,     ,     ,
                       ^^^^^
      The roof is now a quiff.
      Inside, the owner dreams that he is at the barber's.

The last line says how to see the same trip again:

      The end. To see it again: --seed 1 bridge toll

Leave out `--plain` to see it in color, which needs a terminal of at least 80 by 24 with 24-bit
color. If you name no hazards, the program asks what comes next as the truck goes along. With only
24 rows, that question pushes the picture's top line out of view. Here are more ways to run it:

    tmp/main                                 # asks what comes next, a line at a time
    tmp/main bridge toll stop hay            # these hazards, in this order
    tmp/main hay stop toll bridge            # a different house
    tmp/main --seed 7 auto                   # the seed chooses
    tmp/main bridge toll versus toll bridge  # both trips, and then both houses
    tmp/main --survey auto versus wildest    # just the houses
    echo 'a low bridge, then a goose' | tmp/main --plain

### The words of a route
You can give these on the command line, or type them when you're asked.

| If you say | Then |
|-|-|
| `bridge` | a low bridge smears the roof into a quiff |
| `toll` | a toll booth squeezes the parlor upstairs. The next one takes the door |
| `stop` | a hard stop stretches the porch over the cab |
| `hay` | a passing hay cart leaves a yellow streak |
| `pothole` | the house goes up, and comes down in another order |
| `roundabout` | everything is stirred around the bed |
| `goose` | there's a goose-shaped hole |
| `thumb` | a thumb comes out of the sky, and tries to help |
| `hail` | the house is a little shorter all over. The seed never chooses this one |
| `any`, or an empty line | the seed chooses one hazard |
| `auto` | the seed brings the trip up to five hazards, and it ends |
| `home` | the trip ends |
| `versus` | the trip ends, and another truck sets off |
| `backwards` | this truck meets the previous one's hazards in reverse |
| `mildest` | it meets them in the order whose house differs from the neat one in the fewest places |
| `wildest` | it meets them in the order whose house differs in the most |

Each hazard works on the shape that the last one left, and may come any number of times. A trip of
five takes about two minutes.

In a hailstorm, a stone falls on each column of the house at once. It knocks off the top tenth of
that column's lumps, rounded up and not counting gaps, and dents the highest that's left. The door
and the bedroom stay on. Any piece that this cuts loose then falls off or is strung back on, so a
column may end up losing more. Hail counts toward the five of `auto` and the six of `mildest` and
`wildest`, but the seed picks as if it weren't there: `hail auto` is hail, and then the first four
hazards of `auto`.

The seed chooses hazards, and places the thumbprints and the wobble. The house's shape depends only
on the hazards and their order. With no `--seed`, each run gets a new seed.

`--pauses 50` halves the pauses, and `--pauses 0` leaves them out, as a pipe does by default.
`--plain`, or setting `NO_COLOR`, draws in ASCII.

## Comparing routes
`versus` ends one route and starts another, and may follow `auto` or `home`. Each route starts with
a neat house and the same seed, and its trip plays just as it would alone. The last line comes once,
and spells out every route.

`backwards`, `mildest` and `wildest` are each a whole route after the first, so they come straight
after `versus`, and only `versus` may follow them. They reorder what the previous route met,
including the seed's choices. `mildest` and `wildest` try every order of up to six hazards, which
can take a few seconds, and refuse more. A tie goes to the order that's first alphabetically.
A `versus` that ends an empty route, or the command line, is refused.

Typed lines take the same words. A line may begin or end with `versus`. If it ends with it, you're
then asked about the next truck. The run ends with a line whose last step is `auto`, `home` or one
of the three reorderings. The end of the input means `home`, or `auto` if this truck has met no
hazard.

If there are several routes, a survey follows their trips. `--survey` leaves out the frames and the
pauses, keeps any prompts, and prints the survey even for one route. Each house gets an entry:

    House 2: toll bridge
      Lumps: 302 aboard (32 dented, 0 streaked), 14 by the road.
      The door is on the ground floor, of all places.
      Places that differ: 260 from the neat house, 117 from house 1.

A lump may be both dented and streaked. Two houses differ in a place if their plain pictures, with
the beds lined up, have different characters there, counting a blank.

Then come the pictures, side by side, with as many in a row as fit the terminal (78 columns in a
pipe), and always at least one. A plain one has a line for each row of clay, so every lump shows:
`;` is a dent, and `"` a streak. A colored one has two rows to a line, in full daylight.

## What the captions say of a bent house
A hazard doesn't always get its usual result from a house that's already bent. These limits decide
what the caption says then. Upstairs is anywhere above the bedroom's ceiling.
- **The door** is "in midair" if its doorstep is too high to step from, which is more than two rows
  up, and has no clay below it but door. Such a high doorstep is also in midair if its column has no
  clay in the house's bottom row, and it's either further forward than the neat house's porch
  reaches, or would otherwise be "halfway up the wall". The arrival and the survey say the same.
- **A goose-shaped hole** needs at least 14 of the goose's 21 lumps gone, and clay in at least 15 of
  the 23 places that touch the goose by a side, in the frame that reports it. Otherwise the caption
  says "There is a piece missing".
- **A toll booth** that moves nothing that's still aboard says "It was only the mirrors.", or "It
  was mostly the mirrors." if a lump has come off.
- **A part that a toll booth sends upstairs** is "More of the" part if at least half of it was
  upstairs already. That counts the part's lumps that were aboard before the booth, with the
  bedroom's walls. Otherwise it's "The" part if at least half of it is upstairs now, and "Some of
  the" part if less is. That choice counts the lumps aboard after the booth, without the bedroom's
  walls.
- **A quiff** needs at least 10 of the lumps that the bridge scraped to be still aboard, in the
  frame that reports it. Otherwise the caption says "There isn't enough left for a quiff.", unless
  there was nothing to hit.
- **A roundabout** that moves any clay only says "Everything has gone around but the bed." if the
  houses before and after it differ in at least 20 places, as the survey counts them. Otherwise it
  says "Not much has gone around but the truck."
- **Hail** only leaves the house "shorter all over" if every column is lower than it was, once any
  loose pieces have fallen or been strung back on. Otherwise it's "shorter in places", or "no
  shorter".

## What's proved, and what's tested
These are proved, for any hazards in any order, and for any hazard that's added later:
- **No clay is created or lost.** Each lump that set off is in exactly one place, on the house or on
  the roadside, and is still its own color. There are no others.
- **It's the same clay all the way.** A route has one trip, and only a hazard changes its clay. Each
  hazard starts from the shape that the last one was seen to leave, and is told nothing else, such
  as the seed.
- **Each lump keeps its dent and its streak,** and what has come off stays on the roadside, from
  each frame to the next.
- **The sleeper is unharmed.** No clay is ever in the bed, and the walls around it never open. No
  clay gets into the cab either.
- **No piece of the door comes off,** and the spot that's picked as the doorstep is part of it.
- **A doorstep is never "halfway up the wall" without clay in the bottom row of its column,** and
  one that's over the cab is never "upstairs" or "on top of the house". The rest of what's said of
  the door is only tested.
- **The house stays in one piece** in each frame. That the neat house starts out that way is only
  tested.
- **The house that's drawn is that clay,** on the road and in its lot. In color, each lump that's
  in shot gets a pixel, and none is painted on the bed. The rest of what you see is only tested: the
  letters of `--plain`, the choice of colors, where the house is put, what's drawn over it, and
  which frames are printed.
- **Hailstones take no more than a tenth of any column,** rounded up, apart from what then comes
  loose. They take the whole top tenth but for any door or bedroom, and the highest lump that's left
  has a dent. That's proved of one fall of stones. It's only tested that `hail` is exactly one fall,
  that it dents nothing else, and what becomes of the loose pieces.
- **The seed never picks hail.** Of the other eight hazards, it picks one that this truck has met
  least often. That hail has no effect on which one it picks is only tested.
- **Each house that's given to the survey is its own route's.** It's what that route's hazards make
  of a neat house, lump for lump, whatever the other trucks met. That the seed picks the same
  hazards as it would for that route alone is only tested.
- **No order of the same hazards is milder than `mildest`, or wilder than `wildest`,** and those two
  and `backwards` neither add a hazard nor drop one. It's only tested that they start from the
  previous route, that the places that differ are counted correctly, and which order wins a tie.

The proofs take the bed and the cab to be where src/plan.stet says. They don't show that the program
never panics or hangs, and indexes and arithmetic are checked at run time.

The rest is only tested, much of it on generated trips:
- **The picture shows the clay.** Tests read the colored lines back, and look for each lump that
  isn't behind a prop or a letter, for the whole sleeper, and for each fallen lump in the place
  where it stuck. Dents are darker and streaks are yellow, and main prints the frames in order.
- **Each hazard does what it's meant to,** and its caption is true, on the neat house and on
  houses that up to 39 hazards have bent. Hail is compared with a slow model, lump for lump. Each of
  the captions' limits is tried from both sides.
- **Old seeds still work:** a few whole trips and surveys are pinned, byte for byte.
- **Order matters:** any two hazards leave the neat house differently in the other order.
- **The owner comes out of his door.** He is drawn at the doorstep, which isn't a crumb if there's a
  larger piece of door, and the caption says where that is.
- **The survey is accurate.** Tests read its plain and colored pictures back, look for each lump,
  and count the places that differ from what's printed. Its layout, its counts and the refusals are
  tested too, and so is that each trip prints as it would alone.
- Tests also cover the counts of lumps in the captions, the heaps' labels, the sky, the wobble, the
  thumbprints, the neighbors, the pauses, reading the route, and that a seed repeats its trip.

## The code
- src/plan.stet draws the neat house, and names its landmarks, such as the bedroom and upstairs.
- src/clay.stet holds the lumps, and src/knead.stet has the general ways to work them. The shapes
  that they're poured into are in src/molds.stet, and what hail does is in src/hailstones.stet.
- Each .stet file in src/hazards/ plays one scene, by way of src/scene.stet. If it can turn out in
  several ways, its `report` chooses the words.
- src/trip.stet and src/arrival.stet make the frames, and src/house.stet draws the clay in them.
- src/route.stet reads a route, and src/order.stet reorders one.
- src/survey.stet lays out the survey, and src/portrait.stet draws each of its houses.

A module's tests are beside it. src/hazard.tests runs every hazard's own check along many routes.
src/golden.tests compares whole surveys with the files in src/golden/, so a new case is one file and
a short test. To check a change, run `stet prove --thorough` and `stet test --thorough --scripts`.

To add a hazard, write its scene, and list it in src/hazard.stet and in the help in src/main.stet.
Say in its own .tests file what it does to a bent house, and call that from `expect_true_story` in
src/hazard.tests. The seed has its own list in src/route.stet, and changing that changes every
seed's trip.
