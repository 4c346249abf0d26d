# Wide Load, Soft House

A clay house rides down the highway in colored terminal frames, keeping every dent it collects,
while its owner sleeps on inside. At the end it's lowered into a row of houses exactly like the one
it used to be, and he steps out for the paper from wherever the door has ended up.

## Running it
Build it with `stet build`. It wants a terminal of at least 80 by 24, with 24-bit color.
With only 24 rows, the question between hazards pushes the picture's top line out of view.

    tmp/main                          # asks what comes next, a line at a time
    tmp/main bridge toll stop hay     # these hazards, in this order
    tmp/main hay stop toll bridge     # a different house
    tmp/main --seed 7 auto            # the seed chooses
    echo 'a low bridge, then a goose' | tmp/main --plain

| Say | And |
|-|-|
| `bridge` | a low bridge smears the roof into a quiff |
| `toll` | a toll booth squeezes the parlor upstairs. The next one takes the door |
| `stop` | a hard stop stretches the porch over the cab |
| `hay` | a passing hay cart leaves a yellow streak |
| `pothole` | the house goes up, and comes down in another order |
| `roundabout` | everything is stirred around the bed |
| `goose` | there's a goose-shaped hole |
| `thumb` | a thumb comes out of the sky, and tries to help |
| `any`, or an empty line | the seed chooses one hazard |
| `auto` | the seed brings the trip up to five hazards, and it ends |
| `home` | the trip ends |

Each hazard works on the shape that the last one left, and may come any number of times. A trip of
five takes about two minutes, and its last line says how to see it again.

`--pauses 50` halves the pauses, and `--pauses 0` leaves them out, as a pipe does by default.
`--plain`, or setting `NO_COLOR`, draws in ASCII.

## What's proved, and what's tested
These are proved, for any hazards in any order, and for any hazard that's added later:
- **No clay is created or lost.** Each lump that set off is in exactly one place, on the house or on
  the roadside, and is still its own color. There are no others.
- **It's the same clay all the way.** There's one trip, and only a hazard changes its clay. Each
  hazard starts from the shape that the last one was seen to leave, and is told nothing else, such
  as the seed.
- **Each lump keeps its dent and its streak,** and what has come off stays on the roadside, from
  each frame to the next.
- **The sleeper is unharmed.** From the start, no clay is in the bed, and no gap touches it. No clay
  gets into the cab either.
- **No piece of the door comes off,** and the spot that's picked as the doorstep is part of it.
- **The house stays in one piece** in each frame. That the neat house starts out that way is only
  tested, and so is that sticking the loose pieces back on always finishes.
- **The house that's drawn is that clay,** on the road and in its lot. Drawing it paints a pixel for
  each lump that's in shot, and none on the bed. The proof stops there: which frames are made, the
  choice of colors, where the house is put, what's drawn over it and the printing are only tested.
- **When the seed picks a hazard,** it picks one that has come up no more often than any other.

The proofs take the bed and the cab to be where src/plan.stet says. They don't show that the program
never panics or hangs, and indexes and arithmetic are checked at run time.

The rest is only tested, much of it on generated trips:
- **The picture.** Tests read the colored lines back, and look for each lump that isn't behind a
  prop or a letter, for the whole sleeper, and for each fallen lump in the place where it stuck.
  Dents are darker and streaks are yellow, and main prints the frames in order.
- **What each hazard does,** and that the caption which reports it is true, on the neat house and on
  houses that up to 39 hazards have bent.
- **Order matters:** any two hazards leave the neat house differently in the other order.
- **The arrival.** The owner is drawn at the doorstep, which isn't a crumb if there's a larger piece
  of door, and the caption says where that is.
- The counts of lumps in the captions, the heaps' labels, the sky, the wobble, the thumbprints, the
  neighbors, the pauses, reading the route, and that a seed repeats its trip.

## The code
src/plan.stet draws the neat house, src/knead.stet has the ways to work clay, and each file in
src/hazards/ is one scene made of those, by way of src/scene.stet. To add a hazard, write its scene,
list it in src/hazard.stet and in the help in src/main.stet, and say in src/hazard.tests what it does
to a bent house.
