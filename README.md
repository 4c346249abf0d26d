# Wide Load, Soft House

A clay house rides down the highway in colored terminal frames, keeping every dent it collects,
while its owner sleeps on inside. At the end it's lowered into a row of houses exactly like the one
it used to be, and he steps out for the paper from wherever the door has ended up.

## Running it
Build it with `stet build`. It wants a terminal of at least 80 by 24, with 24-bit color.

    tmp/main                          # asks what comes next, a line at a time
    tmp/main bridge toll stop hay     # these hazards, in this order
    tmp/main hay stop toll bridge     # a different house
    tmp/main --seed 7 auto            # the seed chooses
    echo 'a low bridge, then a goose' | tmp/main --plain

| Say | And |
|-|-|
| `bridge` | a low bridge smears the roof into a quiff |
| `toll` | a toll booth squeezes the parlor upstairs. The next one takes the door |
| `stop` | a hard stop stretches the porch over the cab |
| `hay` | a passing hay cart leaves a yellow streak |
| `pothole` | the house goes up, and comes down in another order |
| `roundabout` | everything is stirred around the bed |
| `goose` | there's a goose-shaped hole |
| `thumb` | a thumb comes out of the sky, and tries to help |
| `any`, or an empty line | the seed chooses one hazard |
| `auto` | the seed brings the trip up to five hazards, and it ends |
| `home` | the trip ends |

Each hazard works on the shape that the last one left, and may come any number of times. A trip of
five takes about two minutes, and its last line says how to see it again.

`--pauses 50` halves the pauses, and `--pauses 0` leaves them out, as a pipe does by default.
`--plain`, or setting `NO_COLOR`, draws in ASCII.

## What's proved, and what's tested
Only src/clay.stet can change a lump of clay, and these are proved there:
- **No clay is created or lost.** For each color, the lumps on the house and on the roadside add up
  to what the house was built with.
- **The sleeper is unharmed.** No clay gets into the bed, and the walls around it never open. That
  the house starts out that way is checked at run time.
- **No piece of the door comes off.**
- **No operation on the clay takes anything back from the roadside,** or lowers the number of dented
  or streaked lumps, counting those that have come off. That a trip carries the same clay from one
  hazard to the next is only tested.

The rest is only tested, much of it on generated trips: what each hazard does, that any two
hazards leave the neat house differently in the other order, that the house stays in one piece,
that the sleeper is seen in every frame on the road, that the owner steps out where the door is, and
that a seed repeats its trip. Indexes and arithmetic are checked at run time.

## The code
src/plan.stet draws the neat house, src/knead.stet has the ways to work clay, and each file in
src/hazards/ is one scene made of those. To add a hazard, write its scene, and list it in
src/hazard.stet and in the help in src/main.stet.
