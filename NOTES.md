# Notes

## Open questions
- **For the toll booth's "More of the", are a part's "lumps aboard" those before the booth, or after
  it?** They're taken to be those before it, including any that it then knocks off, and for the
  wall, the bedroom's. Counting only those that stay on would change a few reports that are close to
  half, such as `hail roundabout pothole toll`, from "The roof" to "More of the roof".

## Rules that must always hold
1. No clay is created or lost. Every lump that set off is on the house or stuck to the roadside.
2. Whatever comes off stays stuck to the roadside.
3. The house keeps every dent and streak that it collects, each on its own lump.
4. The sleeper arrives unharmed: no clay gets into the bed, and the walls around it never open.
5. Every mishap works on the shape that the last one left, so order matters.
6. The house arrives in one piece, with its door, and the owner steps out from wherever that is.
7. The same seed and the same hazards make the same trip.
8. Each frame shows the clay as it is then, and a caption that says what became of it is true.
9. Each surveyed house is, lump for lump, the one that its route delivers alone. No clay passes
   between houses.
10. No order of the same hazards is milder than `mildest`, or wilder than `wildest`.
11. Each trip plays frame for frame as it would alone. A single trip without `--survey` prints only
    its prompts, its frames and the last line.
12. Apart from what then comes loose, hail takes no more than a tenth of any column, rounded up.
13. Viewers keep their seeds. The seed never chooses hail, and picks among the other eight as if any
    hail weren't there. A run keeps its hazards, clay, pictures and pauses from one version to the
    next. It keeps its captions too, unless one isn't true, since rule 8 outranks this one.

## Other rules
- The shape depends only on the hazards and their order. The seed chooses hazards, and places the
  thumbprints and the wobble. With no `--seed`, there's a new one for each run, which all of its
  routes share.
- The seed doesn't choose a hazard again until the rest of its eight have come up as often.
- If any hazard is named on the command line, standard input isn't read.
- The end of the input means `home`, or `auto` if this truck has met no hazard.
- A typed line may begin or end with `versus`. The run ends with a line whose last step is `auto`,
  `home`, `backwards`, `mildest` or `wildest`.
- Capitals, commas, hyphens, "a", "the", "and", "then" and "passing" are ignored. A hazard goes by
  its name or its whole title, as in "bridge" or "low bridge". "Low" or "cart" alone is unknown.
- These words are refused, by name: an unknown one; any but `versus` after `auto`, `home`,
  `backwards`, `mildest` or `wildest`; one of those last three that doesn't begin a later route;
  `mildest` or `wildest` after more than six hazards, counting repeats and the seed's choices; and a
  `versus` that ends an empty route or the command line. `home` alone isn't an empty route, and
  reordering it gives `home`.
- On the command line, a refusal exits with 2 before the first frame. In a typed line, it's reported
  on standard error, none of that line happens, and the trip goes on. Input that can't be read
  exits with 1.
- A `--plain` frame has one letter for each two rows of clay, so it doesn't show every dent or
  streak. A plain survey picture has a letter for each lump.
- The survey counts a dent or a streak on the door, though the door keeps its plain letters, so that
  such a mark isn't a place that differs.
- The survey's pictures have two columns before each, and fill each row in order, up to the width
  that the terminal has then. That's 78 in a pipe, or if the terminal doesn't say. A label that's
  wider than its house is given the room that it needs.
- A colored survey picture's lawn lies behind its lowest rows, where a squat house may hide it.
- Frames stay in color in a pipe, since the color is the picture.
- A dent is a mark on a lump, and goes wherever the lump does. A later hazard may fill in a hollow.
- After each blow, a loose piece of up to 8 lumps falls to the roadside. A larger one, or one with
  any door in it, hangs on by a string. What's shoved out of the space above the truck comes off too.
- A string may pass behind a prop, such as the bridge or the thumb.
- The door may go anywhere on the house, but never comes off.
- No clay gets into the cab.
- A wobble never takes a lump out of the picture. A pothole or the crane may lift the top of a tall
  house out of it for a moment, and props and letters may stand in front of clay.
- Clay that falls where some already lies piles up around it, and hides none of it.
- A streak is a stain, and not new clay. It barely shows on the door. If a hay cart would leave
  fewer than 6 columns of yellow on a worn house, it brushes the bedroom too.
- If a bent house doesn't give a hazard its usual result, the caption says so.
- Three captions stay, though a viewer may doubt them: "The door is now upstairs." when its thickest
  patch isn't, "on top of the house" in the thumb's pit, and the thumb's look at a porch that has
  come off.
- Door and bedroom count as lumps of their column in a hailstorm, and stay. A stone takes the rest
  of the top tenth, even from under door, and nothing lower.
- Hail dents the highest lump that's left in each column before any loose piece falls or is strung
  back on. The house is only called shorter all over if, after that, every column is lower than it
  was. Otherwise it's shorter in places, or no shorter.
- The bedroom never moves, so enough hazards wear the house down to that and the door.
- If the door has been smeared into several patches, the owner comes out of the thickest. Lumps that
  only lie near each other aren't a patch. If it's too high to step from, the crane lets him down.
