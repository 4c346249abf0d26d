# Notes

## Open questions
- **Is the hay cart's streak new clay?** Clay is never created, so it's taken to be a stain on the
  lumps that were already there.
- **May the door come off?** The owner has to step out of it, so it's taken that it may go anywhere
  on the house, but never to the roadside.
- **Should the whole house always be in the picture?** The crane's first frame cuts off the top of a
  tall house in nearly half of five-hazard trips (`bridge toll`), and a pothole does in about one
  in 25 (`bridge toll pothole`). It's taken that this looks like height. The alternative is to
  lift a tall house less, which would flatten the pothole's big bump.
- **May a string of clay pass behind the bridge or the thumb?** When a piece has nothing else to
  hang on by, its string runs through the prop for a frame or two (`stop bridge`). The alternative
  is to let the piece fall, which could take a whole roof, or the door.

## Rules that must always hold
1. No clay is created or lost. Every lump that set off is on the house or stuck to the roadside.
2. Whatever comes off stays stuck to the roadside.
3. The house keeps every dent and streak that it collects, each on its own lump.
4. The sleeper arrives unharmed: no clay gets into the bed, and the walls around it never open.
5. Every mishap works on the shape that the last one left, so order matters.
6. The house arrives in one piece, with its door, and the owner steps out from wherever that is.
7. The same seed and the same hazards make the same trip.
8. Each frame shows the clay as it is then, and a caption that says what became of it is true.

## Other rules
- The shape depends only on the hazards and their order. The seed chooses hazards, and places the
  thumbprints and the wobble. With no `--seed`, there's a new one for each trip.
- The seed doesn't choose a hazard again until all of the others have come up as often.
- If any hazard is named on the command line, standard input isn't read.
- The end of the input means `home`, or `auto` if there hasn't been a hazard yet.
- Capitals, commas, hyphens, "a", "the", "and", "then" and "passing" are ignored. A hazard goes by
  its name or its whole title, as in "bridge" or "low bridge". "Low" or "cart" alone is unknown.
- An unknown word, or one after `auto` or `home`, is refused. On the command line, that exits with 2
  before the first frame. In a typed line, it's reported on standard error, none of that line
  happens, and the trip goes on. Input that can't be read exits with 1.
- `--plain` has one letter for each two rows of clay, so it doesn't show every dent or streak.
- Frames stay in color in a pipe, since the color is the picture.
- A dent is a mark on a lump, and goes wherever the lump does. A later hazard may fill in a hollow.
- After each blow, a loose piece of up to 8 lumps falls to the roadside. A larger one, or one with
  any door in it, hangs on by a string. What's shoved out of the space above the truck comes off too.
- No clay gets into the cab.
- A wobble never takes a lump out of the picture. A pothole or the crane may lift the top of a tall
  house out of it for a moment, and props and letters may stand in front of clay.
- Clay that falls where some already lies piles up around it, and hides none of it.
- A streak barely shows on the door. If a hay cart would leave fewer than 6 columns of yellow on a
  worn house, it brushes the bedroom too.
- A goose's hole is only called goose-shaped if it has at least 14 of the goose's 21 lumps. If a
  bent house doesn't give a hazard its usual result, the caption says so.
- The bedroom never moves, so enough hazards wear the house down to that and the door.
- If the door has been smeared into several patches, the owner comes out of the thickest. Lumps that
  only lie near each other aren't a patch. If it's too high to step from, the crane lets him down.
