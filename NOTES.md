# Notes

## Rules that must always hold
1. No clay is created or lost. Every lump that set off is on the house, or has come off and stays
   stuck to the roadside.
2. The house keeps every dent and streak that it collects. Each is a mark on one lump, and goes
   wherever that lump does.
3. The sleeper arrives unharmed: no clay gets into the bed, and the walls around it never open.
4. Every mishap works on the shape that the last one left, so order matters.
5. The house arrives in one piece. Its door may go anywhere on it but never comes off, and the owner
   steps out from wherever that is.
6. Each frame shows the clay as it is then, and a caption that says what became of it is true. If a
   bent house doesn't give a hazard its usual result, the caption says so.
7. No route affects another. Each trip plays frame for frame as it would alone, and each surveyed
   house is, lump for lump, the one that its route delivers alone.
8. No order of the same hazards is milder than `mildest`, or wilder than `wildest`.
9. Apart from what then comes loose, hail takes no more than a tenth of any column, rounded up.
10. Viewers keep their seeds. The same seed and the same words make the same trip, with the same
    hazards, clay, pictures and pauses, from one version to the next. So the seed never chooses
    hail, and picks among the other eight as if any hail weren't there. A trip keeps its captions
    too, unless one isn't true, since rule 6 outranks this one.

## Other rules

### Asking for a trip
- If any hazard is named on the command line, standard input isn't read.
- Capitals, commas, hyphens, "a", "the", "and", "then" and "passing" are ignored. A hazard goes by
  its name or its whole title, as in "bridge" or "low bridge". "Low" or "cart" alone is unknown.
- An unknown word is refused, and so is any word but `versus` after `auto` or `home`.
- `home` alone isn't an empty route, and reordering it gives `home`.
- A refusal names the word. On the command line, it exits with 2 before the first frame. In a typed
  line, it's reported on standard error, none of that line happens, and the trip goes on.
- Input that can't be read exits with 1.

### The clay
- After each blow, a loose piece of up to 8 lumps falls to the roadside. A larger one, or one with
  any door in it, hangs on by a string. What's shoved out of the space above the truck comes off too.
- A later hazard may fill in a hollow, though its lumps stay dented.
- The bedroom never moves, so enough hazards wear the house down to that and the door.
- A streak is a stain, and not new clay. It barely shows on the door. If a hay cart would leave
  fewer than 6 columns of yellow on a worn house, it brushes the bedroom too.
- Door and bedroom count as lumps of their column in a hailstorm. A stone takes the rest of the top
  tenth, even from under door, and nothing lower. It dents the highest lump that's left before any
  loose piece falls or is strung back on.
- If the door has been smeared into several patches, the owner comes out of the thickest. Lumps that
  only lie near each other aren't a patch. If it's too high to step from, the crane lets him down.

### The frames
- Frames stay in color in a pipe, since the color is the picture.
- A `--plain` frame has one letter for each two rows of clay, so it doesn't show every dent or
  streak.
- A wobble never takes a lump out of the picture. A pothole or the crane may lift the top of a tall
  house out of it for a moment, and props and letters may stand in front of clay.
- A string may pass behind a prop, such as the bridge or the thumb.
- Clay that falls where some already lies piles up around it, and hides none of it.

### The survey
- The survey counts a dent or a streak on the door, though the door keeps its plain letters, so that
  such a mark isn't a place that differs.
- The pictures have two columns before each, and fill each row in order, up to the width that the
  terminal has then, or 78 if it doesn't say. A label that's wider than its house is given the room
  that it needs.
- A colored picture's lawn lies behind its lowest rows, where a squat house may hide it.
