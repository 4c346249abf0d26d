# Reviews

## 2027-01-06, of c505c27
Three bugs, all of them captions that aren't true of a bent house. NOTES.md rules that out: "a
caption that says what became of it is true" (rule 8), and "If a bent house doesn't give a hazard
its usual result, the caption says so." No clay was lost, and nothing panicked or hung.

### Bugs
1. **"There is a goose-shaped hole in the roof", with no hole.**
   - Input: `tmp/main --plain --seed 1 pothole hail goose goose`. Add `--survey` to see every lump.
   - Right answer: some other report for the second goose, such as "There is a piece missing from
     the roof." The roof that it flew through is gone, and the first goose's hole has gone with it.
     Of the 23 places around the goose's outline, 2 have clay.
   - What it did: it said "There is a goose-shaped hole in the roof", under this.

                         DD
                       DDDD
                       DDDD
                       DD D
                       D *D
                       DDDD
                       DDDD
                       ;  DD
                           DD
                            ;;
                            ^H
                          ; ^^
                 ;;       ;;^^
             ;;;;;          ;^;;;
             #####;;;;    ;;#####;

   - It doesn't need hail. The last goose of `goose goose goose goose goose` gets the same caption,
     with clay in 1 of the 23 places.
2. **"The wall is now a quiff", of one lump.**
   - Input: `tmp/main --plain --seed 1 hail hail hail hail bridge hail bridge`.
   - Right answer: "There isn't enough left for a quiff." The house is flat on top but for one lump,
     both before the second bridge and after it.
   - What it did: it moved that lump eight columns forward, and said "The wall is now a quiff."
3. **"Everything has gone around but the bed", when next to nothing has moved.**
   - Input: `tmp/main --plain --seed 1 hail hay hail hail hail stop hail hail hail hay stop hail
     hail roundabout`.
   - Right answer: "Only the truck has gone around", or the like. The survey's pictures before and
     after the roundabout differ in just 4 places: three in the top row, out over the cab, and one
     where a dented lump has given way to door.
   - What it did: it said "Everything has gone around but the bed."

### For the owner to decide
- **May a false caption be put right in a run without hail?** Rule 13 says that such a run prints
  exactly as before, and rule 8 says that its captions are true. The five geese in bug 1 can't
  keep both.
- **A column can lose much more than a tenth in a hailstorm,** once loose pieces have fallen or been
  strung back on. In `stop hail`, the end of the porch over the cab goes altogether. In `thumb toll
  thumb hail`, one column loses 6 of its 15 lumps. The ticket allows it.
- **The door both stops stones and lets them through,** which is the open question in NOTES.md. In
  `pothole bridge hail`, columns with enough door on top lose nothing, while in others a hole opens
  beneath an untouched piece of door.

### What was tried, and found right
- 3,423 random routes of 5 to 20 hazards, played in full and surveyed after each hazard. The lumps
  add up to 316, the house is one piece with its whole door, the count of places that differ matches
  the pictures, the heaps' labels stay apart, and no line of a plain frame is over 80 columns.
- Each hail on those routes, against a separate model written from the ticket. It matched letter for
  letter wherever no piece had to be strung back on, and where one had, no extra lump came off.
- 100 runs without hail against the build from before it, which printed the same, and 100 mixes of
  `hail` and `any`, in which hail didn't change the seed's picks.
- `mildest` and `wildest` against every order of four routes with hail, of four to six hazards.
  The two searches of six took 1.4 s together.
- The largest and smallest seeds, misplaced words, CR LF, a byte-order mark, NUL, bytes that aren't
  UTF-8, a 50 MB line, a closed input, a folder as input, a full disk, and piping it into itself.
- Surveys on terminals of 0 to 200 columns, Ctrl-D after `versus`, and 20,000 hazards (35 s).

The colored frames weren't looked at, only compared with the old build's.

## 2027-01-06, of 3fac51d
The code is the same as in the review above, so its three bugs still stand. This one looked at the
colored frames, the arrival, the pauses, and the captions that it hadn't questioned. One more bug.

### Bugs
1. **A door that hangs far out in front is said to be "halfway up the wall", "upstairs" or "on top
   of the house".** NOTES.md rule 8 says that a caption is true, and README.md says that this one
   says where the doorstep is. The survey's "The door is …" has the same words.
   - Input: `tmp/main --seed 1 hail stop roundabout hail roundabout hail stop`. Add `--plain
     --survey` for the picture below.
   - Right answer: "It is out in front, in midair", as it says after `stop stop`. The doorstep is at
     the far end of what was stretched over the cab, 25 columns from the house's front wall, and
     nothing there reaches the ground.
   - What it did: it said "It is halfway up the wall", and drew the owner coming out in the air, in
     front of the neighbor's house.

                   o;;;
                   oo#;;
                    o%#+;;
                  oooo%##    #  ;;^#;;;;DD;;D;
                ;%%######DDDD##;#^;DDDDD;D;D;D;*D;
             ;;;o%%###++   D#^#;DD;         ==;;DDD
            ;#o#########   ^D#^;               ;DDD#
           ##+%#       #                        ;;D;
           ##%%#  -.-  #                         =
          ;###%#       #
          ^;##%#       #
          ;#+###########
         #;;+###########

   - `toll stop hail stop stop` says "upstairs" of a doorstep that's 24 columns out.
   - It doesn't need hail. `bridge stop bridge stop stop` says "on top of the house" of one that's
     23 columns out, and ten rows below the top. The seed can get there by itself, less far out:
     `--seed 2276 auto` says "halfway up the wall". So the question above about rule 13 applies here.

### For the owner to decide
Each of these captions can be defended, but a viewer may take it for a mistake.
- **"It was only the mirrors"**, in `toll toll toll`, is followed at once by "3 lumps stay behind".
  They come off the porch, which by then is above the booths.
- **"The door is now upstairs"**, in `hay roundabout hay roundabout toll`, is the last hazard's
  report, and then the owner opens it "on the ground floor". Most of the door is upstairs, but its
  thickest patch isn't.
- **"On top of the house"**, in `roundabout thumb`, is the bottom of the thumb's pit. The doorstep is
  level with the top of the bedroom, and the house rises 15 rows higher.
- **"It has another look at the porch"** is said when the last two lumps of porch are by the road,
  for the last thumb of `stop hail thumb stop thumb stop hail hail hail thumb thumb`.

### What was tried, and found right
- The colored frames, as images: nearly all of two trips that have the nine hazards between them,
  five more arrivals, hail on a tall house, a survey, and the last look with nine heaps and with
  thirty hails in one.
- All 66,429 routes of one to five hazards, and 4,000 random ones of 30, through a throwaway caller
  that printed each hazard's captions and lumps. None panicked or hung. After every hard stop there
  was clay over the driver, after every hay cart at least 6 lumps were yellow, and hail never made
  the house taller. All that's reported above was then seen in the built program.
- The pauses, by the clock. `--seed 7 auto` takes 115 s on a terminal. In a pipe with `--pauses 20`,
  each frame comes out before its pause.
- Answering each prompt only once it has appeared, through a pipe and on a terminal, with a refused
  line, `versus` alone, `wildest versus`, and Ctrl-D in the middle of a line.
- A negative seed and the last line that repeats it, `--pauses` out of range, a repeated option, a
  command line of only "the", reordering `home` three times, and six hails before `auto`.
