# Notes

## Open questions
- **Is the hay cart's streak new clay?** Clay is never created, so it's taken to be a stain on the
  lumps that were already there.
- **May the door come off?** The owner has to step out of it, so it's taken that it may go anywhere
  on the house, but never to the roadside.

## Rules that must always hold
1. No clay is created or lost. Every lump that set off is on the house or stuck to the roadside.
2. Whatever comes off stays stuck to the roadside.
3. The house keeps every dent that it collects.
4. The sleeper arrives unharmed: no clay gets into the bed, and the walls around it never open.
5. Every mishap works on the shape that the last one left, so order matters.
6. The house arrives in one piece, with its door, and the owner steps out from wherever that is.
7. The same seed and the same hazards make the same trip.
