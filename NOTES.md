# Notes

## Open questions for the owner
- **What does the gauge really write?** SPEC.md names no format. The program reads text, with a
  reading in whole newtons on each line.
- **What are this horse's limits and required rests?** SPEC.md leaves them to the owner, so the
  program has no defaults for them, and refuses to run until they're written down.

## Rules that must always hold
1. Force totals and peak positions are exactly those that a plain version finds.
2. No planned load takes more force than my limits allow at its predicted drag, either to start it
   or to keep it moving.
3. A rest that I require is never shortened. If the day is too short, it gets fewer loads.
4. A log that's too heavy for the horse is listed separately, and is never in a load.
5. Every waiting log is in the plan exactly once: in a load, too heavy, or left for another day.
6. No reading above my limits is left out of the workload, or counted twice.
7. Ground that the horse hasn't tried on a trail is never taken to be easier than ground that it has.
