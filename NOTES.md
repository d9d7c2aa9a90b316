# Notes

## Rules that must always hold
1. Force totals, peak positions, and each pull's hardest stretch and its position, are exactly those that a
   plain version finds.
2. No reading above my limits is missing from the workload, or counted twice.
3. However long the horse leans in, a starting peak is never below its pull's mean taut force, or any
   reading in its first 3 s.
4. No pull counts in two hauls.
5. A haul that's quicker than 3 m a second never counts as measured.
6. No planned load weighs more than `heaviest_load_kg`, or takes more force than my limits allow at its
   predicted drag, either to start it or to keep it moving.
7. A plan never counts on an easier drag or a quicker haul than any of the trail's last five on that ground.
8. Among the hauls that count for its trail and ground, no load would pass my sustained limit at the drag of
   any long pull, or any stretch after a start. Nor would it pass my starting limit at the drag of any reading
   in one that's left out.
9. Ground that the horse hasn't tried on a trail is never taken to be easier than ground that it has.
10. A rest that I require is never shortened. If the day is too short, it gets fewer loads.
11. Every waiting log is in the plan exactly once: in a load, too heavy, or left for another day. One that's
    too heavy for the horse is listed separately, and is never in a load.
12. Setting `stretch_s` never raises a trail's load limit, or gives a load fewer breathers.
13. With `start_time`, every planned load has exactly one time, and the loads set off in the order in which
    they're printed.
14. No row of my notes that has something in it is lost without a refusal.

## Other rules
These are the rules that neither SPEC.md nor README.md gives.

### Files
- The limits on force and working time, and the required rests, have no defaults.
- `heaviest_load_kg` is a whole number from 1 to 10000, and `stretch_s` is a whole number too. `start_time` is
  from 00:00 to 23:59, with one or two digits of hours and two of minutes.
- Hidden files in readings/ and blank lines among the readings are ignored.
- A CSV line that's ignored may be above or below the header. It has no say in which separator the file uses,
  but counts in line numbers. A row whose cells are all blank, such as `"",""`, is ignored too. A file with no
  header is refused.
- A lone CR in a cell is a line break, and the header may not have one either. The line on which that row
  begins is named, ahead of any other mistake in the file.
- Times have no time zone. A noted haul can't pass midnight, and hauls that overlap are refused.
- Grounds are printed in lower case, with a comma below ș and ț. Trails are printed as in trails.csv, and logs
  as in waiting.csv.

### Pulls and days
- A pull never spans two files.
- A force total is the sum of the taut readings divided by the rate, to the nearest 0.001 N·s a pull.
- Mean forces are rounded up to whole newtons, and weights to whole kilograms.
- A pull's hardest stretch has the greatest sum of those wholly after its start. A haul's has the highest
  force of its pulls' hardest. Of equal stretches or peaks, the first counts.
- A reading that equals a limit isn't above it. Time above a limit is printed rounded up.
- A day's resting time is all the time between its pulls, including walking back and time when the gauge was
  off. A day with no pulls isn't listed.

### Hauls and drag
- A pull belongs to the haul that it starts in, and a haul lasts for a minute past its `to`, or until the next
  one starts. A pull that ends just at a haul's `from` isn't under way then. A pull in no haul still counts
  toward the workload.
- A haul gets the "misses a pull" warning exactly when a pull that's under way at its `from` belongs to
  another haul.
- A pull is cut off if it's within 3 s of either end of its recording.
- A left-out haul's warning gives the first reason that applies, in README.md's order.
- A left-out haul never lowers the plan's drag or pulling time. It also counts for ground that hasn't been
  measured on its trail. The plan says that it allows for one only if that changes the printed drag or
  expected pulling time.
- On ground that's new to a trail, its drag is scaled by the most that the same change did to another
  trail. Failing that, it's 9,810 N a tonne and twice that to start, or the hardest drag learned on
  any trail if that's more.

### Snags and climbs
- Readings that are hard enough for a jerk are one jerk, unless there's a second between them.
- A likely snag is a twentieth of a trail where at least two, and at least a quarter, of its last 12
  hauls were jerked.
- A trail has one hitching place. The distance from it to a snag, or to the foot of a climb, is the share of
  the haul's pulling time that comes first, times the trail's length. A foot's is rounded down.
- A foot is found by moving the stretch back a reading at a time, and stays within its pull.
- A trail's climb comes from its hauls on any ground. Of two middle distances, it's at the lower. "Worst N" is
  the highest of those hauls' hardest stretches.

### The plan
- The heaviest logs are loaded first, each into the first load with room. That may not be the fewest loads.
- "Load up to" and "Limit kg" are the lower of `heaviest_load_kg` and what the forces allow.
- A load's expected pulling time is that of the trail's slowest recent haul, or of a walk if that's longer.
- The pulling time before a climb is in proportion to the distance, without rounding. The "after each" line
  counts just the usual stops.
- Every load takes time from the day for its breathers, its rest and the walk back, even the last. Walking
  back isn't rest.
