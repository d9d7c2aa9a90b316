# Notes

## Open questions for the owner
- Should the 5 s of sustained effort be judged exactly, as the 3 m a second are? Each pull's effort is rounded
  down to a microsecond, so at a rate such as 30 Hz, a haul with exactly 5 s over several pulls can be left
  out. It stays that way for now, since measured hauls weren't to change. Such a haul still limits the plan
  by its highest reading and its pulls of 5 s.

## Rules that must always hold
1. Force totals and peak positions are exactly those that a plain version finds.
2. No planned load takes more force than my limits allow at its predicted drag, either to start it
   or to keep it moving.
3. A rest that I require is never shortened. If the day is too short, it gets fewer loads.
4. A log that's too heavy for the horse is listed separately, and is never in a load.
5. Every waiting log is in the plan exactly once: in a load, too heavy, or left for another day.
6. No reading above my limits is left out of the workload, or counted twice.
7. Ground that the horse hasn't tried on a trail is never taken to be easier than ground that it has.
8. However long the horse leans in, a starting peak is never below its pull's mean taut force, or any
   reading in its first 3 s.
9. A plan never counts on an easier drag or a quicker haul than any of the trail's last five on that
   ground.
10. No load weighs more than `heaviest_load_kg`.
11. No load would pass my sustained limit at the drag of any long pull in the hauls that count for its
    trail and ground.
12. No pull counts in two hauls.
13. Each pull's hardest stretch, and its position, are exactly those that a plain version finds.
14. No load would pass my sustained limit at the drag of any stretch after a start, in the hauls that
    count for its trail and ground.
15. Setting `stretch_s` never raises a trail's load limit, or gives a load fewer breathers.
16. With `start_time`, every planned load has exactly one time, and the loads set off in the order in which
    they're printed.
17. A haul that's quicker than 3 m a second never counts as measured.
18. No load would pass my starting limit at the drag of any reading in a left-out haul that counts for its plan.
19. No row of my notes that has something in it is lost without a refusal.

## Other rules
- A reading of `taut_n` or more is taut. A pull runs from one taut reading to the last before 3 s of
  slack, and never spans two files.
- Of equal peaks, the first counts.
- Sustained effort is the mean of the taut readings after a pull's start, rounded up.
- A force total is the sum of the taut readings divided by the rate, to the nearest 0.001 N·s a pull.
- A reading that equals a limit isn't above it. Time above a limit is kept in whole microseconds for
  each pull, and is printed rounded up.
- A pull belongs to the day that it starts on. A day's resting time is all the time between its
  pulls, including walking back and time when the gauge was off. A day with no pulls isn't listed.
- Times are the gauge's own, with no time zone. A noted haul can't pass midnight.
- Recordings that overlap are refused, and so are hauls that do. Hidden files in readings/ and blank
  lines among the readings are ignored.
- A line of a CSV file that has only spaces, tabs, commas and semicolons is ignored, above or below the header.
  It has no say in which separator the file uses, but counts in line numbers. A file with no header is refused.
- A CSV file is refused if any cell has a line break in it, even a lone CR or one in the header. The line on
  which that row begins is named, ahead of any other mistake in the file.
- A pull belongs to the haul that it starts in. A haul lasts for a minute past its `to`, or until the
  next one starts. A pull that starts in no haul belongs, whole, to the first at whose `from` it's under
  way. One that ends just then isn't under way. A pull in no haul still counts toward the workload.
- A haul gets the "misses a pull" warning exactly when a pull that's under way at its `from` belongs to
  another haul.
- A haul is left out, with a warning that gives the first of these reasons: it has no pulls; it has a pull
  within 3 s of either end of a recording; more than 60 s in all between its `from` and `to` are in no
  recording; it has under 5 s of sustained effort; its trail has more than 3 m for each second of its
  pulling time. For that last, each pull's time is rounded up to 10⁻¹⁸ s, so exactly 3 m is measured at any rate.
- `stretch_s` is optional, and is a whole number from 5 to 60. Without it there are no stretches or
  climbs, and no columns or section for them.
- A stretch is any `stretch_s` seconds of one pull's readings, with slack ones as 0. Its force is their
  mean, rounded up. A pull's hardest has the greatest sum of those wholly after its start. A haul's has
  the highest force of its pulls' hardest. Of equals, the first counts.
- A pull is long if it has 10 s or more of taut readings, or 5 s in a haul that's left out. A haul's
  sustained force is the highest of its average sustained effort, if it has 5 s of that, each long pull's
  own, and its hardest stretch's. A long pull with under 5 s of sustained effort counts at the mean of all
  its taut readings, rounded up.
- A trail's drag is the hardest of its last five measured hauls on that ground. "Usual" is their median.
- A haul that's left out can raise the plan's drag and pulling time, but never lower them. Its highest
  reading counts as its starting force. That and its pulling time count, and its sustained force if it has
  one, until five later hauls on that trail and ground have been measured. They also count for ground that
  hasn't been measured on that trail. The plan says that it allows for one only if that changes the printed
  drag or expected pulling time.
- On ground that's new to a trail, its drag is scaled by the most that the same change did to another
  trail. Failing that, it's 9,810 N a tonne and twice that to start, or the hardest drag learned on
  any trail if that's more. This is worked out with and without stretches, and the higher counts.
- A jerk is a force after the start that's at least 175% of its pull's sustained effort, and 150% of its
  hardest stretch's force if it has one. Readings that reach both are one jerk, unless there's a second
  between them.
- A likely snag is a twentieth of a trail where at least two, and at least a quarter, of its last 12
  hauls were jerked.
- A trail has one hitching place. A snag's distance from it is its share of the haul's pulling time,
  times the trail's length.
- A measured haul shows a climb if its hardest stretch's force is at least 125% of its force total over
  its pulling time. The foot is where that stretch begins once it's moved back, a reading at a time, while
  it stays in its pull and keeps 90% of its sum. Its distance is the share of the haul's pulling time
  before it, times the trail's length, rounded down. These times are in whole microseconds.
- A trail has a climb if at least two of its last five measured hauls, on any ground, show one. It's at
  their median distance, the lower of two middle ones. "Worst N" is the highest of their hardest stretches.
- A load gets a breather before a climb if 10 s or more of its expected pulling time come first, in
  proportion to the distance and without rounding. Only then are the usual stops worked out for each part
  separately. The "after each" line counts just the usual stops. Every breather takes its time from the day.
- The limits on force and working time, and the required rests, have no defaults.
- `heaviest_load_kg` is optional, and is a whole number from 1 to 10000. A heavier log is too heavy.
  "Load up to" and "Limit kg" are the lower of it and what the forces allow. Without it there's no top weight.
- A load's expected pulling time is that of the trail's slowest recent haul, and never less than a walk.
- The rest after a load stands in for its last breather, so it's never shorter than one.
- Every load is given time for its rest and the walk back, even the last. Walking back isn't rest.
- `start_time` is optional, and is from 00:00 to 23:59, with one or two digits of hours and two of minutes.
  Without it there's no "Set off" column or "Done at" line.
- The first load sets off at `start_time`. Each later one, on any trail, sets off on the first whole minute
  at which the one before has had its pulling, breathers, rest and walk back, counted from its printed time.
  "Done at" is when one more would, and is left out if there are no loads. After 23:59 comes 00:00.
- The waits for a whole minute count against `workday_min`, so "Done at" is never more than that after
  `start_time`. "In all" leaves them out.
- The heaviest logs are loaded first, each into the first load with room. That may not be the fewest loads.
- Weights are rounded up to whole kilograms.
- Capitals don't matter in the names of trails, grounds and logs, and ş and ţ with a cedilla are ș and ț.
  Other accents matter. Grounds are printed in lower case, with the comma. Trails are printed as in
  trails.csv, and logs as in waiting.csv.
