# Logging horse workload diary

`horse-diary` is a command for someone who drags logs out of the forest with a horse, and has a force gauge
between the harness and the log. It reads the gauge's recordings, and your notes on logs and ground. It then
prints how hard the horse worked each day, how hard each trail drags, and where loads are likely to snag or
climb. It also plans tomorrow's loads and rests, within the limits that you set for the horse, and lists the
logs that are too heavy. It changes no files.

Read [Known limits](#known-limits) before you rely on a plan.

## Try the example

Run these commands in this folder. They need Stet and Python 3.

    stet build -o horse-diary
    python3 example/make_readings.py           # makes up two days of readings
    ./horse-diary example                      # the workload, the snags and the plan
    ./horse-diary example --pulls 2027-01-06   # each of that day's pulls and rests

The third command prints the report. This is the middle of it, up to the end of the first trail's plan:

    LIKELY SNAGS
      Trail        From the hitch  Hauls snagged  Worst N
      Pârâul Rece      about 70 m         7 of 7     3646
      Culmea          about 205 m         3 of 3     2829

    LIKELY CLIMBS
      None found.

    PLAN FOR TOMORROW
      Pârâul Rece (180 m, mud)
        Drag: 5987 N per tonne, 11257 to start (measured).
        Load up to 250 kg. Expect 3m05s of pulling.
        Stop for 30s after each 1m30s of pulling (2 stops).
        Rest for 4m38s after each load.
          Load  Logs      kg  Sustained N  Start N  Set off
          1     P1       225         1348     2533    08:00
          2     P5       189         1132     2128    08:12
          3     P2 + P3  215         1288     2421    08:24

So on Pârâul Rece, the logs P2 and P3 go together as the third load, at 08:24. They should take 2,421 N to
start and 1,288 N to keep moving.

The command exits with 1 for a mistake in a file, 2 for a wrong option or a file that can't be read, and 3 if
the report can't be written. A closed pipe ends it quietly, with 141.

## The words that it uses

- A **reading** is one force from the gauge, in newtons (N). One kilogram of force is about 10 N.
- A reading is **taut** if it's at least `taut_n`, which is 200 N unless you set it. The traces, which join the
  harness to the log, are then tight. A lower reading is **slack**.
- A **pull** runs from one taut reading to the last before 3 s of slack. The time between pulls is rest.
- A pull's **start** is its first part, in which the horse gets the log moving. Its **sustained effort** is the
  mean of the taut readings after that.
- A **load** is one or more logs that are dragged together. A **haul** is one load's trip down a trail, and may
  take several pulls. A **breather** is a short stop between them.
- A haul is **measured** if its recording is good enough to learn from. Otherwise it's **left out**, with a warning.
- **Drag** is the force that a load takes for each tonne that it weighs. At a drag of 6,000 N per tonne, a load
  of 250 kg takes 1,500 N. A trail has one drag to start a load and one to keep it moving, on each kind of ground.
- A **jerk** is a force after a start that's at least 175% of its pull's sustained effort. A **snag** is a place
  on a trail where hauls keep being jerked.

## Your diary

A diary is a folder. To make your own, copy example/, empty its readings/ folder, and replace its limits
and notes with yours.

| File | What it holds |
|-|-|
| horse.txt | Your limits on force and working time, the rests that you require, any top weight for a load, `stretch_s` and `start_time`. The example explains each. |
| readings/ | A file for each recording, under any name. Its first line gives its start and rate, as in `2027-01-06 08:00:00 50 Hz`. Each line after that is a reading in whole newtons, from -32768 to 32767. |
| trails.csv | Each trail's length, and the ground that you expect **tomorrow**. Earlier trails are planned first. |
| hauls.csv | Each log that was hauled: when, by the gauge's clock, and on which trail and ground. Rows with the same times are one load. |
| waiting.csv | Each log that's still to be hauled. Remove a log from here once it has gone. |

Measure a log's diameter at its middle, over the bark. Call the ground what you like, such as `mud`
or `noroi`, but keep to one word for it. In the names of trails, grounds and logs, capitals don't matter,
and ș and ț may have a comma or a cedilla. Other accents do matter.

In a file with semicolons between its cells, write 4,5 for 4.5. The wood is a density in kg/m³, or else
spruce (molid), fir (brad), pine (pin), larch (larice), beech (fag), oak (stejar), hornbeam (carpen),
ash (frasin), maple (paltin), birch (mesteacăn), alder (anin) or poplar (plop).

A CSV file may have only its header, and any line with only spaces, tabs, commas and semicolons is ignored.
A file is refused if a cell has a line break in it, so don't type `"` for "the same". That opens a quoted
cell, which would swallow the rows below.

## How the figures are worked out

### A pull's start

A horse often leans into the collar before the log breaks loose, and the gauge can't tell when the log
begins to move. So the diary finds a pull's first reading that's at or above the exact mean of all its
taut readings. The start runs from the pull's first reading through the 3 s that begin with that one,
or to the pull's end if that comes sooner.

The starting peak is the start's highest reading, and its position counts from the pull's first
reading. Sustained effort and the jerks that show snags come from what follows the start, so a pull
that's all start has neither.

### What a haul shows

A haul's sustained force is the highest of its average sustained effort, if it has 5 s of that, and each
long pull's own. A pull is long if it has 10 s of taut readings. With under 5 s of sustained effort, it
counts at the mean of them all. With `stretch_s`, the haul's hardest stretch counts too. A pull that starts
between hauls belongs to the first that begins during it.

A haul is left out if it has no pulls, if the gauge cut one off, if the gauge was off for over a minute in
all between its `from` and `to`, if it has under 5 s of sustained effort, or if its trail has more than 3 m
for each second of its pulling time. It can still make tomorrow's loads lighter and its rests longer:
- Its highest reading counts as its starting force, even after a start.
- Its pulls are long from 5 s of taut readings, in place of 10 s.

So if one of its readings passed your starting limit, or its sustained force passed your sustained limit, a load
of that weight is too heavy for that trail and ground. That lasts until five later hauls there have been measured.

### Stretches and climbs

Set `stretch_s`, from 5 to 60, to plan for the hardest part of a trail. Without it, none of this applies.

- A stretch is that many seconds of one pull, and its force is their mean, with slack as 0. `--pulls` gives
  each pull's hardest stretch after its start, and where it begins.
- Loads suit the hardest stretch of each haul that counts. Ground that's new to a trail gets the higher of
  the drags predicted with and without stretches.
- A measured haul shows a climb if its hardest stretch is at least 125% of its force total over its pulling
  time. The foot is as far back as that stretch can move and keep 90% of its sum. LIKELY CLIMBS lists a trail
  if at least two of its last five measured hauls show one, at their median distance.
- The horse gets a breather at the foot, if 10 s or more of pulling come before it. The usual stops are then
  worked out for each part separately, so start counting again from there.
- A jerk has to be at least 150% of its pull's hardest stretch too, so that strides on a climb aren't snags.

### Times on the clock

Set `start_time`, such as 07:30 or 7:30, to give each load a "Set off" time. Without it, none of this applies.

- The first load sets off at `start_time`. Each later one follows the one before, after that one's pulling,
  breathers, rest and walk back. Nothing is added for changing trails, and after 23:59 comes 00:00.
- A load waits for the next whole minute, so that going by your watch never cuts a rest short. If the one
  before set off at 08:00 and takes 11m43s, it sets off at 08:12.
- "Done at" is when one more load would set off. It isn't printed if there are no loads.
- The waits count toward `workday_min`, so a full day can have fewer loads than without `start_time`.
  They aren't in the "In all" line.

NOTES.md has the smaller rules, such as how figures are rounded.

## Known limits

A prediction is only the average of a stretch, a pull or a haul. A shorter rise or a snag takes more, which
shows in the workload as time above your limits.

### A load may be planned too heavy to start
- An early jolt can end a start too soon. The real starting peak is then missed, and may show as a snag.
- A slow, smooth lean can hide the real start. A rise to 3,500 N over 7 s was taken as 2,500 N.
- A measured haul's highest reading doesn't limit loads, unless it's in a start.

### A trail may look easier than it is
- A log that's noted as larger than it was lowers the drag. Set `heaviest_load_kg` to limit the harm.
- A row that's entered twice in hauls.csv counts as two logs, and lowers the drag.
- A pull that's in no haul doesn't count for the plan, and gets no warning.
- On a short trail, a stuck log can pass for a haul. On 30 m, 10 s of pulling at it is enough.
- Tugs of under 5 s each that stay within your starting limit may not stop a stuck log from being planned again.
- In a measured haul, a hard pull of under 10 s is averaged with the others, unless it has a stretch after its start.
- Without `stretch_s`, standing in taut traces thins out a hard pull.
- What falls within a pull's start isn't in its hardest stretch.
- If the gauge is off for a minute or less of a haul, that goes unnoticed, unless it cuts a pull off.

### Snags and climbs may be missed or misplaced
- If a pull begins more lightly than its mean, a later climb or snag counts as its start. That snag isn't
  listed, and the haul is left out if it then has under 5 s of sustained effort.
- A snag in the start that follows a breather isn't listed.
- A climb can hide a lesser snag in the same pull.
- A trail gets only one climb.
- The place of a snag or a climb is judged by time, as if the horse kept an even pace.
- Standing in taut traces can make the rest of a haul look like a climb.

### Figures and times are rough in places
- "Usual" is the middle drag of a trail's last five measured hauls on that ground. With two middle drags, it's
  the higher.
- Times are rounded down to microseconds, so at a rate such as 30 Hz a figure can be 1 s or 1 m low.
- For the same reason, a haul with exactly 5 s of sustained effort over several pulls can be left out.
- The "Set off" times have no meal breaks. If a load runs late, give the horse its whole rest, and set off that
  much later.

### readings/ is only for recordings
- A folder in readings/ stops the run, unless its name begins with a dot.
- A recording may grow while it's read, but mustn't otherwise change. What's added counts in the next run.

## What's proved, and what's tested

What's proved holds for every input, on runs that finish. What's only tested has been tried on examples and on
random inputs. The proofs show that the rules above are followed, so they share the known limits.

### Proved of each recording

These hold once its start and rate have been read:
- Its pulls are exactly those that taking one reading at a time finds, despite SIMD and the other shortcuts.
  With `--pulls`, they're exactly those that start on that day.
- Each pull's figures are exact too: its start and end, total, starting peak, highest reading, their
  positions, sustained effort, mean force, jerks and times above your limits, and its number of taut readings.
- So is each pull's hardest stretch, with its position and its foot.
- However long the horse leans in, the starting peak is never below the pull's mean taut force, or any
  reading in its first 3 s.
- Every reading above a limit is counted once. Rounding loses under a microsecond a pull.
- A recording with a bad line is never accepted. No good line is called bad, and the first bad one is named.
  Turning lines into readings never crashes or hangs.

Times are proved for up to 250 billion readings in a file.

### Proved of the days and hauls

These hold, given the recordings' pulls and your notes on hauls:
- Each pull counts toward just the day that it starts on. A day's number of pulls, pulling time, total,
  peak and times above your limits are those of its pulls.
- Recordings that overlap are refused.
- A haul's pulling time and forces come from all the pulls that belong to it, whichever files they're in.
- No pull belongs to two hauls, and one that's under way when a haul begins always belongs to some haul.
- A haul is measured exactly when it has 5 s of sustained effort, no cut-off pull, at most a minute unrecorded
  between its `from` and `to`, and at most 3 m of trail for each second of pulling. It counts once, and is kept
  until its trail and ground have twelve later ones.
- The 3 m are judged exactly, if the haul was recorded at one rate. With several, each pull may be taken as
  up to 10⁻¹⁸ s longer than it was. The 5 s are judged with each pull's effort rounded down to a microsecond.
- Any other haul is left out, but if it has a pull, its pulling time and forces are kept for the plan.
- The drag that's learned for a trail and ground is the hardest of its last five measured hauls, and
  the pulling time is the slowest.

### Proved of the plan

A plan goes by a trail's *recent hauls* on tomorrow's ground. Those are the last five that were measured,
and any left-out haul with fewer than five measured ones after it.

These hold, given your limits, the logs' weights and the hauls:
- No load takes more than your limits, to start or to keep moving, at its predicted drag or at the drag of
  any recent haul.
- No load would pass your sustained limit at the drag of any long pull in a recent haul, or of any stretch
  after a start in one.
- No load would pass your starting limit at the drag of any reading in the pulls of a recent haul that's left out.
- No load weighs more than `heaviest_load_kg`.
- A log is listed as too heavy exactly when it would, by itself, pass that weight, or a force limit at the
  predicted drag.
- The expected pulling time is never less than a recent haul took. Neither it nor the way back is quicker
  than a walk.
- Ground that a trail hasn't been tried on is never predicted to be easier or quicker than ground
  that it has.
- For the expected pulling time, there are enough breathers, and every rest and breather is as long as you
  require. A rest is never shorter than a breather.
- The loads fit your day with their rests in full, and your daily pulling limit.
- With `start_time`, each later load sets off on the first whole minute at which the one before has had its
  pulling, breathers, rest and walk back. So the loads set off in order, and are done within `workday_min`.
- Each row that's read from waiting.csv is in the plan exactly once: in a load, too heavy, or left for another
  day. It's only left if one more load on its trail wouldn't fit.

Three more rules are proved of the planning step alone. That it's handed the right drags, left-out hauls and
climbs for them is only tested.
- A load stops before its trail's climb exactly when 10 s or more of pulling come first. Each part then has
  just the stops that its own time needs.
- A haul that's left out raises the drag no more than it must.
- Stretches and climbs never raise a trail's load limit, or take a breather away.

### Only tested

These jobs are tested, but not proved:
- Reading horse.txt, the CSV files and a recording's first line, finding which trail a row names and how long
  it is, and weighing logs and the loads in hauls.csv. The quick reader of hauls.csv agrees with the general one.
- That no row with something in it is lost from a CSV file without a refusal.
- Finding every recording and the size of its file, and handing its pulls once to the days and the hauls,
  and its times to the check for overlaps.
- A day's resting time and sustained effort, and a trail's count of hauls and usual drag.
- The warnings about hauls that are left out or miss a pull, and when the plan says that it allows for one.
- How much harder untried ground is taken to be.
- The likely snags, which hauls and trails show a climb, and where it is.
- That a whole run without `stretch_s` has the same workload and left-out hauls as one with it, and no
  lower load limit or more breathers.
- Printing, which includes turning each load's minutes after `start_time` into one "Set off" time. Tests
  follow those, the times above limits, the rests and each waiting log into the report.
- That ordinary lines are read by SIMD, and aren't left to slower code.
- The real vector instructions. The built program is compared with a separate plain calculation, on 36
  million readings.

### Checked as it runs

Some things are checked as the program runs: indexes and sums that aren't proved to be in range, that a
pull's times aren't negative, that a climb is within its trail, and that stretches lower no measured drag.
The two large tables for decoding lines are checked as it's built.

## Speed

These times are for four cores of a Xeon with AVX-512, with the files already in memory.

| Diary | Time | Memory |
|-|-|-|
| 1,000 eight-hour days at 100 Hz (8 GB), with 30,000 hauls and 2,000 waiting logs | 0.5 s | 11 MB |
| The same, with `stretch_s = 10` | 0.6 s | 11 MB |
| One day's `--pulls` from that diary | 0.4 s | 5 MB |
| Ten hours at 1,000 Hz, in one file | 0.08 s | 4 MB |

Just reading the 8 GB takes 0.3 s, and `--pulls` still checks every line of it. With only AVX2, the
first three take 0.9 s, 1.1 s and 0.8 s. test/many_days.py can make a diary like that one.

Readings are quickest with nothing but a number on each line. CR LF takes twice as long, and spaces or
blank lines over twenty times as long. A pull is held in memory until it ends, at two bytes a reading.

## Finding your way in the code

The modules are in src/. The files in the last column say what the answers have to be, for claims to use.

| Job | Code | Its rules |
|-|-|-|
| Reading the diary's folder | diary.stet, limits.stet | |
| Reading the notes | note_files.stet, csv_rows.stet, simple_hauls.stet | notes.stet |
| Turning a recording's text into readings | scanner.stet | lines.stet |
| Finding and measuring pulls | pulls.stet, scans.stet, windows.stet | figures.stet, force.stet |
| Matching pulls to hauls | matcher.stet | matching.stet |
| Measuring a haul, or leaving it out | hauls.stet, left_out_hauls.stet | haul_figures.stet |
| Finding drag, snags and climbs | drag.stet, snags.stet, climbs.stet | |
| Planning tomorrow | plan.stet, loads.stet, pace.stet | the rest of plan.stet, after `make` |
| Printing | report.stet, plan_report.stet, pull_list.stet | |

The lemmas are in src/proofs/. A module's tests are beside it. The tests of the whole command are in
src/end_to_end/, by subject, and their helpers are in src/main.tests. The scripts in test/ try the built program.
To check everything, run `stet prove --thorough`, and then `stet test --thorough --scripts`.
