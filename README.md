# Logging horse workload diary

`horse-diary` reads a force gauge's recordings and your notes on logs and ground. It prints each
day's workload, how hard each trail drags, likely snagging spots, and tomorrow's loads and rests.
Logs that are too heavy for the horse are listed separately. It changes no files.

    stet build -o horse-diary
    python3 example/make_readings.py           # makes up two days of readings
    ./horse-diary example                      # the workload, the snags and the plan
    ./horse-diary example --pulls 2027-01-06   # each of that day's pulls and rests

Part of the example's report:

    LIKELY SNAGS
      Trail        From the hitch  Hauls snagged  Worst N
      Pârâul Rece      about 70 m         7 of 7     3646
      Culmea          about 205 m         3 of 3     2829

    PLAN FOR TOMORROW
      Pârâul Rece (180 m, mud)
        Drag: 5615 N per tonne, 11257 to start (measured).
        Load up to 267 kg. Expect 3m05s of pulling.
        Stop for 30s after each 1m30s of pulling (2 stops).
        Rest for 4m38s after each load.
          Load  Logs      kg  Sustained N  Start N
          1     P1       225         1264     2533
          2     P5       189         1062     2128
          3     P2 + P3  215         1208     2421

It exits with 1 for a mistake in a file, 2 for a wrong option or a file that can't be read, and 3 if
the report can't be written.

## Your diary

Copy example/, empty its readings/ folder, and replace its limits and notes with your own.
A CSV file may have only its header.

| File | What it holds |
|-|-|
| horse.txt | Your limits on force and working time, and the rests that you require. The example explains each. |
| readings/ | A file for each recording, under any name. Its first line gives its start and rate, as in `2027-01-06 08:00:00 50 Hz`. Each line after that is a reading in whole newtons, from -32768 to 32767. |
| trails.csv | Each trail's length, and the ground that you expect **tomorrow**. Earlier trails are planned first. |
| hauls.csv | Each log that was hauled: when, by the gauge's clock, and on which trail and ground. Rows with the same times are one load. |
| waiting.csv | Each log that's still to be hauled. Remove a log from here once it has gone. |

Measure a log's diameter at its middle, over the bark. Call the ground what you like, such as `mud`
or `noroi`, but keep to one word for it. In a file with semicolons between its cells, write 4,5 for
4.5. The wood is a density in kg/m³, or else spruce (molid), fir (brad), pine (pin), larch (larice),
beech (fag), oak (stejar), hornbeam (carpen), ash (frasin), maple (paltin), birch (mesteacăn), alder
(anin) or poplar (plop).

## A pull's start

A horse often leans into the collar before the log breaks loose, and the gauge can't tell when the log
begins to move. So the diary finds a pull's first reading that's at or above the exact mean of all its
taut readings. The start runs from the pull's first reading through the 3 s that begin with that one,
or to the pull's end if that comes sooner.

The starting peak is the start's highest reading, and its position counts from the pull's first
reading. Sustained effort and the jerks that show snags come from what follows the start, so a pull
that's all start has neither.

This rule has two limits:
- An early jolt can still end the start too soon. The real starting peak is then missed, and may show
  as a snag, so loads may be planned too heavy to start.
- If a pull begins more lightly than its mean, a later climb or snag counts as its start. That snag
  isn't reported, and a haul with under 5 s of sustained effort left isn't learned from.

## What's proved, and what's tested

These are proved of every plan, given the limits, the logs' weights and what has been learned:
- At its predicted drag, no load takes more than your limits, to start or to keep moving.
- Every rest and breather is at least as long as you require, and there are enough breathers for the
  expected pulling time. The loads fit your day with their rests in full, and your daily pulling limit.
- A log is listed as too heavy exactly when it would break a force limit by itself.
- A trail's plan has each of its waiting logs once. A log is only left for another day if one more
  load on its trail wouldn't fit.
- Ground that a trail hasn't been tried on is never predicted to be easier than ground that it has.

These are proved of every pull, given where it begins and ends:
- However long the horse leans in, the starting peak is never below the pull's mean taut force, or any
  reading in its first 3 s.
- The SIMD scans give exactly the totals and peak positions of the plain versions in src/plain.stet.
  Choosing the higher of the start's peak and the later one as the pull's peak is only tested.

These are only tested:
- The SIMD scan that finds pulls and jerks matches its plain version, and so do the SIMD decoders.
- Slack lines are checked and counted without being decoded, and are measured as zeros. That gives the
  same pulls, and the same first bad line, as decoding the whole file does.
- Taking a recording at a time, in any order, gives the same days, drag and snags as all pulls at once.
- The quick reader of hauls.csv agrees with the general one on any file that it accepts.
- Exactly where a start ends, and turning totals and positions into N·s and times. The built program
  is also compared with a separate plain calculation, on 36 million readings.
- Every reading above a limit is counted once.
- Reading the files, weighing logs, matching hauls with pulls, learning drag, finding snags and
  printing the report.

Indexes and sums that aren't proved to be in range are checked as the program runs.

A prediction is a haul's average. A steep stretch or a snag takes more, which shows in the workload
as time above your limits.

## Speed

These times are for four cores of a Xeon with AVX-512, with the files already in memory.

| Diary | Time | Memory |
|-|-|-|
| 1,000 eight-hour days at 100 Hz (8 GB), with 30,000 hauls and 2,000 waiting logs | 0.5 s | 8 MB |
| One day's `--pulls` from that diary | 0.4 s | 5 MB |
| Ten hours at 1,000 Hz, in one file | 0.08 s | 4 MB |

Just reading the 8 GB takes 0.3 s, and `--pulls` still checks every line of it. With only AVX2, the
first two take 0.9 s and 0.8 s. test/many_days.py can make a diary like that one.

Readings are quickest with nothing but a number on each line. CR LF takes twice as long, and spaces or
blank lines over twenty times as long. A pull is held in memory until it ends, at two bytes a reading.
