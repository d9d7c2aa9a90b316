# Reviews

## 2027-01-08, at 43b8a0f

One small bug was found. No answer broke a rule about forces, loads, rests or times.

### What was tried
- 4,000 random diaries, against a separate calculation written from the rules in README.md and NOTES.md.
  They had gaps, split files, shuffled rows, climbs, untried ground, full days and times past midnight. Every
  line of every plan matched, as did the number of warnings about hauls, and each day's pulls, pulling,
  resting and total. Snags were only tried by hand.
- Right and wrong forms of `start_time`, of a haul's times and of a recording's first line. Some 45 odd CSV
  files, with quotes, decimal commas, extra columns, accents and control characters.
- A recording that was copied twice, empty, cut short, linked, or cut, replaced or added to while it was read.
  A diary inside another's readings/, and a full disk. Each gave the right report or was refused.
- 100,000 waiting logs on 1,000 trails (0.7 s), a 24-hour pull at 32,767 N (0.1 s), and twelve 70-minute
  hauls with a jerk at every stride (6.5 s).

### Bugs
1. **Some empty rows in a CSV file stop the whole report.** It's minor, since it gives no wrong answer.
   - Input: the example, with a line of just one space added to the end of hauls.csv, trails.csv or
     waiting.csv. Or a waiting.csv from a spreadsheet whose first row is empty:

         ;;;;
         log;trail;wood;length_m;diameter_cm
         Q1;Poiana;fir;4;20

   - Right answer: the same report as without that line. NOTES.md says that empty rows in a CSV file are
     ignored. A line with nothing on it is, even above the header, and so is `,,,,` below it.
   - What it did: it exited with 1 and printed no report. For the space, it said "hauls.csv: a row has a
     different number of cells than the header, on line 13". For the spreadsheet, it said "waiting.csv:
     line 1: there's no column called log", though there is one.

### For the owner to decide
These follow README.md and NOTES.md, but could do harm. They all use the example's horse.txt, whose limits are
1,500 N sustained and 3,200 N to start. The haul is a 4 m, 30 cm spruce (241 kg), noted from 08:00 to 08:02,
and a log just like it is waiting.

In 1 to 6, the log took more than a limit, and is planned again with no warning about its haul.
1. **A row that's entered twice halves the drag.** After 60 s at 2,000 N, the log is rightly too heavy. With
   its row twice in hauls.csv, the load limit goes from 180 to 361 kg. With 300 cm typed for 30, it's
   17,857 kg. `heaviest_load_kg` is off in the example, and its suggested 600 would still let this log
   through. Should identical rows, or a drag far below the trail's others, get a warning?
2. **The two ways to type ș and ț make two grounds.** A haul on `înghețat` took 800 N, and a later one on
   `îngheţat`, with a cedilla, took 2,500 N. The plan for `înghețat` heeds only the first, and allows 451 kg.
   Romanian keyboards give either, and they look almost alike. Should they count as one letter?
3. **A pull that starts over a minute after `to` is in no haul.** With 60 s at 800 N, and then 60 s at 2,500 N
   from 08:03:01, the plan allows 451 kg. Should a pull that's in no haul get a warning?
4. **An early jolt hides the real start.** After 4 s of leaning at 600 N, the log starts at 4,000 N and goes on
   at 1,000 N, so it's too heavy. With 0.1 s at 1,300 N before that, it's planned, at "1301" N to start.
5. **A hard pull of under 10 s is averaged away.** With 60 s at 800 N, a rest, and 9 s at 3,000 N, it's planned
   at "1011" N sustained.
6. **A hard beginning is mostly missed.** With 8 s at 1,900 N and then 60 s at 700 N, it's planned at "1301" N.
7. **The gauge can be off for two minutes unnoticed.** Off from 08:01 to 08:03, the haul counts as measured,
   since the minute of grace after `to` isn't counted as a gap.
8. **`start_time` can cost several loads a day.** This is the open question in NOTES.md. On a 61 m trail, where
   a load takes 6m02s, with `daily_pulling_min = 120`, the day has 49 loads without it and 42 with it.
   The ticket asks only for times. The report doesn't say why the other seven logs are left.
9. **Snags and climbs can be missed.** A 3,000 N snag halfway through a pull that went from 900 to 1,000 N
   counts as its start, and isn't listed. A 2,000 N snag on 700 N ground is no longer listed once `stretch_s`
   finds a 1,400 N climb in the same pull. Of two like climbs, only the harder gets a breather. Standing for
   40 s at 250 N, after 60 s at 1,000 N, lists a climb at 0 m.

## 2027-01-08, a second review, at 480bf73

Two bugs were found, and each plans a log that should be too heavy. The code hasn't changed since the review
above, so its bug is still there.

### What was tried
- 2,700 random diaries, against a separate calculation of what the review above didn't compare: every cell of
  `--pulls`, the daily workload, the trail drags, the snags and the climbs. They had 14 rates from 1 to
  1,000 Hz, several rates in a day, pulls across midnight, and readings with CR LF, signs, padding and blank
  lines. A hundred ran under valgrind, which has no AVX-512. The 2,100 whose readings last whole
  microseconds all matched. The 600 at rates such as 30 and 60 Hz gave bug 2, and a few figures that were
  1 s or 1 m low.
- Logs that don't move, slow starts, a drifting gauge, a stray reading of 32,767, the years 0000 and 9999,
  and 1,000,000 Hz.
- Blank lines among decimal commas, thousands marks, tabs, byte-order marks, ditto marks, and the line numbers
  in warnings. Odd file names, paths and options.
- 60,000 recordings with a haul each (0.2 s). Trails that have each been tried on five grounds, but not on
  tomorrow's, are slow in numbers that one horse won't reach: 0.6 s for 300, 17 s for 1,000, and 135 s for 2,000.

The cases below use the example's horse.txt, whose limits are 1,500 N sustained and 3,200 N to start. Unless
they say otherwise, the trail is 60 m, each haul is a 4 m, 30 cm spruce (241 kg), and a log just like it is
waiting. A haul is noted for two minutes, and its first pull begins 10 s in. The gauge runs at 10 Hz, and reads 0
for a minute or more before and after. "An easy haul" is 60 s at 800 N, an hour earlier on the same trail and ground.

### Bugs
1. **A log that passed both limits and didn't move is planned again.**
   - Input: an easy haul, and then one in which the horse pulls harder and harder, and gives up. That's 1 s each
     at 1,000, 1,350, 1,700, 2,050, 2,400, 2,750, 3,100 and 3,450 N.
   - Right answer: the waiting log is too heavy. README.md says, of hauls that are left out, "a log that took
     more than your limit, and didn't move, is too heavy". The same report's workload shows the 3,450 N, with
     6.0 s above one limit and 1.0 s above the other.
   - What it did: it left the haul out, said that the plan allows for it, and gave "Load up to 248 kg". The log is
     load 1, at "801" N sustained and "3101" N to start, and nothing is too heavy. With a steady 7 s at 3,000 N,
     twice the sustained limit, it's planned too, at "801" and "3001" N.
   - This does follow the detailed rules for a start and a left-out haul. So either those rules or README.md's
     promise has to change, and the owner may want a say in which.
2. **At 30 or 60 Hz, a haul with exactly 5 s of sustained effort can be left out.** It's rare, since the
   effort has to be exactly 5 s, in more than one pull.
   - Input: an easy haul, and then one at 30 Hz with 160 readings of 3,000 N, 10 s of slack, and 170 readings of
     3,000 N. After the two starts, that leaves 70 + 80 readings, which is 5 s.
   - Right answer: the haul is measured, loads go up to 120 kg, and the log is too heavy. README.md lists as proved
     that a haul with 5 s of sustained effort is measured. With 165 readings in each pull, that's what it prints.
   - What it did: it said that the haul "has under 5 s of sustained effort", and gave "Load up to 257 kg". It planned
     the log at "801" N sustained, though it took 3,000 N.

### For the owner to decide
These follow the written rules, but could do harm. None of them gets a warning.
1. **A log that never moved can make a trail look easy.** A 300 m trail's only haul is a 4 m, 55 cm oak
   (1,093 kg), which the horse pulls at for 12 s at 2,500 N, and can't shift. That counts as "measured", and the
   load limit rises from the cautious 152 kg to 655 kg. A 541 kg spruce is then planned at "1238" N. No horse
   covers 300 m in 12 s. Should a haul that's far quicker than a walk be left out?
2. **A slow, smooth lean hides the real start.** With 1 s each at 500, 1,000 and so on up to 3,500 N, and then 60 s
   at 1,000 N, the log is planned at "2501" N to start. It took 3,500 N. There's no early jolt here, so this is neither
   of the two limits that README.md gives for the rule. Should a start go on while the force is still rising?
3. **Ditto marks swallow rows.** In an extra `note` column, a `"` typed for "the same" on two rows makes one quoted
   cell of everything between them. That's correct CSV, but the second row is lost. In waiting.csv, its log is
   nowhere in the report. In hauls.csv, a haul of 60 s at 2,500 N was lost after an easy one, and the plan allowed
   451 kg. Should a cell with a line break in it be refused?
4. **Without `stretch_s`, standing in taut traces thins out a hard pull.** With 60 s at 2,000 N and then 60 s
   standing at 250 N, the log is planned at "1104" N sustained. With `stretch_s = 10`, it's rightly too heavy.
5. **A snag just after a breather isn't listed.** Two hauls each met 3,100 N, 2 s after setting off again, and it
   said "None found". At 4 s, it's listed. The plan's stops come at the same times in each haul, so they could
   keep hiding one stump.
6. **With an even number of hauls, "Usual" is the higher of the middle two.** With drags of 3,320 and 5,810, it's
   5,810, the same as "Hardest". NOTES.md just says "median", and for climbs it takes the lower. No load depends on it.
