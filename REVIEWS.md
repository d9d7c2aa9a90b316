# Reviews

## 2027-01-08, at 43b8a0f

One small bug was found. No answer broke a rule about forces, loads, rests or times.

### What was tried
- 4,000 random diaries, against a separate calculation written from the rules in README.md and NOTES.md.
  They had gaps, split files, shuffled rows, climbs, untried ground, full days and times past midnight. Every
  line of every plan matched, as did the number of warnings about hauls, and each day's pulls, pulling,
  resting and total. Snags were only tried by hand.
- Right and wrong forms of `start_time`, of a haul's times and of a recording's first line. Some 45 odd CSV
  files, with quotes, decimal commas, extra columns, accents and control characters.
- A recording that was copied twice, empty, cut short, linked, or cut, replaced or added to while it was read.
  A diary inside another's readings/, and a full disk. Each gave the right report or was refused.
- 100,000 waiting logs on 1,000 trails (0.7 s), a 24-hour pull at 32,767 N (0.1 s), and twelve 70-minute
  hauls with a jerk at every stride (6.5 s).

### Bugs
1. **Some empty rows in a CSV file stop the whole report.** It's minor, since it gives no wrong answer.
   - Input: the example, with a line of just one space added to the end of hauls.csv, trails.csv or
     waiting.csv. Or a waiting.csv from a spreadsheet whose first row is empty:

         ;;;;
         log;trail;wood;length_m;diameter_cm
         Q1;Poiana;fir;4;20

   - Right answer: the same report as without that line. NOTES.md says that empty rows in a CSV file are
     ignored. A line with nothing on it is, even above the header, and so is `,,,,` below it.
   - What it did: it exited with 1 and printed no report. For the space, it said "hauls.csv: a row has a
     different number of cells than the header, on line 13". For the spreadsheet, it said "waiting.csv:
     line 1: there's no column called log", though there is one.

### For the owner to decide
These follow README.md and NOTES.md, but could do harm. They all use the example's horse.txt, whose limits are
1,500 N sustained and 3,200 N to start. The haul is a 4 m, 30 cm spruce (241 kg), noted from 08:00 to 08:02,
and a log just like it is waiting.

In 1 to 6, the log took more than a limit, and is planned again with no warning about its haul.
1. **A row that's entered twice halves the drag.** After 60 s at 2,000 N, the log is rightly too heavy. With
   its row twice in hauls.csv, the load limit goes from 180 to 361 kg. With 300 cm typed for 30, it's
   17,857 kg. `heaviest_load_kg` is off in the example, and its suggested 600 would still let this log
   through. Should identical rows, or a drag far below the trail's others, get a warning?
2. **The two ways to type ș and ț make two grounds.** A haul on `înghețat` took 800 N, and a later one on
   `îngheţat`, with a cedilla, took 2,500 N. The plan for `înghețat` heeds only the first, and allows 451 kg.
   Romanian keyboards give either, and they look almost alike. Should they count as one letter?
3. **A pull that starts over a minute after `to` is in no haul.** With 60 s at 800 N, and then 60 s at 2,500 N
   from 08:03:01, the plan allows 451 kg. Should a pull that's in no haul get a warning?
4. **An early jolt hides the real start.** After 4 s of leaning at 600 N, the log starts at 4,000 N and goes on
   at 1,000 N, so it's too heavy. With 0.1 s at 1,300 N before that, it's planned, at "1301" N to start.
5. **A hard pull of under 10 s is averaged away.** With 60 s at 800 N, a rest, and 9 s at 3,000 N, it's planned
   at "1011" N sustained.
6. **A hard beginning is mostly missed.** With 8 s at 1,900 N and then 60 s at 700 N, it's planned at "1301" N.
7. **The gauge can be off for two minutes unnoticed.** Off from 08:01 to 08:03, the haul counts as measured,
   since the minute of grace after `to` isn't counted as a gap.
8. **`start_time` can cost several loads a day.** This is the open question in NOTES.md. On a 61 m trail, where
   a load takes 6m02s, with `daily_pulling_min = 120`, the day has 49 loads without it and 42 with it.
   The ticket asks only for times. The report doesn't say why the other seven logs are left.
9. **Snags and climbs can be missed.** A 3,000 N snag halfway through a pull that went from 900 to 1,000 N
   counts as its start, and isn't listed. A 2,000 N snag on 700 N ground is no longer listed once `stretch_s`
   finds a 1,400 N climb in the same pull. Of two like climbs, only the harder gets a breather. Standing for
   40 s at 250 N, after 60 s at 1,000 N, lists a climb at 0 m.
