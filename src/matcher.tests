import random
import ./climbs
import ./drag
import ./limits { StretchSeconds }
import ./notes { Trail }
import ./samples { matched, moment, noted, scanned }
import ./snags

// Pulls of 10 s start at 08:00:50, 08:01:50 and 08:02:50.
const three_pulls = [(50, 0), (10, 900), (50, 0), (10, 900), (50, 0), (10, 900), (5, 0)]

fn pull_counts(haul_notes: [HaulNote]) -> List<Int> {
  matched(haul_notes, three_pulls).hauls.map(haul => haul.pulling / 10s)
}

test "a haul takes in its last minute, but no pull is in two hauls" {
  expect pull_counts([noted("08:00", "08:01")]) == [2]
  expect pull_counts([noted("08:01", "08:01")]) == [1]
  expect pull_counts([noted("08:00", "08:01"), noted("08:01", "08:02")]) == [1, 2]
}

// The haul that a pull starts in, or else the first that begins during it.
fn plain_owner(pull: Pull, haul_notes: [HaulNote]) -> Int? {
  for index, note in haul_notes {
    end = min(note.to + 1m, haul_notes.get(index + 1)?.from else note.to + 1m)
    if note.from <= pull.start < end { return index }
  }

  haul_notes.find_where(note => pull.start < note.from < pull.end)
}

// Takes all the pulls at once, and keeps every haul.
fn plain_match_up(haul_notes: [HaulNote], recordings: [Scanned]) -> Matches {
  all_pulls = recordings.flat_map(recorded => recorded.pulls)
  by_owner = all_pulls.group_by(pull => plain_owner(pull, haul_notes))
  var matches = Matches {}
  for index, note in haul_notes {
    its_pulls = by_owner.get(index) else List<Pull>()
    if all_pulls.any(pull => pull.start < note.from < pull.end and not its_pulls.has(pull)) {
      matches.noted_late.push(note.line)
    }

    seconds = List.filled_by((note.to - note.from).seconds(), second => note.from + 1s * second)
    off_s = seconds.count(at => not recordings.any(recorded => recorded.start <= at < recorded.end))
    haul = hauls.measure(note, its_pulls, off_s > 60) catch flaw {
      matches.left_out.push(hauls.leave_out(note, its_pulls, flaw))
      continue
    }

    matches.hauls.push(haul)
  }

  matches
}

// Recordings from 08:00, some of which touch, and some of which are shorter than a haul.
fn any_recordings(edit rng: random.Rng, stretch_s: StretchSeconds?) -> List<Scanned> {
  var start = moment("2027-01-06 08:00:00"), recordings = List<Scanned>()
  for _ in 0..rng.below(12) {
    var steps = List<(Int, Int)>()
    for _ in 0..rng.below(10) {
      jerk = 1 + rng.below(3)
      steps.extend([
        (2 + rng.below(6), 0),
        (1, 2000),
        (6, 500 + rng.below(500)),
        (jerk % 2, 2500),
        (jerk, 900),
      ])
    }

    recordings.push(scanned(start, steps + [(2 + rng.below(4), 0)], stretch_s))
    start = recordings[recordings.size - 1].end + [0s, 0s, 7s, 7s, 53s, 61s][rng.below(6)]
  }

  recordings
}

fn any_notes(edit rng: random.Rng) -> List<HaulNote> {
  var from = moment("2027-01-06 07:59:50"), haul_notes = List<HaulNote>()
  for line in 2..rng.below(80) {
    (trail, ground) =
      [("Ridge", "dry"), ("Ridge", "dry"), ("Ridge", "mud"), ("Brook", "mud")][rng.below(4)]
    length = if rng.below(12) == 0 { 1s * rng.below(150) } else { 1s }
    haul_notes.push(HaulNote {
      line,
      from,
      to: from + length,
      route: Frozen.of(Route { trail, ground }),
      trail_m: if trail == "Ridge" { 20 } else { 50 },
      kilograms: 200,
    })

    from += max(length, 1s) + if rng.below(20) == 0 { 89s } else { 1s * rng.below(25) }
  }

  haul_notes
}

test "recordings in any order teach what all their pulls together do" (
  seed: u32,
  has_stretches: Bool,
) {
  var rng = random.new(seed)
  var recordings = any_recordings(edit rng, if has_stretches { 5 } else { none })
  haul_notes = any_notes(edit rng)
  plain = plain_match_up(haul_notes, recordings)

  rng.shuffle(edit recordings)
  var matcher = Matcher(haul_notes)
  for recorded in recordings { matcher.add(recorded) }
  found = matcher.finish()

  trails = ["Brook", "Ridge"].map(name => Trail { name, length_m: 200, ground: "dry" })
  expect found.left_out == plain.left_out
  expect found.noted_late == plain.noted_late
  expect drag.learn(found.hauls, found.dropped) == drag.learn(plain.hauls)
  expect snags.likely_spots(trails, found.hauls) == snags.likely_spots(trails, plain.hauls)
  expect climbs.likely(trails, found.hauls) == climbs.likely(trails, plain.hauls)
}

test "older hauls are only counted" {
  haul_notes = List.filled_by(15, minute => noted("08:{10 + minute}", "08:{10 + minute}"))
  found = matched(haul_notes, [(600, 0)] + [(10, 0), (10, 900), (40, 0)].repeat(15))
  expect found.hauls.map(haul => haul.note) == haul_notes[3..]
  expect drag.learn(found.hauls, found.dropped)[0].haul_count == 15
}
