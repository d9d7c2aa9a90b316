// Lemmas about a haul's speed and its sustained force.
part of haul_figures

// Rounding decides nothing for a haul that was all recorded at one rate.
pub proof fn speed_is_exact(note: HaulNote, its_pulls: [Pull], rate: Rate) {
  require its_pulls.size <= most_readings, every pull in its_pulls { pull.rate == rate }
  claim is_too_quick(note, its_pulls)
    == (note.trail_m * rate > 3 * its_pulls.sum(pull => pull.reading_count))

  attoseconds_add_up(its_pulls, rate)
}

proof fn attoseconds_add_up(some_pulls: [Pull], rate: Rate) {
  require every pull in some_pulls { pull.rate == rate }

  spec exact = 1_000_000_000_000_000_000 * some_pulls.sum(pull => pull.reading_count)
  claim exact <= pulling_attoseconds(some_pulls) * rate <= exact + some_pulls.size * (rate - 1)

  if some_pulls.size > 0 { attoseconds_add_up(some_pulls[..some_pulls.size - 1], rate) }
}

pub proof fn stretches_lower_no_force(with_them: Int?, without: Int, its_pulls: [Pull]) {
  require is_sustained_force_of(with_them, its_pulls, :measured),
    is_force_without_stretches(without, its_pulls, :measured)
  claim with_them is some(force) and force >= without
}
