// Shows that the rule for matching gives no pull to two hauls, and loses none.
part of matching

pub proof fn no_pull_is_in_two_hauls(pull: Pull, haul_notes: [HaulNote], a: Int, b: Int) {
  require notes.are_in_order(haul_notes)
  claim if belongs_to(pull, haul_notes, a) and belongs_to(pull, haul_notes, b) { a == b }
}

// A pull that's under way when a haul begins always counts, in that haul or another.
pub proof fn no_pull_is_lost(pull: Pull, haul_notes: [HaulNote], note: HaulNote) {
  require notes.are_in_order(haul_notes), haul_notes.has(note)
  claim if is_under_way(pull, note.from) {
    any index in 0..haul_notes.size { belongs_to(pull, haul_notes, index) }
  }
}
