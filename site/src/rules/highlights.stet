// The moments that earn a replay.
import ./stats { PlayedBeat }
import ./team { Child }

// A child has stood ready all piece if she's still waiting as its last quarter begins.
pub const long_wait = 24

// A child's only note, which came after she had waited for `waited` beats and lasted for `beats`.
pub data Highlight { child: Child, waited: Int, beats: Int, length: Duration }

// Whether the child played on every beat in `from..to`, and on no other.
spec fn is_only_note(played: [PlayedBeat], child: Child, from: Int, to: Int) -> Bool {
  0 <= from < to <= played.size
    and every at, beat in played { beat.players.has(child) == (from <= at < to) }
}

fn highlight_of(played: [PlayedBeat], child: Child) -> Highlight? {
  claim if result is some(found) {
    found.child == child
      and found.waited >= long_wait
      and is_only_note(played, child, found.waited, found.waited + found.beats)
  }

  // No child who has earned one is passed over.
  claim every from in long_wait..played.size {
    every to: Int {
      if is_only_note(played, child, from, to) { result is not none }
    }
  }

  first = try played.find_where(beat => beat.players.has(child))
  last = try played.find_last_where(beat => beat.players.has(child))
  if first < long_wait { return none }

  var length = 0s
  for at in first..=last {
    if not played[at].players.has(child) { return none }
    length += played[at].length
  }

  Highlight { child, waited: first, beats: last + 1 - first, length }
}

// The child who waited longest comes first.
pub fn highlights_of(played: [PlayedBeat]) -> List<Highlight> {
  Child.all.filter_map(child => highlight_of(played, child)).sorted_by(found => -found.waited)
}
