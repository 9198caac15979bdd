// The statistics. They're worked out from the beats that were really played, and never from the
// picture, so they stay true when somebody paints or swaps in the middle of a piece.
import ./team { Child }

pub data PlayedBeat { players: List<Child>, length: Duration }

pub fn playing_time(played: [PlayedBeat], child: Child) -> Int {
  played.count(beat => beat.players.has(child))
}

// Beats that follow one another make one long note.
pub fn starts_note(played: [PlayedBeat], child: Child, at: Int) -> Bool {
  require 0 <= at < played.size

  played[at].players.has(child) and (at == 0 or not played[at - 1].players.has(child))
}

pub fn note_count(played: [PlayedBeat], child: Child) -> Int {
  var notes = 0
  for at in 0..played.size {
    if starts_note(played, child, at) { notes += 1 }
  }

  notes
}

// Whether the child was silent for the `length` beats before `end`.
spec fn waited(played: [PlayedBeat], child: Child, length: Int, end: Int) -> Bool {
  0 <= length <= end <= played.size
    and every at in end - length..end { not played[at].players.has(child) }
}

// The most beats in a row for which the child stood silent, counting a wait that isn't over.
pub fn longest_wait(played: [PlayedBeat], child: Child) -> Int {
  claim any end in 0..=played.size { waited(played, child, result, end) }
  claim every end in 0..=played.size { not waited(played, child, result + 1, end) }

  var longest = 0, current = 0
  for at, beat in played {
    invariant 0 <= current <= longest and waited(played, child, current, at)
    invariant current == at or played[at - current - 1].players.has(child)

    current = if beat.players.has(child) { 0 } else { current + 1 }
    longest = max(longest, current)
  }

  longest
}

// A line of a leaderboard, which is about one child or a pair of them.
pub data Standing { children: List<Child>, beats: Int }

pub fn Standing.names(self) -> Text { @children.map(child => child.title).join(" & ") }

pub table Board | title: Str {
  playing_time  | "Playing time"
  partnership   | "Best partnership"
  wait          | "Longest wait"
}

// Everyone who has a score on this board, best first. In a tie, the lower note comes first.
pub fn Board.standings(self, played: [PlayedBeat]) -> List<Standing> {
  ranked(match self {
    :playing_time =>
      Child.all.map(it => Standing { children: [it], beats: playing_time(played, it) })
    :partnership => partnerships(played)
    :wait => Child.all.map(it => Standing { children: [it], beats: longest_wait(played, it) })
  })
}

fn ranked(standings: [Standing]) -> List<Standing> {
  claim is_permutation(result, standings.filter(standing => standing.beats > 0))
  claim every i in 1..result.size { result[i - 1].beats >= result[i].beats }

  standings.filter(standing => standing.beats > 0).sorted_by(standing => -standing.beats)
}

fn beats_together(played: [PlayedBeat], first: Child, second: Child) -> Int {
  played.count(beat => beat.players.has(first) and beat.players.has(second))
}

fn partnerships(played: [PlayedBeat]) -> List<Standing> {
  var pairs = List<Standing>()
  for index, first in Child.all {
    for second in Child.all[index + 1..] {
      pairs.push(Standing {
        children: [first, second],
        beats: beats_together(played, first, second),
      })
    }
  }

  pairs
}

// Whoever has shared the most beats with this child, if anybody has shared one.
pub fn best_partner(played: [PlayedBeat], child: Child) -> Standing? {
  others = Child.all.filter(other => other != child)
  ranked(others.map(it => Standing { children: [it], beats: beats_together(played, child, it) }))
    .first()
}
