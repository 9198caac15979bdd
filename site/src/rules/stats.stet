// The statistics. They're worked out from the beats that were really played, and never from the
// picture, so they stay true when somebody paints or swaps in the middle of a piece.
import ./team { Child }

pub data PlayedBeat { players: List<Child>, length: Duration }

// The claims here say what each figure means in these terms, which the code doesn't share.
spec fn plays(played: [PlayedBeat], child: Child, at: Int) -> Bool {
  0 <= at < played.size and played[at].players.has(child)
}

spec fn ends_note(played: [PlayedBeat], child: Child, at: Int) -> Bool {
  plays(played, child, at) and not plays(played, child, at + 1)
}

pub fn playing_time(played: [PlayedBeat], child: Child) -> Int {
  claim result == range_list(0, played.size).count(at => plays(played, child, at))

  played.count(beat => beat.players.has(child))
}

// Beats that follow one another make one long note.
pub fn starts_note(played: [PlayedBeat], child: Child, at: Int) -> Bool {
  require 0 <= at < played.size

  played[at].players.has(child) and (at == 0 or not played[at - 1].players.has(child))
}

pub fn note_count(played: [PlayedBeat], child: Child) -> Int {
  claim result == range_list(0, played.size).count(at => ends_note(played, child, at))

  // Whoever has played has a note to her name, and nobody has more notes than beats.
  claim min(1, playing_time(played, child)) <= result <= playing_time(played, child)

  var notes = 0
  for at in 0..played.size {
    invariant notes
      == range_list(0, at).count(it => ends_note(played, child, it))
        + Int(plays(played, child, at - 1) and plays(played, child, at))

    if starts_note(played, child, at) { notes += 1 }
  }

  notes
}

// Whether the child was silent for the `length` beats before `end`.
spec fn waited(played: [PlayedBeat], child: Child, length: Int, end: Int) -> Bool {
  0 <= length <= end <= played.size
    and every at in end - length..end { not played[at].players.has(child) }
}

// The most beats in a row for which the child stood silent, counting a wait that isn't over.
pub fn longest_wait(played: [PlayedBeat], child: Child) -> Int {
  claim any end in 0..=played.size { waited(played, child, result, end) }
  claim every end in 0..=played.size { not waited(played, child, result + 1, end) }

  var longest = 0, current = 0
  for at, beat in played {
    invariant 0 <= current <= longest and waited(played, child, current, at)
    invariant current == at or played[at - current - 1].players.has(child)

    current = if beat.players.has(child) { 0 } else { current + 1 }
    longest = max(longest, current)
  }

  longest
}

// A line of a leaderboard, which is about one child or a pair of them.
pub data Standing { children: List<Child>, beats: Int }

pub fn Standing.names(self) -> Text {
  claim if @children is [child] { result == child.title }
  claim if @children is [first, second] { result == "{first.title} & {second.title}" }

  @children.map(child => child.title).join(" & ")
}

pub table Board | title: Str {
  playing_time  | "Playing time"
  partnership   | "Best partnership"
  wait          | "Longest wait"
}

// Whether a line names one child, or on the partnership board two, and has her true figure.
pub spec fn Board.is_true(self, played: [PlayedBeat], line: Standing) -> Bool {
  match self {
    :playing_time => line.children is [child] and line.beats == playing_time(played, child)
    :wait => line.children is [child] and line.beats == longest_wait(played, child)
    :partnership => line.children is [first, second]
      and first.pitch < second.pitch
      and line.beats == beats_together(played, first, second)
  }
}

// Everyone who has a score on this board, best first. In a tie, the lower note comes first.
pub fn Board.standings(self, played: [PlayedBeat]) -> List<Standing> {
  claim every line in result { line.beats > 0 and @is_true(played, line) }
  claim every line: Standing {
    if line.beats > 0 and @is_true(played, line) { result.has(line) }
  }

  // The order is strict, so nobody is listed twice.
  claim is_ranked(result)

  ranked(match self {
    :playing_time =>
      Child.all.map(it => Standing { children: [it], beats: playing_time(played, it) })
    :partnership => partnerships(played)
    :wait => Child.all.map(it => Standing { children: [it], beats: longest_wait(played, it) })
  })
}

// Pairs go by their first child, and then by their second.
spec fn is_lower(a: [Child], b: [Child]) -> Bool {
  match (a, b) {
    ([x], [y]) => x.pitch < y.pitch
    ([x, next_x], [y, next_y]) => x.pitch < y.pitch or (x == y and next_x.pitch < next_y.pitch)
    else => false
  }
}

spec fn runs_low_to_high(standings: [Standing]) -> Bool {
  every later in 0..standings.size {
    every earlier in 0..later {
      is_lower(standings[earlier].children, standings[later].children)
    }
  }
}

spec fn outranks(a: Standing, b: Standing) -> Bool {
  a.beats > b.beats or (a.beats == b.beats and is_lower(a.children, b.children))
}

spec fn is_ranked(standings: [Standing]) -> Bool {
  every later in 0..standings.size {
    every earlier in 0..later { outranks(standings[earlier], standings[later]) }
  }
}

fn ranked(standings: [Standing]) -> List<Standing> {
  proved require runs_low_to_high(standings)

  claim is_ranked(result)
  claim every standing in result { standing.beats > 0 and standings.has(standing) }
  claim every standing in standings { standing.beats <= 0 or result.has(standing) }
  claim is_permutation(result, standings.filter(standing => standing.beats > 0))

  standings.filter(standing => standing.beats > 0).sorted_by(standing => -standing.beats)
}

// How many of the lines below this place are level with it. The first place is 0.
pub fn ties_below(standings: [Standing], place: Size) -> Int {
  claim result == range_list(0, standings.size)
    .count(at => at > place and standings[at].beats == standings[place].beats)

  // On a leaderboard, none further down is level with it or better.
  claim if is_ranked(standings) and place < standings.size {
    result == standings[place + 1..].count(other => other.beats >= standings[place].beats)
  }

  line = standings.get(place) else return 0
  standings[place + 1..].count(other => other.beats == line.beats)
}

fn beats_together(played: [PlayedBeat], first: Child, second: Child) -> Int {
  claim result == range_list(0, played.size)
    .count(at => plays(played, first, at) and plays(played, second, at))

  // Nobody has shared more beats than she played.
  claim result <= min(playing_time(played, first), playing_time(played, second))

  played.count(beat => beat.players.has(first) and beat.players.has(second))
}

// The places are positions in the team's table.
spec fn is_pair_before(line: Standing, first_place: Int, second_place: Int) -> Bool {
  line.children is [first, second]
    and (Int(first) < first_place or (Int(first) == first_place and Int(second) < second_place))
}

spec fn has_pairs_before(pairs: [Standing], played: [PlayedBeat], first: Int, second: Int) -> Bool {
  runs_low_to_high(pairs)
    and every line in pairs {
      Board.partnership.is_true(played, line) and is_pair_before(line, first, second)
    }
    and every line: Standing {
      if Board.partnership.is_true(played, line) and is_pair_before(line, first, second) {
        pairs.has(line)
      }
    }
}

fn partnerships(played: [PlayedBeat]) -> List<Standing> {
  claim runs_low_to_high(result)
  claim every line in result { Board.partnership.is_true(played, line) }
  claim every line: Standing {
    if Board.partnership.is_true(played, line) { result.has(line) }
  }

  var pairs = List<Standing>()
  for index, first in Child.all {
    invariant has_pairs_before(pairs, played, index, 0)

    for done, second in Child.all[index + 1..] {
      invariant has_pairs_before(pairs, played, index, index + 1 + done)

      prove Int(first) == index and Int(second) == index + 1 + done
      pairs.push(Standing {
        children: [first, second],
        beats: beats_together(played, first, second),
      })
    }
  }

  pairs
}

// Whoever has shared the most beats with this child, if anybody has shared one. In a tie, it's the
// lower note.
pub fn best_partner(played: [PlayedBeat], child: Child) -> Standing? {
  claim (result is none)
    == every other: Child { other == child or beats_together(played, child, other) == 0 }
  claim if result is some(best) {
    best.children is [partner]
      and partner != child
      and best.beats == beats_together(played, child, partner)
      and every other: Child {
        spec beats = beats_together(played, child, other)
        other == child
          or beats < best.beats
          or (beats == best.beats and other.pitch >= partner.pitch)
      }
  }

  partners = partners_of(played, child)
  lines = ranked(partners)
  prove every line in partners {
    line.beats <= 0 or (lines.size > 0 and (line == lines[0] or outranks(lines[0], line)))
  }

  prove lines.is_empty() or (partners.has(lines[0]) and is_partner(played, child, lines[0]))
  lines.first()
}

spec fn is_partner(played: [PlayedBeat], child: Child, line: Standing) -> Bool {
  line.children is [other] and other != child and line.beats == beats_together(played, child, other)
}

fn partners_of(played: [PlayedBeat], child: Child) -> List<Standing> {
  claim runs_low_to_high(result)
  claim every line in result { is_partner(played, child, line) }
  claim every other: Child {
    other == child or any line in result { line.children is [only] and only == other }
  }

  child.teammates().map(it => Standing { children: [it], beats: beats_together(played, child, it) })
}
