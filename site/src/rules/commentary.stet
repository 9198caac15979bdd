// The broadcast captions. Every figure in one comes from the beats that were played.
import ./highlights { Highlight, Latecomer, comes_in_last, comes_in_late, last_latecomer }
import ./performance { verse_reached }
import ./picture { beat_count }
import ./piece { VerseCount }
import ./profiles { profile }
import ./stats { Board, PlayedBeat, Standing, note_count, playing_time, ties_below }
import ./team { Child }

pub data Caption { heading: Text, text: Text }

// After each of these beats of a verse, the commentator turns to a board. Its caption says which
// beat of the sweep that was, so that it stays true for as long as it's shown.
const schedule: List<(Int, Board)> = [(6, :playing_time), (13, :partnership), (20, :wait)]

pub fn during(played: [PlayedBeat], verses: VerseCount) -> Caption {
  spec before_verse = verse_reached(played) * 32
  spec has_latecomer = any child: Child {
    any waited in 0..played.size { comes_in_late(played, verses, child, waited) }
  }

  claim if has_latecomer {
    result.heading == "At last!" and any child: Child {
      any waited in 0..played.size {
        comes_in_last(played, verses, child, waited)
          and result.text == "{child.title} comes in, after standing ready for {in_beats(waited)}!"
      }
    }
  } else if played.size < schedule[0].0 {
    result.heading == "Kick-off" and result.text == first_sound(:kick_off, played)
  } else if played.size < before_verse + schedule[0].0 {
    result.heading == "Verse {verse_reached(played) + 1}"
      and result.text == first_sound(:later_verse, played[before_verse..])
  } else {
    // The news is of just the board and the beats that its heading names.
    any entry in schedule {
      spec beats = before_verse + entry.0
      beats <= played.size
        and result.heading == "{entry.1.title} after {beats} beats"
        and result.text == news(entry.1, played[..beats])
    }
  }

  if last_latecomer(played, verses) is some(Latecomer { child, waited }) {
    return Caption {
      heading: "At last!",
      text: "{child.title} comes in, after standing ready for {in_beats(waited)}!",
    }
  }

  verse = verse_reached(played)
  start = verse * beat_count
  if schedule.last_where(entry => start + entry.0 <= played.size) is some((into_verse, board)) {
    beats = start + into_verse
    Caption { heading: "{board.title} after {beats} beats", text: news(board, played[..beats]) }
  } else if verse == 0 {
    Caption { heading: "Kick-off", text: first_sound(:kick_off, played) }
  } else {
    Caption { heading: "Verse {verse + 1}", text: first_sound(:later_verse, played[start..]) }
  }
}

// "At last!" never turns to a child who's standing still, or who has played before.
pub proof fn turns_only_on_a_first_note(played: [PlayedBeat], verses: VerseCount) {
  require not played.is_empty()

  spec (before, caption) = (played[..played.size - 1], during(played, verses))
  claim if caption.heading == "At last!" and caption != during(before, verses) {
    any child in played[before.size].players {
      caption.text.starts_with("{child.title} ")
        and every beat in before { not beat.players.has(child) }
    }
  }

  // If she came in on an earlier beat, she was already the last to have done so.
  if last_latecomer(played, verses) is some(Latecomer { child, waited }) {
    if waited < before.size {
      prove comes_in_late(before, verses, child, waited)
      if last_latecomer(before, verses) is some(Latecomer { child: earlier, waited: at }) {
        prove comes_in_late(played, verses, earlier, at)
        prove at == waited and earlier == child
      }

      prove caption == during(before, verses)
    } else {
      prove caption.text.starts_with("{child.title} ")
    }
  } else {
    prove caption.heading != "At last!"
  }
}

spec fn is_silence(played: [PlayedBeat]) -> Bool {
  every beat in played { beat.players.is_empty() }
}

type Opening = kick_off | later_verse

// `played` has just the beats of this verse.
fn first_sound(opening: Opening, played: [PlayedBeat]) -> Text {
  claim if is_silence(played) {
    match opening {
      :kick_off => result.starts_with("Not a sound yet.")
      :later_verse => result.ends_with("Not a sound in this verse yet.")
    }
  }

  claim every at, beat in played {
    if is_silence(played[..at]) and not beat.players.is_empty() {
      result.ends_with(" from {roll_call(beat.players)}.")
    }
  }

  first = played.first_where(beat => not beat.players.is_empty()) else return no_sound(opening)
  "{lead_in(opening)} first sound comes from {roll_call(first.players)}."
}

table lead_in(opening: Opening) -> Str {
  :kick_off    => "And we're under way! The"
  :later_verse => "Back to the top! This verse's"
}

table no_sound(opening: Opening) -> Str {
  :kick_off    => "Not a sound yet. Thirty children, all extremely ready."
  :later_verse => "Back to the top! Not a sound in this verse yet."
}

fn news(board: Board, played: [PlayedBeat]) -> Text {
  // It gives the top line of the board, and never passes off a tie as a lead.
  spec lines = board.standings(played)
  claim if lines.first() is some(top) {
    spec level = lines[1..].count(line => line.beats >= top.beats)
    spec other = if board == :partnership { "other pair" } else { "other" }
    if level == 0 {
      result == "{feat(board, top)}. {praise(board, top)}"
    } else {
      result == "{feat(board, top)}, level with {level.with_noun(other)}."
    }
  } else {
    result == no_news(board)
  }

  standings = board.standings(played)
  leader = standings.first() else return no_news(board)
  ties = ties_below(standings, 0)
  if ties == 0 { return "{feat(board, leader)}. {praise(board, leader)}" }

  others = if board == :partnership {
    ties.with_noun("other pair", "other pairs")
  } else {
    ties.with_noun("other", "others")
  }

  "{feat(board, leader)}, level with {others}."
}

fn feat(board: Board, leader: Standing) -> Text {
  claim result.starts_with("{leader.names()} ") and result.ends_with(" {in_beats(leader.beats)}")

  match board {
    :playing_time => "{leader.names()} has played for {in_beats(leader.beats)}"
    :partnership => "{leader.names()} have shared {in_beats(leader.beats)}"
    :wait => "{leader.names()} stood ready for {in_beats(leader.beats)}"
  }
}

fn praise(board: Board, leader: Standing) -> Text {
  if board == :partnership { return "You can't teach that kind of understanding." }
  profile(leader.children[0])
}

table no_news(board: Board) -> Str {
  :playing_time => "Nobody has played yet. It's a bold tactic from the coach."
  :partnership  => "No two children have played together yet. Such good manners."
  :wait         => "Nobody has had to wait at all. There'll be some tired wrists tonight."
}

pub fn over_replay(highlight: Highlight) -> Caption {
  claim result.text.starts_with(
    "{in_beats(highlight.waited)} of waiting, one note, and {highlight.child.title} "
  )

  Caption {
    heading: "Let's see that again",
    text: "{in_beats(highlight.waited)} of waiting, one note, and {highlight.child.title} makes no mistake. "
      + profile(highlight.child),
  }
}

pub fn at_full_time(played: [PlayedBeat]) -> Caption {
  spec idle = Child.all.filter(child => playing_time(played, child) == 0)
  spec total = Child.all.sum(child => note_count(played, child))
  claim match idle.size {
    0 => result.text.starts_with("{total.with_noun("note")}, and everybody played!")
    30 => result.text.starts_with("A flawless silence")
    else => result.text.starts_with(
      "{total.with_noun("note")} from {(30 - idle.size).with_noun("child", "children")}. "
        + "A hand, too, for {roll_call(idle)},"
    )
  }

  notes = Child.all.sum(child => note_count(played, child)).with_noun("note", "notes")
  unused = Child.all.filter(child => playing_time(played, child) == 0)
  players = Child.all.size - unused.size
  text = if players == 0 {
    "A flawless silence from all thirty. Perhaps some paint, coach?"
  } else if unused.is_empty() {
    "{notes}, and everybody played! Now swap two children, and hear what changes."
  } else {
    "{notes} from {players.with_noun("child", "children")}. "
      + "A hand, too, for {roll_call(unused)}, who stood ready throughout."
  }

  Caption { heading: "Full time", text }
}

const recap_beats = 8

// On Repeat there's no full time, so a sweep's result is given as the next one begins.
pub fn last_time_round(last_sweep: List<PlayedBeat>?, played: [PlayedBeat]) -> Caption? {
  claim (result is not none) == (last_sweep is not none and played.size <= 8)
  claim if result is some(caption) and last_sweep is some(last) {
    caption.text == at_full_time(last).text
  }

  if played.size > recap_beats { return none }
  Caption { ..at_full_time(try last_sweep), heading: "Last time round" }
}

pub fn in_beats(beats: Int) -> Text {
  claim if 0 <= beats < 1000 { result.starts_with("{beats} beat") }

  beats.with_noun("beat", "beats")
}

// Names up to three children, and counts any more.
fn roll_call(children: [Child]) -> Text {
  claim if children.size <= 3 {
    every child in children { result.contains(child.title) }
  } else {
    result == "{children[0].title}, {children[1].title} and {children[2..].size} others"
  }

  match children {
    [] => "nobody"
    [only] => only.title
    [first, second] => "{first.title} and {second.title}"
    [first, second, third] => "{first.title}, {second.title} and {third.title}"
    [first, second, ..] => "{first.title}, {second.title} and {children.size - 2} others"
  }
}
