// The broadcast captions. Every figure in one comes from the beats that were played.
import ./highlights { Highlight, highlights_of }
import ./profiles { profile }
import ./stats { Board, PlayedBeat, Standing, note_count, playing_time }
import ./team { Child }

pub data Caption { heading: Text, text: Text }

// After each of these beats, the commentator turns to a board. Its caption says which beat that
// was, so that it stays true for as long as it's shown.
const schedule: List<(Int, Board)> = [(6, :playing_time), (13, :partnership), (20, :wait)]

pub fn during(played: [PlayedBeat]) -> Caption {
  if highlights_of(played).first() is some(latest) {
    return Caption {
      heading: "At last!",
      text: "{latest.child.title} comes in, after standing ready for {in_beats(latest.waited)}!",
    }
  }

  (beats, board) = schedule.last_where(entry => entry.0 <= played.size) else return kick_off(played)
  Caption { heading: "{board.title} after {beats} beats", text: news(board, played[..beats]) }
}

fn kick_off(played: [PlayedBeat]) -> Caption {
  text = match played.first_where(beat => not beat.players.is_empty()) {
    some(beat) => "And we're under way! The first sound comes from {roll_call(beat.players)}."
    none => "Not a sound yet. Thirty children, all extremely ready."
  }

  Caption { heading: "Kick-off", text }
}

fn news(board: Board, played: [PlayedBeat]) -> Text {
  standings = board.standings(played)
  leader = standings.first() else return no_news(board)
  ties = standings.count(standing => standing.beats == leader.beats) - 1
  if ties == 0 { return "{feat(board, leader)}. {praise(board, leader)}" }

  others = if board == :partnership {
    ties.with_noun("other pair", "other pairs")
  } else {
    ties.with_noun("other", "others")
  }

  "{feat(board, leader)}, level with {others}."
}

fn feat(board: Board, leader: Standing) -> Text {
  match board {
    :playing_time => "{leader.names()} has played for {in_beats(leader.beats)}"
    :partnership => "{leader.names()} have shared {in_beats(leader.beats)}"
    :wait => "{leader.names()} stood ready for {in_beats(leader.beats)}"
  }
}

fn praise(board: Board, leader: Standing) -> Text {
  if board == :partnership { return "You can't teach that kind of understanding." }
  profile(leader.children[0])
}

table no_news(board: Board) -> Str {
  :playing_time => "Nobody has played yet. It's a bold tactic from the coach."
  :partnership  => "No two children have played together yet. Such good manners."
  :wait         => "Nobody has had to wait at all. There'll be some tired wrists tonight."
}

pub fn over_replay(highlight: Highlight) -> Caption {
  Caption {
    heading: "Let's see that again",
    text: "{in_beats(highlight.waited)} of waiting, one note, and {highlight.child.title} makes no mistake. "
      + profile(highlight.child),
  }
}

pub fn at_full_time(played: [PlayedBeat]) -> Caption {
  players = Child.all.count(child => playing_time(played, child) > 0)
  notes = Child.all.sum(child => note_count(played, child)).with_noun("note", "notes")
  unused = Child.all.filter(child => playing_time(played, child) == 0)
  text = if players == 0 {
    "A flawless silence from all thirty. Perhaps some paint, coach?"
  } else if unused.is_empty() {
    "{notes}, and everybody played! Now swap two children, and hear what changes."
  } else {
    "{notes} from {players.with_noun("child", "children")}. "
      + "A hand, too, for {roll_call(unused)}, who stood ready throughout."
  }

  Caption { heading: "Full time", text }
}

pub fn in_beats(beats: Int) -> Text { beats.with_noun("beat", "beats") }

// Names up to three children, and counts any more.
fn roll_call(children: [Child]) -> Text {
  match children {
    [] => "nobody"
    [only] => only.title
    [first, second] => "{first.title} and {second.title}"
    [first, second, third] => "{first.title}, {second.title} and {third.title}"
    [first, second, ..] => "{first.title}, {second.title} and {children.size - 2} others"
  }
}
