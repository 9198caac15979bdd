// The assistant coach, who counts the clashes in a verse and looks for a swap that removes some.
import ./lineup { Lane, Lineup, lane_count }
import ./picture { Picture, beat_count }
import ./team { Child }
import ./verse { Verse }

// Two notes clash if they're a whole tone apart, or a semitone or a tritone apart in any octave.
pub fn clash(a: Child, b: Child) -> Bool {
  semitones = (a.pitch - b.pitch).abs()
  semitones == 2 or semitones % 12 is 1 | 6 | 11
}

// Each clashing pair counts once for every beat that they share.
pub fn clash_count(verse: Verse) -> Int {
  List.filled_by(beat_count, beat => beat).sum(beat => clashes_among(verse.players_on(beat)))
}

fn clashes_among(players: [Child]) -> Int {
  players.sum(a => players.count(b => a.pitch < b.pitch and clash(a, b)))
}

pub table verdict(clashes: Int) -> Str {
  0       => "Pure harmony!"
  1..=12  => "A song!"
  13..=30 => "Coming together"
  else    => "A happy muddle"
}

pub data Advice { first: Child, second: Child, clashes_after: Int }

// Returns none if no single swap would remove a clash.
pub fn advise(verse: Verse) -> Advice? {
  claim if result is some(advice) {
    advice.clashes_after == clash_count(swapped(verse, advice.first, advice.second))
      and advice.clashes_after < clash_count(verse)
  }

  (first, second) = try best_swap(verse)
  clashes_after = clash_count(swapped(verse, first, second))
  if clashes_after < clash_count(verse) { Advice { first, second, clashes_after } } else { none }
}

fn swapped(take verse: Verse, first: Child, second: Child) -> Verse {
  verse.lineup.swap(first, second)
  verse
}

// Counting only clashes would hand the busiest lanes to the shrillest notes. So the search also
// charges for each beat that's played away from a warm pitch, by the semitone.
const warmest_pitch = 67
const semitones_a_clash_is_worth = 40

fn best_swap(verse: Verse) -> (Child, Child)? {
  overlaps = overlaps_in(verse.picture)
  clashes_now = clashes_in(overlaps, verse.lineup)
  var choices = List<(Int, (Child, Child))>()
  for index, first in Child.all {
    for second in Child.all[index + 1..] {
      var trial = copy verse.lineup
      trial.swap(first, second)
      clashes = clashes_in(overlaps, trial)
      if clashes >= clashes_now { continue }
      cost = clashes * semitones_a_clash_is_worth + strain_in(overlaps, trial)
      choices.push((cost, (first, second)))
    }
  }

  choices.min_by(choice => choice.0).map(choice => choice.1)
}

// How many beats have paint in both of two lanes, which may be the same lane. No swap changes
// these, so they let the search judge a lineup without playing through the picture.
data Overlap { left: Lane, right: Lane, beats: Int }

fn overlaps_in(picture: Picture) -> List<Overlap> {
  all_beats = List.filled_by(beat_count, beat => beat)
  var overlaps = List<Overlap>()
  for left in 0..lane_count {
    for right in left..lane_count {
      beats = all_beats.count(it => picture.is_painted(left, it) and picture.is_painted(right, it))
      if beats > 0 { overlaps.push(Overlap { left, right, beats }) }
    }
  }

  overlaps
}

fn clashes_in(overlaps: [Overlap], lineup: Lineup) -> Int {
  overlaps
    .filter(it => clash(lineup.child_in(it.left), lineup.child_in(it.right)))
    .sum(it => it.beats)
}

fn strain_in(overlaps: [Overlap], lineup: Lineup) -> Int {
  lanes = overlaps.filter(it => it.left == it.right)
  lanes.sum(it => it.beats * (lineup.child_in(it.left).pitch - warmest_pitch).abs())
}
