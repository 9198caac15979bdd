// The moments that earn an "At last!" or a replay.
import ./performance { is_sweep, micros_held }
import ./picture { beat_count }
import ./piece { VerseCount }
import ./stats { PlayedBeat }
import ./team { Child }

// The last quarter of a verse begins after this many beats.
pub const dashed_line = 24

claim dashed_line * 4 == beat_count * 3

// A child has stood ready all piece if she's still waiting at its last verse's dashed line.
fn long_wait(verses: VerseCount) -> Int {
  claim result == verses * beat_count - 8

  (verses - 1) * beat_count + dashed_line
}

// Whether the child's first note of the sweep began past the dashed line, after `waited` beats.
pub spec fn comes_in_late(
  played: [PlayedBeat],
  verses: VerseCount,
  child: Child,
  waited: Int,
) -> Bool {
  verses * beat_count - 8 <= waited < played.size
    and played[waited].players.has(child)
    and every at in 0..waited { not played[at].players.has(child) }
}

// Whether she did, and nobody has come in since, nor with her on a lower note.
pub spec fn comes_in_last(
  played: [PlayedBeat],
  verses: VerseCount,
  child: Child,
  waited: Int,
) -> Bool {
  comes_in_late(played, verses, child, waited) and every other: Child {
    every at in waited..played.size {
      if comes_in_late(played, verses, other, at) { at == waited and child.pitch <= other.pitch }
    }
  }
}

// A child whose first note began past the dashed line, after she had waited for `waited` beats.
pub data Latecomer { child: Child, waited: Int }

fn as_latecomer(played: [PlayedBeat], verses: VerseCount, child: Child) -> Latecomer? {
  waited = try played.find_where(beat => beat.players.has(child))
  if waited >= long_wait(verses) { Latecomer { child, waited } } else { none }
}

// The child who came in last. Unlike a replay, this doesn't depend on what she has played since.
pub fn last_latecomer(played: [PlayedBeat], verses: VerseCount) -> Latecomer? {
  claim if result is some(last) {
    comes_in_last(played, verses, last.child, last.waited)
  } else {
    every child: Child {
      every waited in 0..played.size { not comes_in_late(played, verses, child, waited) }
    }
  }

  var latest: Latecomer? = none
  for place, child in Child.all {
    invariant if latest is some(last) {
      Int(last.child) < place and comes_in_late(played, verses, last.child, last.waited)
    }

    invariant every other: Child {
      every at in 0..played.size {
        if Int(other) < place and comes_in_late(played, verses, other, at) {
          latest is some(last)
            and (at < last.waited or (at == last.waited and last.child.pitch <= other.pitch))
        }
      }
    }

    next = as_latecomer(played, verses, child) else continue
    if latest is some(last) and last.waited >= next.waited { continue }
    latest = next
  }

  latest
}

// A child's only note, which came after she had waited for `waited` beats and lasted for `beats`.
pub data Highlight { child: Child, waited: Int, beats: Int, length: Duration }

// Whether the child played on every beat in `from..to`, and on no other.
spec fn is_only_note(played: [PlayedBeat], child: Child, from: Int, to: Int) -> Bool {
  0 <= from < to <= played.size
    and every at, beat in played { beat.players.has(child) == (from <= at < to) }
}

// Whether all that a highlight says is true of the record. Its length is measured just as the
// note's shakes were, so its replay has the same knocks.
pub spec fn Highlight.is_true(self, played: [PlayedBeat], verses: VerseCount) -> Bool {
  @waited >= long_wait(verses)
    and is_only_note(played, @child, @waited, @waited + @beats)
    and if is_sweep(played) {
      0 < @length.micros() == micros_held(played[..@waited + @beats], @child)
    }
}

fn highlight_of(played: [PlayedBeat], verses: VerseCount, child: Child) -> Highlight? {
  claim if result is some(found) { found.child == child and found.is_true(played, verses) }

  // No child who has earned one is passed over.
  claim every from in long_wait(verses)..played.size {
    every to: Int {
      if is_only_note(played, child, from, to) { result is not none }
    }
  }

  first = try as_latecomer(played, verses, child)?.waited
  last = try played.find_last_where(beat => beat.players.has(child))

  var length = 0s
  for at in first..last + 1 {
    invariant if is_sweep(played) { length.micros() == micros_held(played[..at], child) }

    if not played[at].players.has(child) { return none }
    length += played[at].length
  }

  Highlight { child, waited: first, beats: last + 1 - first, length }
}

// The child who waited longest comes first. `verses` is how many the whole sweep has.
pub fn highlights_of(played: [PlayedBeat], verses: VerseCount) -> List<Highlight> {
  claim every found in result { found.is_true(played, verses) }
  claim every child: Child {
    every from in long_wait(verses)..played.size {
      every to: Int {
        if is_only_note(played, child, from, to) {
          any found in result { found.child == child }
        }
      }
    }
  }

  claim every later in 0..result.size {
    every earlier in 0..later {
      result[earlier].waited >= result[later].waited
        and result[earlier].child != result[later].child
    }
  }

  var highlights = List<Highlight>()
  for place, child in Child.all {
    invariant every found in highlights { Int(found.child) < place }
    invariant every other: Child {
      if Int(other) < place and highlight_of(played, verses, other) is not none {
        any found in highlights { found.child == other }
      }
    }

    invariant every later in 0..highlights.size {
      every earlier in 0..later { highlights[earlier].child != highlights[later].child }
    }

    if highlight_of(played, verses, child) is some(found) { highlights.push(found) }
  }

  highlights.sorted_by(found => -found.waited)
}
