import ./helpers { my_song, piece_of }
import ./starters { Starter }

type FrameMs = Int where 4 <= it <= 100

test "every beat is played in time, at any frame rate" (starter: Starter, pace: Pace, ms: FrameMs) {
  piece = Piece(starter.picture())
  var performance = Performance(), frames = 0, heard = 0s
  while not performance.is_over() {
    heard += performance.advance(piece, 0, pace, Duration.from_ms(ms)).length
    frames += 1
  }

  expect heard == pace.beat_length * 32 and frames == heard.ms().ceil_div(ms)
  expect performance.position() == 32.0
  for at, beat in performance.played { expect beat.players == piece.verse(0).players_on(at) }
}

test "whoever is credited with a beat knocks in it, however the frames fall" (
  starter: Starter,
  frames: List<(Pace, u8)>,
) {
  piece = Piece(starter.picture())
  var performance = Performance(), heard = Set<(Int, Child)>(), count = 0
  while not performance.is_over() {
    (pace, ms) = frames.get(count) else (Pace.sprint, 100)
    for knock in performance.advance(piece, 0, pace, Duration.from_ms(ms)).knocks() {
      heard.add((performance.played.size - 1, knock.child))
    }

    count += 1
  }

  for at, beat in performance.played {
    expect Child.all.all(child => heard.has((at, child)) == beat.players.has(child))
  }
}

test "a held note goes on across beats, even if the pace changes" {
  piece = piece_of([(:siti, 0, 1), (:ade, 1, 1)])
  var performance = Performance()
  _ = performance.advance(piece, 0, :jog, 420ms)
  expect performance.advance(piece, 0, :sprint, 40ms).shakes
    == [Shake { child: :siti, from: 400ms, to: 460ms }, Shake { child: :ade, from: 0s, to: 60ms }]
  expect performance.position() == 1.25
}

test "a substitute takes over at the next beat" {
  var piece = piece_of([(:siti, 0, 1)]), performance = Performance()
  _ = performance.advance(piece, 0, :jog, 200ms)
  piece.swap(0, :siti, :ujo)
  expect performance.advance(piece, 0, :jog, 200ms).shakes.map(it => it.child) == [:siti]
  expect performance.advance(piece, 0, :jog, 200ms).shakes.map(it => it.child) == [:ujo]
  expect performance.played.map(beat => beat.players) == [[:siti], [:ujo]]
}

test "a song plays each verse in turn with no gap, whichever is on show" (
  verses: VerseCount,
  swaps: List<(Child, Child)>,
  ms: FrameMs,
) {
  var song = Piece(Starter.fish.picture())
  for at in 1..verses { _ = song.edit_verses(:add, at - 1) }
  for at, (first, second) in swaps { song.swap(at % verses, first, second) }

  var performance = Performance(verses), frames = 0
  while not performance.is_over() {
    _ = performance.advance(song, frames % verses, :sprint, Duration.from_ms(ms))
    frames += 1
  }

  expect frames == (verses * 32 * 240).ceil_div(ms) and performance.position() == 32.0
  var expected = List<List<Child>>()
  for lineup in song.verses {
    for beat in 0..32 {
      expected.push(lineup.children.filter(it => song.picture.is_painted(lineup.lane_of(it), beat)))
    }
  }

  expect performance.played.map(beat => beat.players) == expected
}

test "a note is held from one verse into the next, even from another lane" {
  var performance = Performance(3)
  for _ in 0..32 { _ = performance.advance(my_song(), 0, :jog, 400ms) }
  expect verse_reached(performance.played) == 0 and performance.position() == 32.0
  expect performance.advance(my_song(), 0, :jog, 200ms).shakes
    == [Shake { child: :imas, from: 800ms, to: 1s }]
  expect verse_reached(performance.played) == 1 and performance.position() == 0.5
}
