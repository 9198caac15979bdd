import ./helpers { piece_of }
import ./starters { Starter }

type FrameMs = Int where 4 <= it <= 100

test "every beat is played in time, at any frame rate" (starter: Starter, pace: Pace, ms: FrameMs) {
  piece = Piece(starter.picture())
  var performance = Performance(), frames = 0, heard = 0s
  while not performance.is_over() {
    heard += performance.advance(piece, 0, pace, Duration.from_ms(ms)).length
    frames += 1
  }

  expect heard == pace.beat_length * 32 and frames == heard.ms().ceil_div(ms)
  expect performance.position() == 32.0
  for at, beat in performance.played { expect beat.players == piece.verse(0).players_on(at) }
}

test "whoever is credited with a beat knocks in it, however the frames fall" (
  starter: Starter,
  frames: List<(Pace, u8)>,
) {
  piece = Piece(starter.picture())
  var performance = Performance(), heard = Set<(Int, Child)>(), count = 0
  while not performance.is_over() {
    (pace, ms) = frames.get(count) else (Pace.sprint, 100)
    for knock in performance.advance(piece, 0, pace, Duration.from_ms(ms)).knocks() {
      heard.add((performance.played.size - 1, knock.child))
    }

    count += 1
  }

  for at, beat in performance.played {
    expect Child.all.all(child => heard.has((at, child)) == beat.players.has(child))
  }
}

test "a held note goes on across beats, even if the pace changes" {
  piece = piece_of([(:siti, 0, 1), (:ade, 1, 1)])
  var performance = Performance()
  _ = performance.advance(piece, 0, :jog, 420ms)
  expect performance.advance(piece, 0, :sprint, 40ms).shakes
    == [Shake { child: :siti, from: 400ms, to: 460ms }, Shake { child: :ade, from: 0s, to: 60ms }]
  expect performance.position() == 1.25
}

test "a substitute takes over at the next beat" {
  var piece = piece_of([(:siti, 0, 1)]), performance = Performance()
  _ = performance.advance(piece, 0, :jog, 200ms)
  piece.swap(0, :siti, :ujo)
  expect performance.advance(piece, 0, :jog, 200ms).shakes.map(it => it.child) == [:siti]
  expect performance.advance(piece, 0, :jog, 200ms).shakes.map(it => it.child) == [:ujo]
  expect performance.played.map(beat => beat.players) == [[:siti], [:ujo]]
}
