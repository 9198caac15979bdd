import ./frame { Knock }
import ./helpers { my_song, piece_of }
import ./picture { Color, Spot }
import ./starters { Starter }

const frame_length = 17ms

// Runs the show until `is_done`, and returns each knock with the time of its frame.
fn run_until(
  edit show: Show,
  piece: Piece,
  settings: Settings,
  is_done: fn(Show) -> Bool,
) -> List<(Duration, Knock)> {
  var heard = List<(Duration, Knock)>()
  for frames in 0..4000 {
    show.advance(piece, 0, settings, frame_length)
    if is_done(show) { return heard }
    for knock in show.frame.knocks() { heard.push((frame_length * frames, knock)) }
  }

  panic("the show never got there")
}

test "a replay has the knocks that were played, drifting apart" (child: Child, pace: Pace) {
  piece = piece_of([(child, 28, 30)])
  var show = Show()
  show.play_or_pause()
  played = run_until(edit show, piece, Settings { pace }, it => it.phase is :replay(_, _))
  record = show.performance
  replayed = run_until(edit show, piece, Settings {}, it => it.phase is :full_time)

  expect replayed.map(it => (it.1.child, it.1.number)) == played.map(it => (child, it.1.number))
  expect replayed[1].0 - replayed[0].0 < 120ms
  expect replayed[replayed.size - 1].0 - replayed[replayed.size - 2].0 > 500ms
  expect show.performance.played == record.played
    and show.performance.position() == record.position()
}

test "a replay takes a long wait and a single note" {
  piece =
    piece_of([(:asep, 23, 25), (:siti, 24, 24), (:nia, 31, 31), (:ujo, 26, 26), (:ujo, 28, 28)])
  var show = Show()
  show.play_or_pause()
  _ = run_until(edit show, piece, Settings {}, it => it.phase is not :playing)

  nia = Highlight { child: :nia, waited: 31, beats: 1, length: 400ms }
  expect highlights_of(show.performance.played, 1)
    == [nia, Highlight { ..nia, child: :siti, waited: 24 }]
  expect show.phase == :replay(Replay(nia), :end_of_sweep)
}

test "every starter ends in a replay, which isn't shown again on repeat" (starter: Starter) {
  (piece, settings) = (Piece(starter.picture()), Settings { pace: :sprint, repeats: true })
  var show = Show()
  show.play_or_pause()
  _ = run_until(edit show, piece, settings, it => it.phase is :replay(_, _))
  _ = run_until(edit show, piece, settings, it => it.phase is :playing)
  _ = run_until(edit show, piece, settings, it => it.performance.is_over())
  show.advance(piece, 0, settings, frame_length)
  expect show.phase is :playing and show.performance.played.is_empty()
}

test "pressing Play during a replay doesn't forfeit the next one" {
  piece = piece_of([(:nia, 31, 31)])
  var show = Show()
  for _ in 0..2 {
    show.play_or_pause()
    _ = run_until(edit show, piece, Settings {}, it => it.phase is not :playing)
    expect show.phase is :replay(_, _)
  }
}

const on_repeat = Settings { pace: :sprint, repeats: true }

// A show on repeat, which has had its replay and is starting its second sweep.
fn after_first_replay(piece: Piece) -> Show {
  var show = Show()
  show.play_or_pause()
  _ = run_until(edit show, piece, on_repeat, it => it.phase is :replay(_, _))
  _ = run_until(edit show, piece, on_repeat, it => it.phase is :playing)
  show
}

fn finish_sweep(edit show: Show, piece: Piece, settings: Settings) {
  _ = run_until(edit show, piece, settings, it => it.performance.is_over())
  show.advance(piece, 0, settings, frame_length)
}

test "a sweep's record is carried over its replay on repeat, but not if Play starts afresh" {
  piece = piece_of([(:nia, 31, 31)])
  var show = after_first_replay(piece)
  expect show.last_sweep?.last()?.players == [:nia]
  finish_sweep(edit show, piece, Settings { ..on_repeat, repeats: false })
  show.play_or_pause()
  expect show.last_sweep is none
}

test "once Repeat is turned off, the last sweep ends in its replay" {
  piece = piece_of([(:nia, 31, 31)])
  var show = after_first_replay(piece)
  finish_sweep(edit show, piece, Settings { ..on_repeat, repeats: false })
  expect show.phase is :replay(_, _)
}

test "on repeat, a highlight that was lost for a sweep is replayed when it comes back" {
  piece = piece_of([(:nia, 31, 31)])
  var show = after_first_replay(piece)
  finish_sweep(edit show, piece_of([(:nia, 3, 3), (:nia, 31, 31)]), on_repeat)
  expect show.phase is :playing
  finish_sweep(edit show, piece, on_repeat)
  expect show.phase is :replay(_, _)
}

test "on repeat, a note is replayed again at another pace" {
  piece = piece_of([(:nia, 31, 31)])
  var show = after_first_replay(piece)
  finish_sweep(edit show, piece, Settings { ..on_repeat, pace: :stroll })
  expect show.phase is :replay(_, _)
}

test "on repeat, a second child who earns a replay gets it, though she waited less" {
  var show = after_first_replay(piece_of([(:nia, 31, 31)]))
  finish_sweep(edit show, piece_of([(:nia, 31, 31), (:siti, 26, 26)]), on_repeat)
  expect show.phase is :replay(replay, _) and replay.highlight.child == :siti
}

test "on repeat, the children take turns, and then the piece stops for none of them" {
  piece = piece_of([(:siti, 26, 26), (:nia, 31, 31), (:ujo, 28, 28)])
  var show = after_first_replay(piece)
  for child in [Child.ujo, :siti] {
    finish_sweep(edit show, piece, on_repeat)
    expect show.phase is :replay(replay, _) and replay.highlight.child == child
    show.end_replay(true)
  }

  for _ in 0..2 {
    finish_sweep(edit show, piece, on_repeat)
    expect show.phase is :playing
  }
}

test "a song lasts through its own replay, and not through one that's asked for at full time" {
  var show = Show()
  show.play_afresh(3)
  expect show.song_verse() == 0
  finish_sweep(edit show, my_song(), Settings { pace: :sprint })
  expect show.phase == :replay(
    Replay(Highlight { child: :euis, waited: 94, beats: 2, length: 480ms }),
    :end_of_sweep,
  )
  expect show.song_verse() == 2
  show.end_replay(false)
  expect show.song_verse() is none
  show.watch(:euis)
  expect show.phase is :replay(_, _) and show.song_verse() is none

  show.play_or_pause()
  expect show.song_verse() is none and show.performance.total_beats() == 32
}

type Step =
  | frames(u8)
  | play_or_pause
  | warm_up(Child)
  | swap(Child, Child)
  | paint(Spot, Spot, Color?)

test "whatever a coach does, the record lists just the children who were seen" (steps: List<Step>) {
  var piece = Piece(Starter.kite.picture()), show = Show()
  show.play_or_pause()
  for step in steps {
    match step {
      :play_or_pause => show.play_or_pause()
      :warm_up(child) => show.warm_up(child)
      :swap(first, second) => piece.swap(0, first, second)
      :paint(from, to, color) => piece.picture.stroke(from, to, color)
      :frames(count) => for _ in 0..count {
        show.advance(piece, 0, Settings { pace: :sprint }, 50ms)
      }
    }

    // A frame of no length is one that's still to be played.
    if show.phase is :playing and show.frame.length > 0s {
      expect show.performance.played.last()?.players == show.frame.shakes.map(it => it.child)
    }
  }
}
