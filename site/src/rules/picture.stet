// The paint on the field. The field is a grid, with a column for each lane and a row for each beat.
import ./lineup { Lane, lane_count }

pub const beat_count = 32
pub const spot_count = lane_count * beat_count

pub type Beat = Int where 0 <= it < beat_count
pub data Spot { lane: Lane, beat: Beat }

// Colors are only for the eye, and all of them sound the same.
pub table Color | title: Str | letter: u8 | css: Literal {
  chalk         | "Chalk"    | 'c'        | "#fffaf0"
  turmeric      | "Turmeric" | 't'        | "#ffd23f"
  papaya        | "Papaya"   | 'p'        | "#ff9340"
  guava         | "Guava"    | 'g'        | "#ff8fa8"
  sky           | "Sky"      | 's'        | "#7ddcff"
  lime          | "Lime"     | 'l'        | "#c4f26b"
}

const bare_letter: u8 = '.'

pub type Picture { spots: List<Color?> }
  claim @spots.size == spot_count

pub fn Picture.new() -> Picture { Picture { spots: List.filled(spot_count, none) } }

fn Spot.index(self) -> Int { @beat * lane_count + @lane }

pub fn Picture.color_at(self, spot: Spot) -> Color? { @spots[spot.index()] }

pub fn Picture.is_painted(self, lane: Lane, beat: Beat) -> Bool {
  @color_at(Spot { lane, beat }) is not none
}

pub fn Picture.is_blank(self) -> Bool { @spots.all(color => color is none) }

// Paints one spot, or wipes it if the color is none.
pub fn Picture.dab(edit self, spot: Spot, color: Color?) {
  claim @color_at(spot) == color
  claim every other: Spot { other == spot or @color_at(other) == old @color_at(other) }

  @spots[spot.index()] = color
}

// Dabs a straight line that has no gaps, since a quick pointer skips several spots at a time.
pub fn Picture.stroke(edit self, from: Spot, to: Spot, color: Color?) {
  steps = max(1, max((to.lane - from.lane).abs(), (to.beat - from.beat).abs()))
  for step in 0..=steps {
    lane = part_way(from.lane, to.lane, step, steps)
    beat = part_way(from.beat, to.beat, step, steps)
    @dab(Spot { lane, beat }, color)
  }
}

// The nearest whole number to `step / steps` of the way between two others.
fn part_way(from: Int, to: Int, step: Int, steps: Int) -> Int {
  (from * (steps - step) + to * step + steps / 2) / steps
}

// An unbroken run of one color down a lane.
pub data Streak { lane: Lane, first_beat: Beat, beats: Int, color: Color }

pub fn Picture.streaks(self) -> List<Streak> {
  var streaks = List<Streak>()
  for lane in 0..lane_count {
    for beat in 0..beat_count {
      color = @color_at(Spot { lane, beat }) else continue
      if beat > 0 and @color_at(Spot { lane, beat: beat - 1 }) == color {
        streaks[streaks.size - 1].beats += 1
      } else {
        streaks.push(Streak { lane, first_beat: beat, beats: 1, color })
      }
    }
  }

  streaks
}

// A letter for each spot, in reading order.
pub fn Picture.letters(self) -> Text {
  @spots.map(color => color?.letter else bare_letter).utf8_lossy()
}

pub fn Picture.from_letters(letters: Str) -> Picture? {
  var spots = List<Color?>()
  for letter in letters.bytes {
    color = Color.all.first_where(it => it.letter == letter)
    if color is none and letter != bare_letter { return none }
    spots.push(color)
  }

  if spots.size == spot_count { Picture { spots } } else { none }
}
