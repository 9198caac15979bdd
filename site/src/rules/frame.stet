// One frame of the show. The page draws its children from a Frame, and takes its sound from the
// same Frame, which is how a child comes to sound exactly when she's seen shaking.
import math { pi }
import ./team { Child }

// The part of a child's note that falls in a frame. Both times count from the start of the note.
pub data Shake { child: Child, from: Duration, to: Duration }

pub data Frame { shakes: List<Shake> = [], length: Duration = 0s }

// A note is a run of knocks, one each time that the tubes reach an end of their slots. They're
// numbered from 0, and `delay` counts from the start of the frame.
pub data Knock { child: Child, number: Int, delay: Duration }

// A small angklung is shaken faster than a large one.
fn micros_between_knocks(child: Child) -> Int { 80_000 - 700 * Int(child) }

// How many knocks there are in a note of this length.
pub fn knock_count(child: Child, length: Duration) -> Int {
  length.micros().ceil_div(micros_between_knocks(child))
}

// Where the tubes are as the frame ends, from -1 to 1. Each knock comes at one of those extremes.
pub fn Shake.swing(self) -> F64 {
  (pi * F64(@to.micros()) / F64(micros_between_knocks(@child))).cos()
}

pub fn Frame.is_shaking(self, child: Child) -> Bool { @shakes.any(shake => shake.child == child) }

// This is none for a child who's standing still.
pub fn Frame.swing_of(self, child: Child) -> F64? {
  claim (result is not none) == @is_shaking(child)

  @shakes.first_where(shake => shake.child == child)?.swing()
}

spec fn falls_in(shake: Shake, number: Int) -> Bool {
  shake.from.micros() <= number * micros_between_knocks(shake.child) < shake.to.micros()
}

// No shake starts before its note does, so this leaves out those that would.
spec fn is_on_time(shake: Shake, knock: Knock) -> Bool {
  shake.from < 0s
    or shake.from.micros() + knock.delay.micros()
      == knock.number * micros_between_knocks(shake.child)
}

fn Shake.knocks(self) -> List<Knock> {
  claim every knock in result { knock.child == @child and falls_in(self, knock.number) }
  claim every number: Int {
    if falls_in(self, number) {
      any knock in result { knock.number == number }
    }
  }

  // Each comes at its own moment, and only once.
  claim every knock in result { is_on_time(self, knock) }
  claim every at in 1..result.size { result[at].number == result[at - 1].number + 1 }

  var knocks = List<Knock>()
  for number in knock_count(@child, @from)..knock_count(@child, @to) {
    delay = number * micros_between_knocks(@child) * 1us - @from
    knocks.push(Knock { child: @child, number, delay })
  }

  knocks
}

pub fn Frame.knocks(self) -> List<Knock> {
  // Nobody is heard who isn't shaking, and each knock comes at its own moment in her shake.
  claim every knock in result { @is_shaking(knock.child) }
  claim every knock in result {
    any shake in @shakes {
      shake.child == knock.child and falls_in(shake, knock.number) and is_on_time(shake, knock)
    }
  }

  // And no knock is missed, of anybody who is.
  claim every shake in @shakes {
    every number: Int {
      if falls_in(shake, number) {
        any knock in result { knock.child == shake.child and knock.number == number }
      }
    }
  }

  claim every shake in @shakes {
    if shake.has_knock() {
      any knock in result { knock.child == shake.child }
    }
  }

  prove every shake in @shakes {
    if shake.has_knock() { falls_in(shake, knock_count(shake.child, shake.from)) }
  }

  @shakes.flat_map(shake => shake.knocks())
}

// When the child's first knock from this moment on is due. Both are microseconds into her note.
pub spec fn next_knock(child: Child, micros: Int) -> Int {
  claim micros <= result < micros + 80_000

  micros.ceil_div(micros_between_knocks(child)) * micros_between_knocks(child)
}

pub spec fn Shake.has_knock(self) -> Bool { next_knock(@child, @from.micros()) < @to.micros() }

// A knock that's still to come stays the next one.
pub proof fn stays_next(child: Child, earlier: Int, later: Int) {
  claim if earlier <= later <= next_knock(child, earlier) {
    next_knock(child, later) == next_knock(child, earlier)
  }
}
