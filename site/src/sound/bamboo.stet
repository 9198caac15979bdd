// The sound of one knock of an angklung, made from sine waves that die away.
import math { tau }
import random
import ../rules/team { Child }

pub const sample_rate = 48_000

// A child's knocks go round several takes, since a roll of identical ones sounds like a machine.
pub const take_count = 5

// One way in which the bamboo vibrates. `ring` is the seconds that it takes to fade to a third.
data Mode { hertz: F64, loudness: F64, ring: F64 }

// After this many times its `ring`, a mode is too faint to hear.
const rings_to_silence = 6.0

// A strike swells for about a millisecond, which keeps it from clicking.
const attack_samples = 40

pub fn knock_samples(child: Child, take_number: Int) -> List<F32> {
  var rng = random.new(Int(child) * take_count + take_number), samples = List<F64>()
  force = 0.8 + 0.2 * rng.float()
  strike(edit samples, child, tube(child, 1.0) + wood(child, edit rng), force, 0.0)

  // The smaller tube lands a moment later, and then the larger one bounces.
  lag = 0.003 + 0.009 * rng.float()
  strike(edit samples, child, tube(child, 2.0) + wood(child, edit rng), octave_share(child), lag)
  bounce = 0.019 + 0.01 * rng.float()
  strike(edit samples, child, tube(child, 1.0) + wood(child, edit rng), 0.2 * force, bounce)

  // High notes are turned down, because the ear is so much keener there.
  level = 0.42 - 0.2 * child.register()
  samples.map(sample => F32(sample * level))
}

// The octave carries a low note on small speakers, but would make a high one shrill.
fn octave_share(child: Child) -> F64 { 0.7 - 0.52 * child.register() }

// The air in a tube. One end is closed, which leaves only the odd harmonics and a hollow sound.
fn tube(child: Child, multiple: F64) -> List<Mode> {
  hertz = child.hertz() * multiple
  ring = (0.046 - 0.02 * child.register()) / multiple.sqrt()
  [
    Mode { hertz, loudness: 1.0, ring },
    Mode { hertz: hertz * 3.0, loudness: 0.22 * (1.0 - child.register()), ring: ring / 2.5 },
    Mode { hertz: hertz * 5.0, loudness: 0.06 * (1.0 - child.register()), ring: ring / 5.0 },
  ]
}

// The clack of a tube's foot on the base, which is too brief to have a pitch.
fn wood(child: Child, edit rng: random.Rng) -> List<Mode> {
  lowest = 560.0 + 520.0 * child.register()
  [1.0, 1.7, 2.6, 3.9].map(multiple => Mode {
    hertz: lowest * multiple * (0.88 + 0.24 * rng.float()),
    loudness: 0.4 / multiple,
    ring: 0.0035 / multiple.sqrt(),
  })
}

// The first moment, from `seconds` on, at which a wave of the child's note begins. Strikes that
// start at such moments add up in step. Any others would beat together, and bend her pitch.
pub fn in_step(child: Child, seconds: F64) -> F64 {
  (seconds * child.hertz()).ceil() / child.hertz()
}

fn strike(edit samples: List<F64>, child: Child, modes: [Mode], force: F64, seconds: F64) {
  start = samples_in(in_step(child, seconds))
  for mode in modes {
    length = samples_in(mode.ring * rings_to_silence)
    samples.grow_by(max(0, start + length - samples.size), 0.0)
    add_mode(edit samples[start..start + length], mode, force)
  }
}

// Each sample of a fading sine wave follows from the two before it, which is far quicker than
// calling `sin` and `exp` for each.
fn add_mode(edit samples: [F64], mode: Mode, force: F64) {
  turn = tau * mode.hertz / F64(sample_rate)
  fade = (-1.0 / (mode.ring * F64(sample_rate))).exp()
  feedback = 2.0 * fade * turn.cos()
  var current = 0.0, next = force * mode.loudness * fade * turn.sin()
  for at in 0..samples.size {
    samples[at] += current * min(1.0, F64(at) / F64(attack_samples))
    (current, next) = (next, feedback * next - fade * fade * current)
  }
}

fn samples_in(seconds: F64) -> Int {
  (seconds * F64(sample_rate)).round().to_int() else panic("a knock is short")
}
