// How much of one frequency there is in a sound.
fn strength_at(samples: [F32], hertz: F64) -> F64 {
  var sines = 0.0, cosines = 0.0
  for at, sample in samples {
    angle = tau * hertz * F64(at) / F64(sample_rate)
    sines += F64(sample) * angle.sin()
    cosines += F64(sample) * angle.cos()
  }

  sines.hypot(cosines)
}

fn peak(samples: [F32]) -> F64 {
  var highest = 0.0
  for sample in samples { highest = max(highest, F64(sample).abs()) }
  highest
}

test "every take is strongest at its child's own pitch" {
  child = Child.all[each(0..30)]
  for take_number in 0..take_count {
    samples = knock_samples(child, take_number)
    own = strength_at(samples, child.hertz())
    for semitones in [-12.0, -1.0, -0.3, 0.3, 1.0, 7.0, 12.0, 19.0] {
      expect own > strength_at(samples, child.hertz() * (semitones / 12.0).exp2())
    }
  }
}

test "a knock is loud without clipping, and has all but gone in 150 ms" {
  for child in Child.all {
    for take_number in 0..take_count {
      samples = knock_samples(child, take_number)
      expect 0.15 < peak(samples) < 1.0
      expect peak(samples[samples_in(0.15)..]) < 0.05 * peak(samples)
      expect samples[0] == 0.0 and peak(samples[samples.size - 100..]) < 0.002
    }
  }
}

// Eman plays 440 waves a second, so a knock may have to wait for up to 1/440 of one.
expect in_step(:eman, 1.001).is_near(441.0 / 440.0, 0.000001)
