// Plays knocks through Web Audio. Nothing here sounds by itself, so if the frames stop, so does the
// sound.
import browser
import ../rules/frame { Knock }
import ../rules/team { Child }
import ./bamboo
import ./mix { Cue }

// This is a port so that a test can listen.
pub port Speaker {
  // A browser allows sound only after a click or a key press, so call this from one.
  wake()

  // Whether a knock would be heard now. In a browser that has no audio, it never would.
  is_awake() -> Bool

  // Plays the knocks of a frame that lasts for `length`, and came `gap` after the one before.
  play(cues: [Cue], length: Duration, gap: Duration)
}

pub data WebSpeaker {}

pub WebSpeaker is Speaker {
  fn wake(self) { wake_output() }

  fn is_awake(self) -> Bool { running_output() is not none }

  fn play(self, cues: [Cue], length: Duration, gap: Duration) { play_frame(cues, length, gap) }
}

data Output { context: AudioContext, bus: AudioNode }

var output: Output? = none
var takes = Map<(Child, Int), AudioBuffer>()
var last_frame_end = 0.0

// Every knock since the sound last stopped has gone through this.
var fader: GainNode? = none

fn running_output() -> Output? {
  opened = try @output
  if opened.context.state == :running { opened } else { none }
}

// The knocks that are under way when sound stops would be let out whenever it came back.
task drop_stranded_knocks {
  run while @output is not none

  opened = @output else return
  opened.context.on_statechange(_ => if running_output() is none {
    if @fader.take() is some(stranded) {
      stranded.gain.set_value_at_time(0, opened.context.current_time)
    }
  })

  await until @output is none
}

fn wake_output() {
  if @output is none and window.supports("AudioContext") { @output = open_output() }
  if @output is some(opened) and opened.context.state != :running { resume(opened.context) }
}

action resume(context: AudioContext) {
  restart if running

  // If the browser refuses, the next click tries again.
  await context.resume() catch _ {}
}

fn open_output() -> Output? {
  context = AudioContext(sample_rate: bamboo.sample_rate) catch _ { return none }
  warmth = BiquadFilterNode(context, type: :lowpass, frequency: 5200, q: -3)
  limiter = DynamicsCompressorNode(context, threshold: -9, knee: 6, ratio: 16, attack: 0.001)
  warmth.connect(limiter)
  limiter.connect(context.destination)
  Output { context, bus: warmth }
}

fn play_frame(cues: [Cue], length: Duration, gap: Duration) {
  // A suspended context would save these knocks up, and let them all out when it resumed.
  opened = running_output() else return

  start = mix.frame_start(opened.context.current_time, @last_frame_end, length, gap)
  @last_frame_end = start + length.float_seconds()

  for cue in cues {
    play_cue(opened, cue, start + cue.knock.delay.float_seconds())
  }
}

fn play_cue(opened: Output, cue: Cue, seconds: F64) {
  source = AudioBufferSourceNode(opened.context, buffer: take_for(cue.knock))
  volume = GainNode(opened.context, gain: cue.gain)
  panner = StereoPannerNode(opened.context, pan: cue.pan)
  source.connect(volume)
  volume.connect(panner)
  panner.connect(fader_for(opened))
  source.start(bamboo.in_step(cue.knock.child, seconds))
}

fn fader_for(opened: Output) -> GainNode {
  if @fader is some(kept) { return kept }
  fresh = GainNode(opened.context)
  fresh.connect(opened.bus)
  @fader = fresh
  fresh
}

// A take is made when it's first needed, and then kept.
fn take_for(knock: Knock) -> AudioBuffer {
  // A knock is never made from another child's angklung.
  claim before bamboo.knock_samples(child, _) { child == knock.child }

  take_number = knock.number % bamboo.take_count
  if @takes.get((knock.child, take_number)) is some(kept) { return kept }

  samples = bamboo.knock_samples(knock.child, take_number)
  buffer = AudioBuffer(length: samples.size, sample_rate: bamboo.sample_rate)
  buffer.copy_to_channel(samples, 0)
  @takes[(knock.child, take_number)] = buffer
  buffer
}
