// Plays tones through the browser's Web Audio.
import browser
import random
import ./rules/murmur { Tone }

pub port Loudspeaker {
  // The tone holds until the next one.
  play(tone: Tone)
}

const volume = 0.6

// A change takes about this many seconds, since a sudden one would click.
const glide = 0.006

data Rig {
  context: AudioContext,
  buzz: OscillatorNode,
  mouth: BiquadFilterNode,
  voice: GainNode,
  hiss: GainNode,
}

// A browser allows sound only after a click or a key press, so this is made for the first tone.
var rig: Rig? = none

pub data WebAudio {}

pub WebAudio is Loudspeaker {
  fn play(self, tone: Tone) { glide_to(tone) }
}

fn glide_to(tone: Tone) {
  if @rig is none and window.supports("AudioContext") { @rig = build_rig() }
  Rig { context, buzz, mouth, voice, hiss } = @rig else return
  now = context.current_time
  voice.gain.set_target_at_time(volume * tone.voice, now, glide)
  hiss.gain.set_target_at_time(volume * tone.hiss, now, glide)
  if tone.voice > 0.0 {
    buzz.frequency.set_target_at_time(tone.pitch, now, glide)
    mouth.frequency.set_target_at_time(tone.brightness, now, glide)
  }
}

// A sawtooth and even noise have the same power, so the voice and the hiss are in true proportion.
fn build_rig() -> Rig {
  context = AudioContext()
  buzz = OscillatorNode(context, type: :sawtooth)
  mouth = BiquadFilterNode(context, type: :lowpass, q: 6)
  noise = AudioBufferSourceNode(context, buffer: white_noise(context), loop_value: true)
  (voice, hiss) = (GainNode(context, gain: 0), GainNode(context, gain: 0))
  buzz.connect(mouth)
  mouth.connect(voice)
  noise.connect(hiss)
  voice.connect(context.destination)
  hiss.connect(context.destination)
  buzz.start()
  noise.start()
  Rig { context, buzz, mouth, voice, hiss }
}

fn white_noise(context: AudioContext) -> AudioBuffer {
  length = 96_000

  var rng = random.new(1)
  samples = List.filled_by(length, _ => F32(2.0 * rng.float() - 1.0))
  buffer = context.create_buffer(1, length, context.sample_rate)
  buffer.copy_to_channel(samples, 0)
  buffer
}
