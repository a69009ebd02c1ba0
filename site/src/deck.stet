// Plays samples through the browser's Web Audio, each at its exact time.
import browser
import ./rules/wav { Format }

// Its clock counts frames from `start`.
pub port Deck {
  start(format: Format)
  now() -> Int

  // The samples are due at `at`. They take over from the last ones then, or as soon as they can, in
  // which case those that are late are left out.
  play(at: Int, samples: [i32])
  stop()
}

// The browser needs this much warning to change from one buffer to the next without a gap.
const notice_seconds = 0.02

// The context runs at the file's own rate, so that its buffers join up exactly.
data Rig { format: Format, context: AudioContext, playing: AudioBufferSourceNode? = none }

var rig: Rig? = none

pub data WebAudioDeck {}

pub WebAudioDeck is Deck {
  fn start(self, format: Format) { build_rig(format) }
  fn now(self) -> Int { frame_in(0.0) }
  fn play(self, at: Int, samples: [i32]) { take_over(at, samples) }
  fn stop(self) { close_rig() }
}

fn build_rig(format: Format) {
  if window.supports("AudioContext") {
    @rig = Rig { format, context: AudioContext(sample_rate: format.rate) }
  }
}

fn frame_in(seconds: F64) -> Int {
  Rig { format, context, .. } = @rig else return 0
  ((context.current_time + seconds) * F64(format.rate)).round().to_int_clamped()
}

fn take_over(at: Int, samples: [i32]) {
  Rig { format, context, playing } = @rig else return
  (frames, full_scale) = (samples.size / format.channels, F32(format.depth.full_scale))
  buffer = context.create_buffer(format.channels, frames, format.rate)
  for channel in 0..format.channels {
    wave =
      List.filled_by(frames, frame => F32(samples[frame * format.channels + channel]) / full_scale)
    buffer.copy_to_channel(wave, channel)
  }

  next = AudioBufferSourceNode(context, buffer: buffer)
  next.connect(context.destination)
  (begins, rate) = (max(at, frame_in(notice_seconds)), F64(format.rate))
  next.start(F64(begins) / rate, F64(begins - at) / rate)
  if playing is some(last) { last.stop(F64(begins) / rate) }
  @rig = Rig { format, context, playing: next }
}

action close_rig() {
  overlap if running

  Rig { context, .. } = @rig.take() else return
  await context.close()
}
