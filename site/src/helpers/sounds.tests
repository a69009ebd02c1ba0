// The sounds that tests open, and ways to recognize them once they're leveled.
import random
import ../rules/wav { Rate }

// A WAV file to test with. It's written out here, apart from the page's own code.
pub data Wav {
  samples: List<Int>,
  rate: Int = 48_000,
  channels: Int = 1,
  bits: Int = 16,
  code: Int = 1,
  is_extensible: Bool = false,
  // These go both before and after the sound.
  notes: Text = "",
}

fn low_bytes(number: Int, count: Int) -> List<u8> {
  List.filled_by(count, at => u8.wrap(number >> (8 * at)))
}

fn block(name: Str, body: [u8]) -> List<u8> {
  concat([name, low_bytes(body.size, 4), body, List.filled(body.size % 2, u8(0))])
}

pub fn Wav.bytes(self) -> List<u8> {
  frame = @channels * @bits / 8
  code = if @is_extensible { 0xfffe } else { @code }
  var fields: List<(Int, Int)> = [
    (code, 2),
    (@channels, 2),
    (@rate, 4),
    (@rate * frame, 4),
    (frame, 2),
    (@bits, 2),
  ]
  if @is_extensible {
    fields += [
      (22, 2),
      (@bits, 2),
      (3, 4),
      (@code, 4),
      (0x10_0000, 4),
      (0xaa00_0080, 4),
      (0x719b_3800, 4),
    ]
  }

  format = block("fmt ", fields.flat_map(((number, count)) => low_bytes(number, count)))
  notes: List<u8> = if @notes.is_empty() { [] } else { block("note", @notes) }
  var sound = List<u8>()
  for sample in @samples {
    for at in 0..@bits / 8 { sound.push(u8.wrap(sample >> (8 * at))) }
  }

  block("RIFF", concat(["WAVE", format, notes, block("data", sound), notes]))
}

// Reads the samples of a file with a plain header.
pub fn read_wav(bytes: [u8]) -> Wav {
  bits: Int = bytes.load_le16(34)
  samples = bytes[44..44 + Int(bytes.load_le32(40))].chunks(bits / 8).map(part => {
    var number = Int(i8.wrap(part[part.size - 1]))
    for byte in reverse part[..part.size - 1] { number = number * 256 + byte }
    number
  })

  Wav { samples, rate: bytes.load_le32(24), channels: bytes.load_le16(22), bits }
}

// Samples that go +height, -height, +height and so on.
pub fn buzz(height: Int, count: Int) -> List<Int> {
  List.filled_by(count, at => if at % 2 == 0 { height } else { -height })
}

pub fn talk() -> Wav {
  Wav { samples: buzz(3277, 48_000) + buzz(26, 24_000) + buzz(823, 48_000) + buzz(26, 24_000) }
}

// The knock is one sample in the quieter voice, which stands far over the rest.
pub fn talk_with_knock() -> Wav {
  var wav = talk()
  wav.samples[96_000] = 16_384
  wav
}

pub fn left_only() -> Wav {
  Wav { samples: buzz(3277, 48_000).flat_map(it => [it, 0]), channels: 2 }
}

// Bursts of noise, of any loudness and length.
pub fn noise(seed: u32, rate: Rate, is_stereo: Bool, is_deep: Bool, milliseconds: Int) -> Wav {
  (channels, bits) = (if is_stereo { 2 } else { 1 }, if is_deep { 24 } else { 16 })
  var rng = random.new(seed), samples = List<Int>(), height = 0
  for at in 0..(1 + rng.below(rate * milliseconds / 1000)) * channels {
    if at == 0 or rng.below(rate / 20) == 0 { height = 1 << rng.below(bits) }
    samples.push(rng.below(2 * height) - height)
  }

  Wav { samples, rate, channels, bits }
}

// It has several pieces, so it takes a while to open or download.
pub fn long_buzz() -> List<u8> { Wav { samples: buzz(3277, 8000 * 40), rate: 8000 }.bytes() }

// The buzz has this height, give or take 1.
pub fn is_buzz(samples: [Int], height: Int) -> Bool {
  for at, sample in samples {
    if (sample - if at % 2 == 0 { height } else { -height }).abs() > 1 { return false }
  }

  true
}

pub fn is_talk(samples: [Int], loud: Int, quiet: Int, hiss: Int) -> Bool {
  samples.size == 144_000
    and is_buzz(samples[..48_000], loud)
    and is_buzz(samples[48_000..72_000], hiss)
    and is_buzz(samples[72_000..120_000], quiet)
    and is_buzz(samples[120_000..], hiss)
}

// The knock is the first sample of its reading, and `rest` is the height of the others.
pub fn has_knock(samples: [Int], knock: Int, rest: Int) -> Bool {
  samples[96_000] == knock and is_buzz(samples[96_001..96_960], -rest)
}
