import ../helpers/sounds { Wav }

// The file is `size` bytes long, and begins with `bytes`. It's given in the smallest windows.
pub fn layout_in(bytes: [u8], size: Int? = none) -> Layout {
  var search = Search(size else bytes.size)
  loop {
    window = bytes[search.at..min(bytes.size, search.at + least_window)]
    if search.look_in(window) is some(layout) { return layout }
  }
}

fn reason_for(bytes: [u8], size: Int? = none) -> Text {
  _ = layout_in(bytes, size: size) catch refused { return refused.reason }
  "none"
}

const six = Wav { samples: [1, 2, 3, 4, 5, 6] }

test "the sound is found in either kind of header, among notes of any length" {
  (is_extensible, notes) = (each(false, true), "n".repeat(each(0, 1, 2, 333)))
  bytes = Wav { ..six, rate: 44_100, channels: 2, bits: 24, is_extensible, notes }.bytes()
  layout = layout_in(bytes)
  expect layout.format == Format { rate: 44_100, channels: 2, depth: :twenty_four }
  expect layout.frames == 3 and bytes[layout.start..].starts_with([1, 0, 0, 2, 0, 0])
}

test "the format may come after the sound" {
  bytes = six.bytes()
  expect layout_in(concat([bytes[..12], bytes[36..], bytes[12..36]])).start == 20
}

test "a file that ends early is read as far as its last whole frame" {
  bytes = Wav { ..six, channels: 2 }.bytes()
  expect [0, 1, 4, 5, 8].map(cut => layout_in(bytes[..bytes.size - cut]).frames) == [3, 2, 2, 1, 1]
  expect reason_for(bytes[..bytes.size - each(9, 12, 15)]) == "It has no samples."
  expect reason_for(bytes[..each(12, 30)]) == "Its header is damaged."
}

test "anything else is refused, saying why" {
  expect reason_for(each("", "RIFF", "ID3 and then an MP3", "RIFF....AVI LIST"))
    == "It isn't a WAV file."
  expect reason_for(Wav { ..six, bits: 8 }.bytes()) == "It's 8-bit."
  expect reason_for(Wav { ..six, bits: 32 }.bytes()) == "It's 32-bit."
  expect reason_for(Wav { ..six, bits: 32, code: 3, is_extensible: each(false, true) }.bytes())
    == "Its samples are floating-point."
  expect reason_for(Wav { ..six, code: 0x55 }.bytes())
    == "Its sound is compressed, or of an unknown kind."
  expect reason_for(Wav { ..six, channels: 3 }.bytes()) == "It has 3 channels."
  expect reason_for(Wav { ..six, rate: 7999 }.bytes()) == "Its rate is 7,999 Hz."
  expect reason_for(Wav { ..six, rate: 48_001 }.bytes()) == "Its rate is 48,001 Hz."
  expect reason_for(Wav { samples: [] }.bytes()) == "It has no samples."
}

test "an hour is accepted, whatever the header says, and one sample more isn't" {
  var bytes = Wav { samples: [0; 100], channels: 2, bits: 24 }.bytes()
  bytes.store_le32(40, 0xffff_ffff)
  hour = 44 + 3600 * 48_000 * 6
  expect layout_in(bytes, size: hour).frames == 172_800_000
  expect reason_for(bytes, size: hour + 6) == "It's over an hour long."
}

test "a damaged file is refused, or has a sound that lies inside it" (
  damage: List<(u8, u8)>,
  cut: u8,
) {
  var bytes = Wav { ..six, is_extensible: true, notes: "odd" }.bytes()
  for (at, byte) in damage { bytes[at % bytes.size] = byte }
  bytes.truncate(cut)
  layout = layout_in(bytes) catch _ { return }
  expect layout.byte_at(layout.frames) <= bytes.size
}

test "a sound is wrapped as a plain WAV file" {
  wav = Wav { samples: [0; 6], rate: 11_025, channels: each(1, 2), bits: each(16, 24) }
  odd = Wav { samples: [0], bits: 24 }
  bytes = each(wav, odd).bytes()
  layout = layout_in(bytes)
  (before, after) = layout.wrapping()
  expect concat([before, bytes[layout.start..layout.byte_at(layout.frames)], after]) == bytes
}
