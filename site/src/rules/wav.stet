// The layout of a WAV file: what kind of sound it has, and where that is.

pub type Rate = Int where 8000 <= it <= 48_000
pub type Channels = Int where 1 <= it <= 2

pub table Depth | bytes: Int | full_scale: Int {
  sixteen       | 2          | 32_768
  twenty_four   | 3          | 8_388_608
}

// A frame is one sample for each channel, and `rate` is how many there are in a second.
pub data Format { rate: Rate, channels: Channels, depth: Depth }

pub fn Format.frame_bytes(self) -> Int { @channels * @depth.bytes }

const max_seconds = 3600

// The sound begins `start` bytes into the file.
pub data Layout { format: Format, start: Size, frames: Size }
  where 1 <= frames <= max_seconds * format.rate

pub fn Layout.byte_at(self, frame: Int) -> Int { @start + frame * @format.frame_bytes() }

pub data Refusal { reason: Text }

pub const accepted = "The page takes a WAV file that's 16-bit or 24-bit, mono or stereo, 8 to 48 kHz, and up to an hour long."

fn refusal(reason: Str) -> Refusal { Refusal { reason } }

const riff_bytes = 12
const heading_bytes = 8

// A block's heading and the longest description of a format fit in this.
pub const least_window = heading_bytes + 40

// A search through a file's blocks. Notes of any size may come first, so it takes the file a window
// at a time, and `at` is where the next window has to begin.
pub type Search {
  file_size: Size,
  pub readonly at: Size = 0,
  format: Format? = none,
  // Where the sound begins, and how many of its bytes are there.
  sound: (Size, Size)? = none,
}
  claim @at <= @file_size
  claim if @sound is some((start, size)) { start + size <= @file_size }

pub fn Search.new(file_size: Size) -> Search { Search { file_size } }

// Returns none if it needs another window.
pub fn Search.look_in(edit self, window: [u8]) -> Layout? {
  require min(least_window, @file_size - @at) <= window.size <= @file_size - @at

  // The sound is all inside the file, and the search always moves on.
  claim if succeeds and result is some(layout) { layout.byte_at(layout.frames) <= @file_size }
  claim if succeeds and result is none { @at > old @at }

  from = @at
  if from == 0 {
    is_wav =
      window.size >= riff_bytes and window.starts_with("RIFF") and window[8..].starts_with("WAVE")
    if not is_wav { fail refusal("It isn't a WAV file.") }
    @at = riff_bytes
  }

  loop {
    if @format is some(format) and @sound is some((start, size)) {
      return layout_of(format, start, size)
    }

    if @file_size - @at < heading_bytes {
      fail refusal(if @format is none { "Its header is damaged." } else { "It has no samples." })
    }

    if from + window.size - @at < min(least_window, @file_size - @at) { return none }
    @pass_block(window[@at - from..])
  }
}

// A block has a name, a size, a body, and a spare byte if that size is odd.
fn Search.pass_block(edit self, block: [u8]) {
  size: Int = block.load_le32(4)
  start = @at + heading_bytes
  if block.starts_with("fmt ") {
    @format = format_in(block[heading_bytes..min(block.size, heading_bytes + size)])
  } else if block.starts_with("data") {
    @sound = (start, min(size, @file_size - start))
  }

  @at = min(@file_size, start + size + size % 2)
}

const plain_code = 1
const float_code = 3
const extensible_code = 0xfffe

// In an extensible header, the real code has this after it.
const code_suffix: List<u8> = [0, 0, 0, 0, 0x10, 0, 0x80, 0, 0, 0xaa, 0, 0x38, 0x9b, 0x71]

fn format_in(body: [u8]) -> Format {
  if body.size < 16 or (body.load_le16(0) == extensible_code and body.size < 40) {
    fail refusal("Its header is damaged.")
  }

  is_extensible = body.load_le16(0) == extensible_code and body[26..].starts_with(code_suffix)
  code = body.load_le16(if is_extensible { 24 } else { 0 })
  if code == float_code { fail refusal("Its samples are floating-point.") }
  if code != plain_code {
    fail refusal("Its sound is compressed, or of an unknown kind.")
  }

  (count, hertz, bits) = (Int(body.load_le16(2)), Int(body.load_le32(4)), body.load_le16(14))
  format = Format {
    depth: Depth.all.first_where(it => 8 * it.bytes == bits) else fail refusal("It's {bits}-bit."),
    channels: Channels.of(count) else fail refusal("It has {count} channels."),
    rate: Rate.of(hertz) else fail refusal("Its rate is {hertz.with_commas()} Hz."),
  }

  if body.load_le16(12) != format.frame_bytes() { fail refusal("Its header is damaged.") }
  format
}

fn layout_of(format: Format, start: Size, size: Size) -> Layout {
  frames = size / format.frame_bytes()
  if frames == 0 { fail refusal("It has no samples.") }
  if frames > max_seconds * format.rate { fail refusal("It's over an hour long.") }
  Layout { format, start, frames }
}

// What goes before and after this sound, to make a file of it.
pub fn Layout.wrapping(self) -> (List<u8>, List<u8>) {
  size = @frames * @format.frame_bytes()
  spare = List.filled(size % 2, u8(0))
  var header = List<u8>()
  header.extend("RIFF")
  header.put_le32(u32(36 + size + spare.size))
  header.extend("WAVEfmt ")
  header.put_le32(16)
  header.put_le16(plain_code)
  header.put_le16(u16(@format.channels))
  header.put_le32(u32(@format.rate))
  header.put_le32(u32(@format.rate * @format.frame_bytes()))
  header.put_le16(u16(@format.frame_bytes()))
  header.put_le16(u16(8 * @format.depth.bytes))
  header.extend("data")
  header.put_le32(u32(size))
  (header, spare)
}
