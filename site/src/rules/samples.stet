// Turns a WAV file's bytes into samples and back. In stereo, left and right take turns.
import ./wav { Depth }

pub fn decode(bytes: [u8], depth: Depth) -> List<i32> {
  require bytes.size % depth.bytes == 0
  claim result.size * depth.bytes == bytes.size
  claim every at, sample in result { sample == sample_in(bytes, at, depth) }

  match depth {
    :sixteen => List.filled_by(bytes.size / 2, at => word(bytes[2 * at], bytes[2 * at + 1]))
    :twenty_four => List.filled_by(bytes.size / 3, at => {
      i32(bytes[3 * at]) + 256 * word(bytes[3 * at + 1], bytes[3 * at + 2])
    })
  }
}

fn word(low: u8, high: u8) -> i32 { i32(low) + 256 * i32(i8.wrap(high)) }

pub fn encode(samples: [i32], depth: Depth) -> List<u8> {
  proved require every sample in samples { -depth.full_scale <= sample < depth.full_scale }
  claim result.size == samples.size * depth.bytes
  claim every at, sample in samples { sample == sample_in(result, at, depth) }

  var bytes = List.filled(samples.size * depth.bytes, u8(0))
  match depth {
    :sixteen => for at, sample in samples {
      bytes[2 * at] = u8.wrap(sample)
      bytes[2 * at + 1] = u8.wrap(sample >> 8)
    }
    :twenty_four => for at, sample in samples {
      bytes[3 * at] = u8.wrap(sample)
      bytes[3 * at + 1] = u8.wrap(sample >> 8)
      bytes[3 * at + 2] = u8.wrap(sample >> 16)
    }
  }

  bytes
}

// A sample's low byte comes first, and the upper half of its range stands for negative numbers.
pub spec fn sample_in(bytes: [u8], at: Int, depth: Depth) -> Int {
  require 0 <= at and (at + 1) * depth.bytes <= bytes.size

  if depth == :sixteen {
    number = bytes[2 * at] + 256 * bytes[2 * at + 1]
    if number < 32_768 { number } else { number - 65_536 }
  } else {
    number = bytes[3 * at] + 256 * bytes[3 * at + 1] + 65_536 * bytes[3 * at + 2]
    if number < 8_388_608 { number } else { number - 16_777_216 }
  }
}

// A sample can be written in only one way.
pub proof fn same_samples_same_bytes(one: [u8], other: [u8], depth: Depth, count: Size) {
  require one.size == other.size == count * depth.bytes
  require every at in 0..count { sample_in(one, at, depth) == sample_in(other, at, depth) }
  claim one == other
}

expect decode([1, 0, 255, 127, 0, 128, 255, 255], :sixteen) == [1, 32_767, -32_768, -1]
expect decode([255, 255, 127, 0, 0, 128], :twenty_four) == [8_388_607, -8_388_608]
expect encode([-2, 258], :sixteen) == [254, 255, 2, 1]
expect encode([-2, 66_051], :twenty_four) == [254, 255, 255, 3, 2, 1]
