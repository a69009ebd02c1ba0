// Loudness is counted in whole hundredths of a decibel, so that the rules about it are exact.

pub const db = 100

// Digital silence counts as this level.
pub const silence = -120 * db

// The graphs run from this level up to 0 dB, which is the loudest that a recording can hold.
pub const floor = -80 * db

pub type Level = Int where silence <= it <= 0
pub type GraphLevel = Int where floor <= it <= 0

pub fn to_decibels(level: Int) -> F64 { F64(level) / F64(db) }

pub fn from_decibels(decibels: F64) -> Int {
  claim if -1000.0 <= decibels <= 1000.0 { (F64(result) - 100.0 * decibels).abs() <= 0.501 }
  claim if decibels < -120.0 { result <= -12_000 }
  claim if decibels > 1000.0 { result > 0 }

  (decibels * F64(db)).round().to_int_clamped(-1000 * db, 1000 * db)
}

// Settings move in half decibels, which are easy to copy into another program.
pub const notch = db / 2

pub fn to_nearest_notch(level: Int) -> Int { (level + notch / 2).floor_div(notch) * notch }

// A half always rounds up, so a level and its distance from a limit round the same way.
pub fn to_nearest_tenth(level: Int) -> Int { (level + 5).floor_div(10) * 10 }

// Writes a level to a tenth of a decibel, as in "−12.5".
pub fn figure(level: Int) -> Text {
  tenths = to_nearest_tenth(level) / 10
  sign = if tenths < 0 { "−" } else { "" }
  "{sign}{tenths.abs() / 10}.{tenths.abs() % 10}"
}

pub fn in_db(level: Int) -> Text { "{figure(level)} dB" }

// However little a limit is passed by, it doesn't read as "0.0 dB over".
pub fn excess_in_db(excess: Int) -> Text { in_db(max(excess, 10)) }

// Writes a change in level, with its sign, as in "+3.0".
pub fn signed_figure(change: Int) -> Text {
  if change >= 5 { "+{figure(change)}" } else { figure(change) }
}

expect in_db(-4845) == "−48.4 dB" and excess_in_db(155) == "1.6 dB" and excess_in_db(1) == "0.1 dB"
expect in_db(-1246) == "−12.5 dB" and in_db(-4) == "0.0 dB" and in_db(996) == "10.0 dB"
expect signed_figure(300) == "+3.0" and signed_figure(4) == "0.0"
expect signed_figure(-50) == "−0.5"
expect to_nearest_notch(-1224) == -1200 and to_nearest_notch(-1226) == -1250
expect from_decibels(-23.456) == -2346
