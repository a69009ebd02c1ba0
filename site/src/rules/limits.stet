// The host's ceiling and noise limit, and how they're set.
import json { Json }
import ./level { db, notch, to_nearest_notch }

pub table Limit | label: Str    | lowest: Int | highest: Int {
  ceiling       | "Ceiling"     | -24 * db    | 0
  noise         | "Noise limit" | -78 * db    | -30 * db
}

pub type Ceiling = Int where Limit.ceiling.lowest <= it <= Limit.ceiling.highest
pub type NoiseLimit = Int where Limit.noise.lowest <= it <= Limit.noise.highest

// No peak should come out over the ceiling, and no pause over the noise limit.
pub data Limits { ceiling: Ceiling, noise: NoiseLimit }

Limits is Json

pub fn Limits.level_of(self, limit: Limit) -> Int {
  if limit == :ceiling { @ceiling } else { @noise }
}

pub fn Limits.can_raise(self, limit: Limit) -> Bool { @level_of(limit) + notch <= limit.highest }

// Sets a limit to the nearest level that it can have.
pub fn Limits.set(edit self, limit: Limit, level: Int) {
  nearest = to_nearest_notch(level).clamp(limit.lowest, limit.highest)
  if limit == :ceiling { @ceiling = nearest } else { @noise = nearest }
}

// Sets a limit to a number that was typed.
pub fn Limits.enter(edit self, limit: Limit, decibels: F64) {
  spec least = if limit == :ceiling { -24.0 } else { -78.0 }
  spec most = if limit == :ceiling { 0.0 } else { -30.0 }
  claim every other: Limit {
    other == limit or @level_of(other) == (old self).level_of(other)
  }

  claim if decibels < least { @level_of(limit) == limit.lowest }
  claim if decibels > most { @level_of(limit) == limit.highest }

  // It's a whole number of half decibels, and the lower one, so never looser than she asked for.
  claim @level_of(limit) % 50 == 0
  claim if least <= decibels <= most { F64(@level_of(limit) / 50) == (2.0 * decibels).floor() }
  claim if least <= decibels <= most { F64(@level_of(limit) / 50) <= 2.0 * decibels }

  // Going by way of hundredths would round -6.001 up.
  notches = (2.0 * decibels).floor().to_int_clamped(limit.lowest / notch, limit.highest / notch)
  prove if least <= decibels <= most { F64(notches) == (2.0 * decibels).floor() }
  prove if least <= decibels <= most { F64(notches) <= 2.0 * decibels }
  @set(limit, notches * notch)
  prove @level_of(limit) / 50 == notches
}
