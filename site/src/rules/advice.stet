// What the host can do about a suggestion that leaves the voices too quiet.
import ./figures { Summary, voice_levels }
import ./level { notch }
import ./limits { Limit, Limits }
import ./promises { loudest_it_may_be, means_before }
import ./recording { Recording }
import ./suggest { Suggestion }

pub type Advice = raise(List<Limit>) | at_highest(Limit)

// Returns none if no limit holds the suggestion back.
pub fn advice_for(recording: Recording, offer: Suggestion, limits: Limits) -> Advice? {
  claim (result is none) == (offer.held_back_by is none)

  // Once the limits that it names are half a decibel higher, everything can be that much louder.
  claim if result is some(:raise(named)) {
    every limit in Limit.all {
      if named.has(limit) {
        limits.level_of(limit) + 50 <= limit.highest
      } else {
        has_room(recording, offer.summary, limits, limit)
      }
    }
  }

  // It names no limit that isn't in the way, and gives up only at one that can't be raised.
  claim if result is some(:raise(named)) {
    named.size > 0 and every limit in named { is_in_the_way(recording, offer, limits, limit) }
  }

  claim if result is some(:at_highest(limit)) {
    is_in_the_way(recording, offer, limits, limit) and limits.level_of(limit) + 50 > limit.highest
  }

  blamed = try offer.held_back_by
  var in_the_way = List<Limit>()
  for limit in Limit.all {
    is_reached = offer.summary.reach(recording, limit) is some(level)
      and level > limits.level_of(limit) - notch
    if limit != blamed and not is_reached { continue }
    if not limits.can_raise(limit) { return :at_highest(limit) }
    in_the_way.push(limit)
  }

  :raise(in_the_way)
}

spec fn has_room(recording: Recording, summary: Summary, limits: Limits, limit: Limit) -> Bool {
  match limit {
    :ceiling => if summary.peak is some(peak) { peak + 50 <= limits.ceiling }
    :noise => if summary.pauses is some(pauses) {
      loudest_it_may_be(recording, pauses.peak) + 50 <= limits.noise
    }
  }
}

spec fn is_in_the_way(
  recording: Recording,
  offer: Suggestion,
  limits: Limits,
  limit: Limit,
) -> Bool {
  offer.held_back_by == limit or not has_room(recording, offer.summary, limits, limit)
}

// The page's advice is about the firmest suggestion that's held back.
pub fn firmest_advice(recording: Recording, offers: [Suggestion], limits: Limits) -> Advice? {
  claim (result is none) == every offer in offers { offer.held_back_by is none }
  claim if offers.last_where(offer => offer.held_back_by is not none) is some(firmest) {
    result == advice_for(recording, firmest, limits)
  }

  offers.filter_map(offer => advice_for(recording, offer, limits)).last()
}

// The position of the reading that the advice points out, in case it's a cough or a bump.
pub fn noise_to_check(recording: Recording, offers: [Suggestion], limits: Limits) -> Size? {
  claim if result is some(at) { is_first_of_loudest(recording, at) }

  // With nothing to suggest, there's one if someone can be heard and a pause comes in over the
  // noise limit. Otherwise there's one if the advice names that limit.
  claim (result is not none)
    == if offers.is_empty() {
      means_before(recording).size > 0 and any reading in recording.readings {
        reading.mark == :pause and reading.level > limits.noise
      }
    } else {
      recording.has_mark(:pause) and match firmest_advice(recording, offers, limits) {
        some(:raise(named)) => any limit in named { limit == :noise }
        some(:at_highest(limit)) => limit == :noise
        none => false
      }
    }

  at = try loudest_in_pauses(recording)
  is_suspect = if offers.is_empty() {
    is_anyone_heard = not voice_levels(recording, recording.levels()).is_empty()
    is_anyone_heard and recording.readings[at].level > limits.noise
  } else {
    firmest_advice(recording, offers, limits) is some(advice) and advice.names(:noise)
  }

  if is_suspect { at } else { none }
}

fn Advice.names(self, limit: Limit) -> Bool {
  match self {
    :raise(named) => named.has(limit)
    :at_highest(named) => named == limit
  }
}

fn loudest_in_pauses(recording: Recording) -> Size? {
  claim (result is not none) == recording.has_mark(:pause)
  claim if result is some(at) { is_first_of_loudest(recording, at) }

  var loudest: Size? = none
  for at, reading in recording.readings {
    if reading.mark != :pause { continue }
    if loudest is some(earlier) and recording.readings[earlier].level >= reading.level { continue }
    loudest = at
  }

  loudest
}

// The reading is in a pause, no reading in any pause comes in louder, and no earlier one as loud.
spec fn is_first_of_loudest(recording: Recording, at: Size) -> Bool {
  found = recording.readings.get(at) else return false
  found.mark == :pause and every other, reading in recording.readings {
    reading.mark != :pause
      or reading.level < found.level
      or (reading.level == found.level and other >= at)
  }
}
