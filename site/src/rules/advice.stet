// What the host can do about a suggestion that leaves the voices too quiet.
import ./level { notch }
import ./measure { Limit, Limits, Summary }
import ./suggest { Suggestion }

pub type Advice = raise(List<Limit>) | at_highest(Limit)

// Returns none if no limit holds the suggestion back.
pub fn advice_for(offer: Suggestion, limits: Limits) -> Advice? {
  claim (result is none) == (offer.held_back_by is none)

  // Once the limits that it names are half a decibel higher, everything can be that much louder.
  claim if result is some(:raise(named)) {
    every limit in Limit.all {
      if named.has(limit) {
        limits.level_of(limit) + 50 <= limit.highest
      } else {
        has_room(offer.summary, limits, limit)
      }
    }
  }

  // It names no limit that isn't in the way, and gives up only at one that can't be raised.
  claim if result is some(:raise(named)) {
    named.size > 0 and every limit in named { is_in_the_way(offer, limits, limit) }
  }

  claim if result is some(:at_highest(limit)) {
    is_in_the_way(offer, limits, limit) and limits.level_of(limit) + 50 > limit.highest
  }

  blamed = try offer.held_back_by
  var in_the_way = List<Limit>()
  for limit in Limit.all {
    peak = if limit == :ceiling { offer.summary.peak } else { offer.summary.pauses?.peak }
    is_reached = peak is some(level) and level > limits.level_of(limit) - notch
    if limit != blamed and not is_reached { continue }
    if not limits.can_raise(limit) { return :at_highest(limit) }
    in_the_way.push(limit)
  }

  :raise(in_the_way)
}

spec fn has_room(summary: Summary, limits: Limits, limit: Limit) -> Bool {
  match limit {
    :ceiling => if summary.peak is some(peak) { peak + 50 <= limits.ceiling }
    :noise => if summary.pauses is some(pauses) { pauses.peak + 50 <= limits.noise }
  }
}

spec fn is_in_the_way(offer: Suggestion, limits: Limits, limit: Limit) -> Bool {
  offer.held_back_by == limit or not has_room(offer.summary, limits, limit)
}
