// The suggested settings, which are worked out afresh whenever the recording or a limit changes.
import icons { Icon }
import ../rules/advice { firmest_advice, noise_to_check }
import ../rules/graph
import ../rules/level { in_db, to_decibels }
import ../rules/limits { Limit }
import ../rules/span { Span }
import ../rules/suggest { Suggestion }
import ../studio
import ../viewport

pub view Suggestions() {
  live noise = noise_to_check(studio.recording, studio.suggestions, studio.limits)

  <section class="panel" aria-labelledby="suggestions-title">
    <header>
      <h2 id="suggestions-title">"Suggested settings"</h2>
      <div class="limits">
        for limit in Limit.all { <LimitField limit={limit}/> }
      </div>
    </header>
    <div class="offers">
      for offer in studio.suggestions { <Offer offer={offer}/> }
    </div>
    <p id="advice" class="hint">
      {advice_text(studio.suggestions)}
      if @noise is some(at) { <LoudestNoise at={at}/> }
    </p>
  </section>
}

fn advice_text(offers: [Suggestion]) -> Text {
  if studio.word_count == 0 {
    return "Nothing here is marked as speech, so there's nothing to even out."
  }

  if studio.before.voices is none {
    return "Every speaker is silent, so nobody can be heard and there's nothing to even out."
  }

  if offers.is_empty() {
    can_raise = Limit.all.any(limit => studio.limits.can_raise(limit))
    return "No settings were found that narrow the gap, keep everyone audible and stay within both limits."
      + if can_raise { " Try raising one of them." } else { "" }
  }

  way_out = firmest_advice(studio.recording, offers, studio.limits)
    else return "Each keeps every peak within your ceiling, and every pause within your noise limit."
  "Each stays within both limits. " + match way_out {
    :raise(named) => {
      names = named.map(limit => "your {limit.label.lower_ascii()}").join(" and ")
      "Raise {names} and the voices can be louder."
    }
    :at_highest(limit) =>
      "Your {limit.label.lower_ascii()} holds the voices down, and can't go any higher."
  }
}

view LoudestNoise(at: Size) {
  fn show() {
    viewport.show_around(Span { start: at, end: at + 1 })
    Window.scroll_into_view("timeline")
  }

  reading = studio.recording.readings.get(at) else return
  time = studio.recording.time_of(at)

  " The loudest reading in a pause is at "
  <button class="link" aria-label="Show the noise at {time}" on.click={show()}>{time}</button>
  ", and comes in at {in_db(reading.level)}. "
  "If that's a cough or a bump, you can cut it out or "
  if studio.recording.is_measured {
    "open the file again with a lower threshold."
  } else {
    "mark it as speech."
  }
}

view LimitField(limit: Limit) {
  <label class="inline {limit.name}">
    <span>{limit.label}</span>
    <input
      type="number"
      step="0.5"
      min={to_decibels(limit.lowest)}
      max={to_decibels(limit.highest)}
      value={to_decibels(studio.limits.level_of(limit))}
      on.change={studio.change(it => it.limits.enter(limit, value))}
    />
  </label>
}

view Offer(offer: Suggestion) {
  live is_in_use = offer.settings == studio.settings

  <button
    class="offer plain"
    id={offer.strength.name}
    aria-pressed={@is_in_use}
    on.click={studio.change(it => it.settings = offer.settings)}
  >
    <svg
      class="thumbnail"
      viewBox="{graph.left} {graph.top} {graph.side} {graph.side}"
      aria-hidden="true"
    >
      <path d="M{graph.left} {graph.bottom}L{graph.right} {graph.top}"/>
      <polyline points={graph.line_of(offer.settings.curve)}/>
    </svg>
    <span class="facts">
      <strong>
        {offer.strength.label} if @is_in_use { <Icon name={icons.check}/> }
      </strong>
      if offer.summary.gap is some(gap) { <span>"Gap " <b>{in_db(gap)}</b></span> }
      if offer.summary.voices is some(voices) { <span>"Voices at {in_db(voices)}"</span> }
      if offer.swallowed > 0 {
        <span class="swallowed">
          "Swallows {offer.swallowed.with_noun("beginning", "beginnings")}"
        </span>
      }
    </span>
  </button>
}
