// The handles for how quickly the compressor reacts and lets go. Each is a slider that rides on a
// picture of the lag, which has time along it and how much of a jump has been covered up it.
// Below them is the switch that catches peaks.
import ../rules/compressor { Milliseconds, Timing, share_covered }
import ../rules/level { excess_in_db }
import ../studio
import ./drag { Drag }

table Lag | label: Str   | effect: Str {
  attack  | "Reacts in"  | "Attack. Too slow, and shouts get through."
  release | "Lets go in" | "Release. Slow swallows words, quick swells hiss."
}

// Each stop is roughly a constant multiple of the one before it, as the ear hears time.
const attack_stops: List<Milliseconds> = [1, 2, 3, 5, 7, 10, 15, 20, 30, 50, 70, 100, 150, 200, 300]

const release_stops: List<Milliseconds> = [
  20, 30, 40, 50, 70, 100, 150, 200, 300, 400, 500, 700, 1000, 1500, 2000,
]

fn Lag.stops(self) -> List<Milliseconds> {
  if self == :attack { attack_stops } else { release_stops }
}

fn Lag.time_in(self, timing: Timing) -> Milliseconds {
  if self == :attack { timing.attack } else { timing.release }
}

fn preview(lag: Lag, stop: Int) {
  time = lag.stops()[stop]
  studio.preview(it => match lag {
    :attack => it.settings.timing.attack = time
    :release => it.settings.timing.release = time
  })
}

// The attack is drawn rising and the release falling, as the level that's heard does.
fn response(lag: Lag, time: Milliseconds) -> Text {
  var corners = List<Text>()
  for stop, elapsed in lag.stops() {
    covered = 100.0 * share_covered(elapsed, time)
    corners.push("{stop},{(if lag == :attack { 100.0 - covered } else { covered }).to_fixed(0)}")
  }

  corners.join(" ")
}

pub view TimingPanel() {
  <section id="timing" class="panel" aria-label="Timing">
    <div class="lags">
      for lag in Lag.all { <LagHandle lag={lag} time={lag.time_in(studio.timing)}/> }
    </div>
    <CatchSwitch/>
  </section>
}

view CatchSwitch() {
  <div class="catch">
    <label>
      <input
        type="checkbox"
        role="switch"
        aria-describedby="caught"
        checked={studio.catches_peaks}
        on.change={studio.change(it => it.catches_peaks = checked)}
      />
      "Catch peaks"
    </label>
    <p id="caught" class="hint">{caught_text()}</p>
  </div>
}

fn caught_text() -> Text {
  if not studio.catches_peaks { return "Turns down just what would go over your ceiling." }
  if studio.curve.is_straight() {
    return "No readings caught. A straight curve changes nothing."
  }

  most = excess_in_db(studio.caught.most_lost)
  match studio.caught.count {
    0 => "No readings caught."
    1 => "1 reading caught, losing {most}."
    count => "{count.with_commas()} readings caught, losing up to {most}."
  }
}

view LagHandle(lag: Lag, time: Milliseconds) {
  var drag = Drag()
  live last_stop = lag.stops().size - 1
  live stop = lag.stops().find_where(stop => stop >= time) else @last_stop

  // The keys slide it too, with no drag. And the browser goes on sliding after one is abandoned.
  fn slide_to(chosen: Int) {
    if not @drag.is_abandoned() { preview(lag, chosen) }
  }

  // The browser moves this handle itself, so the drag ends with whichever pointer lets go. It can't
  // wait for `on.change`, which doesn't come if a touch is interrupted or ends where it began.
  <div class="lag {lag.name}">
    <h2>"{lag.label} " <span>"{time} ms"</span></h2>
    <div class="track">
      <svg viewBox="0 0 {@last_stop} 100" preserveAspectRatio="none" aria-hidden="true">
        <polygon points="0,100 {response(lag, time)} {@last_stop},100"/>
        <polyline points={response(lag, time)}/>
      </svg>
      <input
        type="range"
        min="0"
        max={@last_stop}
        aria-label={lag.label}
        aria-valuetext="{time} milliseconds"
        value={@stop}
        on.input={slide_to(value)}
        on.change={studio.keep_draft()}
        on.pointerdown={_ = @drag.begin(event)}
        on.pointerup={if @drag.end() { studio.keep_draft() }}
        on.pointercancel={if @drag.end() { studio.drop_draft() }}
      />
    </div>
    <p class="hint">{lag.effect}</p>
  </div>
}
