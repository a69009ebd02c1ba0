// The line across the timeline at one reading, with its figures.
import ../rules/level { figure, in_db }
import ../rules/plot { Span }
import ../studio

pub view Cursor(at: Int, span: Span) {
  reading = studio.recording.readings.get(at) else return
  output = studio.output[at]
  percent = (span.percent(at) + span.percent(at + 1)) / 2.0

  <div class="cursor" class.flipped={percent > 60.0} style.left="{percent}%">
    <p class="readout">
      <span>"{studio.recording.time_of(at)} {studio.recording.name_of(reading.mark)} "</span>
      "{figure(reading.level)} → {in_db(output)}"
    </p>
  </div>
}
